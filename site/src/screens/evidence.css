.ends { display: grid; grid-template-columns: 6rem 1fr 6rem; gap: 0.75rem; align-items: center; text-align: center; }
.ends small { color: var(--soft-ink); }

figcaption { border-radius: 0.4rem; background: var(--mint); color: white; font-weight: 700; }
figure:first-child figcaption { background: var(--plum); }

ul { margin: 0; padding: 0; list-style: none; }

/* A bar grows out from the middle toward its guest, and its feature is named on the other side. */
li { display: grid; grid-template-columns: 1fr 1fr; align-items: center; margin: 0; font-size: 0.92rem; }
li.against { direction: rtl; }
li > * { direction: ltr; }

.feature { padding-inline: 0.6rem; font-weight: 700; text-align: right; }
.against .feature { text-align: left; }
.idle, .idle .feature { color: var(--soft-ink); font-weight: 400; }

.pull { display: flex; align-items: center; height: 1.7rem; box-shadow: -2px 0 0 var(--ink); }
.against .pull { justify-content: end; margin-right: 2px; box-shadow: 2px 0 0 var(--ink); }
.idle .pull { padding-left: 0.6rem; }

.bar {
  position: relative;
  padding-inline: 0.45rem;
  border-radius: 0 0.6rem 0.6rem 0;
  background: var(--mint);
  color: white;
  font-weight: 700;
  line-height: 1.3rem;
  text-align: right;
}

.against .bar { border-radius: 0.6rem 0 0 0.6rem; background: var(--plum); text-align: left; }

@media (width < 30rem) {
  .ends { grid-template-columns: 6rem 6rem; justify-content: space-around; }
  .ends small { grid-area: 2 / 1 / auto / -1; }
}
