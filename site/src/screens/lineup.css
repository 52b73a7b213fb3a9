.lineup {
  display: grid;
  grid-template-columns: repeat(6, minmax(0, 1fr));
  gap: 0.5rem;
  margin: 0;
  padding: 0.9rem 0.6rem 0.6rem;
  list-style: none;
}

.crowded { grid-template-columns: repeat(8, minmax(0, 1fr)); }

li { display: grid; margin: 0; padding-bottom: 0.3rem; border-radius: 0.8rem; text-align: center; line-height: 1.3; transition: background 0.25s; }
li.lit { background: #ffeab0; }
li small { color: var(--soft-ink); font-size: 0.9rem; }

/* The lines behind each guest are a height chart. */
.photo {
  position: relative;
  margin-bottom: 0.3rem;
  padding-top: 0.9rem;
  border-bottom: var(--line);
  background: linear-gradient(transparent calc(100% - 1px), #3a2a3c22 0) 0 0 / 100% 20%;
}

.exposed .photo > :global(svg) { transform-origin: bottom; animation: squirm 0.25s 4 alternate; }

.suspicion, .stamp {
  position: absolute;
  padding: 0 0.5rem;
  border-radius: 0.4rem;
  color: white;
  font-size: 0.85rem;
  font-weight: 800;
  animation: thump 0.3s ease-out;
}

.suspicion { top: -0.5rem; left: 50%; translate: -50%; background: var(--ink); }
.stamp { right: -0.2rem; bottom: 0.2rem; background: var(--berry); text-transform: uppercase; rotate: -10deg; }

@keyframes thump {
  from { opacity: 0; scale: 2.5; }
}

@keyframes squirm {
  to { transform: skewX(-4deg); }
}

@media (width < 50rem) {
  .lineup { grid-template-columns: repeat(3, minmax(0, 1fr)); gap: 0.8rem 0.2rem; }
  .crowded { grid-template-columns: repeat(4, minmax(0, 1fr)); }
  .suspicion, .stamp { padding-inline: 0.3rem; font-size: 0.7rem; }
}
