.adjuster { display: grid; gap: 1rem; }

.sliders { display: grid; grid-template-columns: repeat(auto-fit, minmax(15rem, 1fr)); gap: 1.1rem 1.75rem; }

.slider { display: grid; grid-template-columns: 3.4rem minmax(0, 1fr) 3rem; gap: 0 0.3rem; align-items: center; }
.slider label { grid-area: 1 / 1 / auto / -1; justify-self: start; font-size: 1rem; font-weight: 700; }
.aside { grid-area: 1 / 1 / auto / -1; justify-self: end; }
.slider small { color: var(--soft-ink); font-size: 0.8rem; }
.slider small:last-child { text-align: end; }

input {
  --thumb: 1.5rem;
  --track: #ffd0e0;
  appearance: none;
  width: 100%;
  height: 2.4rem;
  padding: 0;
  border: 0;
  background: none;
  cursor: pointer;
}

.slider-hair_color input { --track: linear-gradient(90deg, #fdf0bd, #f7cf55, #eb9a33, #cd5f28, #96482a, #613a2b, #322b3b); }

input::-webkit-slider-runnable-track { height: 0.8rem; border: var(--line); border-radius: 1rem; background: var(--track); }
input::-moz-range-track { height: 0.55rem; border: var(--line); border-radius: 1rem; background: var(--track); }

input::-webkit-slider-thumb {
  appearance: none;
  width: var(--thumb);
  height: var(--thumb);
  margin-top: calc(0.4rem - 2px - var(--thumb) / 2);
  border: var(--line);
  border-radius: 50%;
  background: var(--berry);
}

input::-moz-range-thumb {
  box-sizing: border-box;
  width: var(--thumb);
  height: var(--thumb);
  border: var(--line);
  border-radius: 50%;
  background: var(--berry);
}

.slider input:disabled { --track: none; --line: 2px dashed var(--pencil); opacity: 1; cursor: not-allowed; }
input:disabled::-webkit-slider-thumb { visibility: hidden; }
input:disabled::-moz-range-thumb { visibility: hidden; }

@media (width < 40rem) {
  .adjuster p { font-size: 0.88rem; line-height: 1.3; }
  .sliders { row-gap: 0.2rem; }
}
