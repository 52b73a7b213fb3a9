/* A short window gets a narrower scene, so that the face is never cropped. */
.glimpse { display: grid; gap: 0.9rem; max-width: clamp(25rem, 160dvh - 19rem, 56rem); margin-inline: auto; }

h1 { font-size: clamp(1.1rem, 3vw, 1.7rem); text-align: center; }

.scene { height: clamp(16rem, 100dvh - 12rem, 38rem); padding: 0; overflow: hidden; }
.scene > :global(svg) { scale: 1.3; animation: lean-in 1.5s ease-in-out; }

@keyframes lean-in {
  from { scale: 1; }
}

.timer { height: 1rem; border: var(--line); border-radius: 1rem; background: var(--paper); overflow: hidden; }
.timer > div { height: 100%; background: var(--frosting); }

@media (width < 40rem) {
  .scene { height: clamp(16rem, 100dvh - 12rem, 130vw); }
  .scene > :global(svg) { scale: 1.15; }
}
