.start-watch { display: flex; justify-content: space-between; align-items: center; flex-wrap: wrap; gap: 0.2rem 0.5rem; }
.best-score, .unkept { color: var(--mist); }
.best-score b { color: #ffd97a; }
.unkept { width: 100%; }
.start-watch :global(kbd.shortcut kbd) { color: inherit; background: none; border-color: currentColor; }

label { display: flex; justify-content: space-between; align-items: baseline; }
.wind { font-variant-numeric: tabular-nums; color: var(--mist); }
input { width: 100%; margin: 0.25rem 0 0.5rem; }

.buttons { display: grid; grid-template-columns: 1fr 1fr; gap: 0.5rem; }
.buttons button {
  position: relative;
  justify-content: start;
  gap: 0.4rem;
  min-height: 2.6rem;
  padding: 0 0.55rem;
  color: var(--cream);
  background: #24305c;
  border: 1px solid #3b4a82;
  white-space: nowrap;
  touch-action: manipulation;
}
.buttons button:hover { background: #2f3e75; }
.buttons button:active { background: #3d4f92; }
.buttons :global(svg) { color: var(--amber); }
.buttons :global(kbd.shortcut) { margin-left: auto; opacity: 0.75; }

.cost { position: absolute; top: -0.4rem; right: -0.2rem; display: flex; align-items: center; gap: 0.1rem; padding: 0 0.35rem; font-size: 0.75rem; font-weight: 700; line-height: 1rem; color: var(--night); background: var(--teal); border-radius: 1rem; }
.buttons .cost :global(svg) { width: 0.7rem; height: 0.7rem; color: inherit; }
.buttons button.unaffordable { color: #8e99c4; background: none; border-style: dashed; cursor: not-allowed; }
.buttons .unaffordable > :global(svg) { color: inherit; }
.unaffordable .cost { color: var(--ember); background: var(--rule); }

@media (max-height: 40rem) {
  input { display: block; margin: 0 0 0.35rem; }
}

/* In a small landscape window the panel is thin, so the buttons take one column. */
@media (max-width: 40rem) and (orientation: landscape) {
  .buttons { grid-template-columns: 1fr; }
}

/* In a thin panel under the scene they keep two, and a label may take two lines. */
@media (orientation: portrait) {
  @container (width < 18rem) {
    .buttons { grid-template-columns: auto auto; }
    .buttons button { line-height: 1.1; text-align: start; white-space: normal; }
  }
}

/* The keys' caps go on a touch screen, and where the panel has no room. Night watch's is the first to go. */
:is(.buttons, .start-watch) :global(kbd.shortcut) {
  @media (hover: none) { display: none; }
  @container (width < 10rem) { display: none; }
  @media (orientation: portrait) { @container (width < 18rem) { display: none; } }
}
.start-watch :global(kbd.shortcut) {
  @media (max-width: 40rem) and (orientation: landscape) { display: none; }
}
