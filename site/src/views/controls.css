.start-watch { display: flex; justify-content: space-between; align-items: center; flex-wrap: wrap; gap: 0.2rem 0.5rem; }
.best-score, .unkept { color: var(--mist); }
.best-score b { color: #ffd97a; }
.unkept { width: 100%; }
.start-watch :global(kbd.shortcut kbd) { color: inherit; background: none; border-color: currentColor; }

label { display: flex; justify-content: space-between; align-items: baseline; }
.wind { font-variant-numeric: tabular-nums; color: var(--mist); }
input { width: 100%; margin: 0.25rem 0 0.5rem; }

.buttons { display: grid; grid-template-columns: 1fr 1fr; gap: 0.5rem; }
.buttons button {
  position: relative;
  justify-content: start;
  gap: 0.4rem;
  min-height: 2.6rem;
  padding: 0 0.55rem;
  color: var(--cream);
  background: #24305c;
  border: 1px solid #3b4a82;
  white-space: nowrap;
  touch-action: manipulation;
}
.buttons button:hover { background: #2f3e75; }
.buttons button:active { background: #3d4f92; }
.buttons :global(svg) { color: var(--amber); }
.buttons :global(kbd.shortcut) { margin-left: auto; opacity: 0.75; }

.cost { position: absolute; top: -0.4rem; right: -0.2rem; display: flex; align-items: center; gap: 0.1rem; padding: 0 0.35rem; font-size: 0.75rem; font-weight: 700; line-height: 1rem; color: var(--night); background: var(--teal); border-radius: 1rem; }
.buttons .cost :global(svg) { width: 0.7rem; height: 0.7rem; color: inherit; }
.buttons button.unaffordable { color: #8e99c4; background: none; border-style: dashed; cursor: not-allowed; }
.buttons .unaffordable > :global(svg) { color: inherit; }
.unaffordable .cost { color: var(--ember); background: var(--rule); }

.toolbar { position: absolute; top: 1.25rem; right: 1.25rem; display: flex; gap: 0.35rem; }
.toolbar button { color: var(--cream); background: #10172f99; border: 0; border-radius: 2rem; }
.toolbar button:hover { background: #10172fdd; }
.toolbar button[aria-pressed="true"] { color: var(--night); background: var(--amber); }
.toolbar button[aria-disabled] { opacity: 0.5; cursor: not-allowed; }

/* Where a fifth in the row would crowd the title or the scoreboard, it goes underneath. */
@container (width < 29rem) or (56rem < width < 72rem) {
  .toolbar { padding-bottom: 0.35rem; }
  .toolbar button:last-child { position: absolute; top: 100%; right: 0; }
}

@media (hover: none) {
  :is(.buttons, .start-watch) :global(kbd.shortcut) { display: none; }
}

@media (max-height: 40rem) {
  input { display: block; margin: 0 0 0.35rem; }
}

@media (max-width: 40rem) and (orientation: landscape) {
  .buttons { grid-template-columns: 1fr; }
  .start-watch :global(kbd.shortcut) { display: none; }
}

/* In a thin panel the keys' caps go, and then a label may take two lines. */
@container (width < 10rem) {
  .buttons :global(kbd.shortcut) { display: none; }
}

@media (orientation: portrait) {
  @container (width < 18rem) {
    .buttons { grid-template-columns: auto auto; }
    .buttons button { line-height: 1.1; text-align: start; white-space: normal; }
    :is(.buttons, .start-watch) :global(kbd.shortcut) { display: none; }
  }
}

@container (max-width: 56rem) {
  .toolbar span { display: none; }
}

@container (max-width: 34rem) {
  .toolbar { top: 0.6rem; right: 0.6rem; gap: 0.2rem; }
  .toolbar button { width: 2.25rem; min-width: 0; height: 2.25rem; min-height: 0; padding: 0; }
}

/* On a phone that's under Pause, between the blades and the moon. */
@container (width < 29rem) {
  .toolbar button:last-child { right: 2.45rem; }
}

/* Where even four won't fit beside the title or the scoreboard, there are three, with two under them. */
@container (width < 20rem) {
  .toolbar { --tool: min(2.25rem, (100cqw - var(--heading-room) - 1rem) / 3); right: 0.4rem; flex-wrap: wrap; justify-content: end; width: calc(3 * var(--tool) + 0.5rem); }
  .toolbar button { width: var(--tool); height: var(--tool); }
  .toolbar button:last-child { position: static; }
}
