/* The five tools are in the stage's top right corner, and their arrangement goes by the stage's width.
   They take a second row where one would crowd the title or the scoreboard.

   Width, in rem   Buttons       Rows
   72 and over     with names    one
   56 to 72        with names    four, with Go back under Start over
   34 to 56        icons         one
   29 to 34        small icons   one
   20 to 29        small icons   four, with Go back under Pause
   under 20        small icons   three that shrink to fit, with two under them

   The small icons' sizes are in style.css, since the title and the scoreboard leave room for them. */

.toolbar { position: absolute; display: flex; }
.toolbar button { color: var(--cream); background: #10172f99; border: 0; border-radius: 2rem; }
.toolbar button:hover { background: #10172fdd; }
.toolbar button[aria-pressed="true"] { color: var(--night); background: var(--amber); }
.toolbar button[aria-disabled] { opacity: 0.5; cursor: not-allowed; }

/* The buttons. */

@container (width <= 56rem) {
  .toolbar span { display: none; }
}

@container (width > 34rem) {
  .toolbar { top: 1.25rem; right: 1.25rem; gap: 0.35rem; }
}

@container (width <= 34rem) {
  .toolbar { top: var(--small-tool-inset); gap: var(--small-tool-gap); }
  .toolbar button { width: var(--tool); min-width: 0; height: var(--tool); min-height: 0; padding: 0; }
}

@container (20rem <= width <= 34rem) {
  .toolbar { --tool: var(--small-tool); right: var(--small-tool-inset); }
}

/* The second row. No two of these apply together. */

@container (56rem < width < 72rem) {
  .toolbar { padding-bottom: 0.35rem; }
  .go-back { position: absolute; top: 100%; right: 0; }
}

/* Under Pause it's between the blades and the moon. */
@container (20rem <= width < 29rem) {
  .toolbar { padding-bottom: 0.35rem; }
  .go-back { position: absolute; top: 100%; right: calc(var(--tool) + var(--small-tool-gap)); }
}

@container (width < 20rem) {
  .toolbar {
    --tool: min(var(--small-tool), (100cqw - var(--heading-room) - 1rem) / 3);
    right: 0.4rem;
    flex-wrap: wrap;
    justify-content: end;
    width: calc(3 * var(--tool) + 0.5rem);
    padding-bottom: 0.35rem;
  }
}
