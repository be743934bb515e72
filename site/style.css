@import "stet/look";

@palette { color: #ffb454; gray: cool }

:root {
  --font-heading: "Iowan Old Style", "Palatino Linotype", Palatino, Georgia, "Liberation Serif", serif;
  --night: #10172f;
  --cream: #fff3dc;
  --mist: #aeb9e0;
  --amber: #ffb454;
  --ember: #ff7a5c;
  --teal: #5fd6cc;
  --rule: #273158;
  --panel-width: clamp(12rem, 100vw - 20rem, 22.5rem);
}

/* A swipe past the panel's end doesn't bounce the page. On the panel, this would stop a zoomed page from panning. */
html { overscroll-behavior-y: none; }
body { margin: 0; background: var(--night); }

main {
  display: grid;
  grid-template: minmax(0, 1fr) / minmax(0, 1fr) var(--panel-width);
  height: 100dvh;
  color: var(--cream);
  background: var(--night);
}

.stage { container-type: size; position: relative; overflow: hidden; user-select: none; -webkit-user-select: none; }

/* The title or the scoreboard shares the top of the stage with the tools, which toolbar.css arranges.
   It leaves --tools-room for a row of four small ones, but however narrow the stage is, it has
   --heading-room, and the tools get the rest. */
.stage {
  --small-tool: 2.25rem;
  --small-tool-gap: 0.2rem;
  --small-tool-inset: 0.6rem;
  --tools-room: calc(4 * var(--small-tool) + 3 * var(--small-tool-gap) + var(--small-tool-inset));
  --heading-room: 9.2rem;
}

/* One of the world's meters, as camera.stet frames it. */
.stage > * { --meter: min(100cqw / 40, 100cqh / 45); }

hgroup { --left: 1.5rem; position: absolute; top: 1.25rem; left: var(--left); max-width: max(100% - var(--left) - var(--tools-room) - 0.3rem, var(--heading-room) - var(--left)); pointer-events: none; }
hgroup p { margin: 0.3rem 0 0; font: italic 1.1rem var(--font-heading); color: #c9d2f2; }
h1 { margin: 0; font: 600 clamp(1.3rem, 2.6vw, 2.6rem) / 1.05 var(--font-heading); color: var(--cream); }
h2 { margin: 0; font: 600 1.15rem / 1.3 var(--font-heading); color: var(--cream); }

/* The caption has the meadow below the village, and is sized to fit there. */
.stage footer { position: absolute; inset: auto 0.25rem 0; display: grid; place-content: safe center; height: calc(4.5 * var(--meter)); pointer-events: none; }
.stage footer p { margin: 0; font-size: min(clamp(0.7rem, 1.1vw, 0.875rem), 1.35 * var(--meter)); line-height: 1.35; color: #b5d3d6; text-align: center; }
.stage footer .caption { font: italic min(clamp(1rem, 1.9vw, 1.5rem), 1.9 * var(--meter)) / 1.2 var(--font-heading); color: var(--cream); }

/* Only the panel scrolls. It's positioned so that its .sr-only text scrolls too, and can't lengthen the page. */
aside { container-type: inline-size; position: relative; padding: 0.25rem 1.25rem; overflow-y: auto; }
aside > section { padding: 0.9rem 0; }
aside > section + section { border-top: 1px solid var(--rule); }

/* A tool's tooltip may open over Go back, and mustn't catch a pointer that's on its way there. */
main:has(.toolbar:hover) .tooltip-box { pointer-events: none; }

/* Toasts keep to the panel, so that they never cover the scene. */
.toasts { --toasts-inset: auto 0.5rem 0.5rem auto; width: calc(var(--panel-width) - 1rem); }
.toast { color: var(--teal); background: var(--night); border-color: var(--rule); }

/* On a small phone, the four buttons all show without scrolling. */
@media (max-height: 40rem) {
  aside > section { padding: 0.35rem 0; }
  .toasts { --toasts-inset: 0.25rem 0.5rem auto auto; }
  .toast { padding-block: 0.2rem; }
}

/* On an upright phone, or in a window that's zoomed too far to fit them side by side, the panel goes under the scene. */
@media (max-width: 50rem) and (orientation: portrait), (width < 28rem) {
  :root { --panel-width: 100vw; --stage-height: min(62dvh, 125vw); }
  main { grid-template: var(--stage-height) minmax(0, 1fr) / minmax(0, 1fr); }
  hgroup { --left: 1rem; top: 0.75rem; }
  hgroup p { font-size: 0.95rem; }
  aside { padding-inline: 1rem; }
}

/* In a small scene the title keeps to its corner, since its second line would be over her. */
@container (width < 20rem) and (height < 20rem) {
  hgroup { --left: 0.6rem; top: 0.4rem; }
  hgroup p { display: none; }
}

/* Where the buttons reach the bottom of the screen, toasts go above them. */
@media (max-height: 46rem) and (max-width: 50rem) and (orientation: portrait), (max-height: 46rem) and (width < 28rem) {
  .toasts { --toasts-inset: calc(var(--stage-height) + 0.25rem) 0.5rem auto auto; }
}
