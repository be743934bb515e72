@import "stet/look";

@palette { color: #f2a13e; gray: cool }

:root {
  --font-heading: "Iowan Old Style", "Palatino Linotype", Palatino, Georgia, "Liberation Serif", serif;
  --night: #10172f;
  --cream: #fff3dc;
}

body { margin: 0; background: var(--night); }
main { display: grid; height: 100dvh; color: var(--cream); background: var(--night); }

.stage { position: relative; overflow: hidden; user-select: none; }

hgroup { position: absolute; top: 1.5rem; left: 1.75rem; pointer-events: none; }
h1 { margin: 0; font: 600 clamp(1.5rem, 2.8vw, 2.6rem) / 1.05 var(--font-heading); color: var(--cream); }
hgroup p { margin: 0.3rem 0 0; font: italic 1.1rem var(--font-heading); color: #c9d2f2; }
