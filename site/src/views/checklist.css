header { display: flex; justify-content: space-between; align-items: baseline; margin-bottom: 0.3rem; }
.tally { color: var(--mist); font-variant-numeric: tabular-nums; }

details { margin: 0; padding: 0; border: 0; }
summary { display: flex; align-items: center; gap: 0.55rem; padding: 0.32rem 0; font-weight: 400; cursor: pointer; }
summary :global(svg) { color: #6875b0; }
summary::before { display: none; }
summary::after { all: unset; content: "hint"; margin-left: auto; font-size: 0.75rem; color: var(--mist); }
summary:hover::after, [open] summary::after { color: var(--amber); }
details p { margin: 0.2rem 0 0.35rem 1.55rem; font-size: 0.8rem; color: var(--amber); }

.seen summary, .seen summary :global(svg) { color: var(--teal); }
.seen summary::after { content: none; }
.ending { margin: 0.5rem 0 0; font: italic 1rem var(--font-heading); color: var(--amber); }
