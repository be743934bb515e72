dl { display: grid; grid-template-columns: repeat(auto-fit, minmax(4.25rem, 1fr)); margin: 0 0 0.6rem; }
dt { font-size: 0.8rem; color: var(--mist); }
dd { margin: 0; font-size: 1.6rem; line-height: 1.15; font-variant-numeric: tabular-nums; }
small { font-size: 0.8rem; color: var(--mist); }

svg { display: block; width: 100%; background: #182144; border-radius: 6px; }
text { font-size: 9.5px; fill: var(--mist); }
.aboard { fill: #ff7a5c38; }
.zero { stroke: #56639b; stroke-dasharray: 2 3; }
.trace { fill: none; stroke: var(--teal); stroke-width: 1.8; stroke-linejoin: round; }

p { display: flex; justify-content: space-between; margin: 0; font-variant-numeric: tabular-nums; }
.legend { margin-top: 0.25rem; font-size: 0.75rem; color: var(--mist); }
.key::before { content: ""; display: inline-block; width: 0.7em; height: 0.7em; margin-right: 0.4em; background: #8a4c50; }

.grip { margin: 0.8rem 0 0.35rem; }
.meter { position: relative; height: 0.6rem; overflow: hidden; background: #182144; border-radius: 1rem; }
.meter div { position: absolute; inset: 0 auto 0 0; }
.available { background: #3b4a82; transition: width 120ms; }
.used { background: var(--amber); }
.strained .used { background: var(--ember); }
