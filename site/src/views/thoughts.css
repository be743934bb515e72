.goal { fill: #ffd97a33; stroke: #ffd97a; stroke-width: 0.16; stroke-dasharray: 0.5 0.325; stroke-linecap: round; }

.forecast path { stroke: #182144; stroke-width: 2; stroke-linecap: round; }
.forecast circle { fill: #182144; stroke: #56639b; }
.forecast text { font-size: 13px; font-weight: 600; text-anchor: middle; fill: var(--cream); }
.hopeless { opacity: 0.55; }
.best circle { fill: var(--teal); }
.best text { fill: var(--night); }
