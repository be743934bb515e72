path { fill: none; stroke: var(--cream); stroke-width: 1; stroke-linecap: round; stroke-linejoin: round; }
text { font: italic 12px var(--font-heading); text-anchor: middle; fill: var(--cream); }

@container (max-width: 34rem) {
  text { font-size: 16px; }
}
