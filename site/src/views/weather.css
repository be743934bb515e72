.cloud { fill: #f3cfdc; opacity: 0.12; }
.streaks { fill: none; stroke: white; stroke-width: 0.09; stroke-linecap: round; }
.meadow { fill: #173842; }
.grass { fill: none; stroke: #173842; stroke-width: 0.13; stroke-linecap: round; }

@media (prefers-reduced-motion: reduce) {
  .streaks { display: none; }
}
