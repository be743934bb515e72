.stars { stroke: #fff6e0; stroke-linecap: round; }
.moon { fill: #fff1cf; }
