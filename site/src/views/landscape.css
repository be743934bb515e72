.stars { stroke: #fff6e0; stroke-linecap: round; }
.moon path { fill: #fff1cf; }
.daylight { fill: url(#daybreak); }
.darkness { fill: url(#midnight); }
