.tower { fill: #d3cde0; }
.tower-shade { fill: #9c9abf; }
.door { fill: #ffc76b; stroke: #6f6a94; stroke-width: 0.1; }

.nacelle { fill: #b9b5d0; }
.vents { stroke: #8683ab; stroke-width: 0.1; stroke-linecap: round; }
.beacon { fill: #ff6a5c; }

.face { fill: #fdf7ee; stroke: #4b4f8655; stroke-width: 0.14; paint-order: stroke; }
.edge { fill: #ddd7e4; }
.tip { fill: #35b3ac; }

.hub { fill: #cfcadd; }
.shine { fill: #fffdf8; }
