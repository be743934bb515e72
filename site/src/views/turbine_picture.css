.tower { fill: #e4dfe6; }
.tower-shade { fill: #a9a6c6; }
.door { fill: #ffc76b; stroke: #6f6a94; stroke-width: 0.1; }

.nacelle { fill: #b9b5d0; }
.vents { stroke: #8683ab; stroke-width: 0.1; stroke-linecap: round; }
.beacon { fill: #ff6a5c; }

.face { fill: #fdf7ee; }
.edge { fill: #cfcadd; }
.tip { fill: #35b3ac; }

.hub { fill: #cfcadd; }
.shine { fill: #fffdf8; }
