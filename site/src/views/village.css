.walls { fill: #56608f; }
.roof { fill: #1c2850; }
.window { fill: #222e58; transition: fill 400ms; }
.halo { opacity: 0; transition: opacity 400ms; }
.lit .window { fill: #ffd97a; }
.lit .halo { opacity: 1; }
