.coat-0 { fill: #26122e; }
.coat-1 { fill: #321531; }
.coat-2 { fill: #181026; }

.doorway { fill: #0b0510; }
.drape { fill: var(--velvet); }
.fold { fill: none; stroke: #6d1029; stroke-width: 5; stroke-linecap: round; }
.braid { fill: none; stroke: var(--brass); stroke-width: 6; stroke-linecap: round; }

.curb-side { fill: #4d0c1e; }
.curb { fill: none; stroke: var(--velvet); stroke-width: 36; }
.curb.stripes { stroke: #7d142e; stroke-dasharray: 1 1; }
.piping { fill: none; stroke: var(--brass); stroke-width: 3; }
.inlay { fill: #ffffff06; stroke: #ffffff0d; stroke-width: 2; }
.bulb { fill: #fff3cf; }
