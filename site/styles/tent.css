/* Other sheets move the stage, so these can't go in style.css, whose own rules come after theirs. */
.stage { position: absolute; inset: 0; user-select: none; -webkit-user-select: none; }
.stage > svg { position: absolute; inset: 0; width: 100%; height: 100%; overflow: visible; pointer-events: none; }

.coat-0 { fill: #26122e; }
.coat-1 { fill: #321531; }
.coat-2 { fill: #181026; }

.doorway { fill: #0b0510; }
.drape { fill: var(--velvet); }
.fold { fill: none; stroke: #6d1029; stroke-width: 5; stroke-linecap: round; }
.braid { fill: none; stroke: var(--brass); stroke-width: 6; stroke-linecap: round; }

.curb-side { fill: #4d0c1e; }
.curb { fill: none; stroke: var(--velvet); stroke-width: 36; }
.curb.stripes { stroke: #7d142e; stroke-dasharray: 1 1; }
.piping { fill: none; stroke: var(--brass); stroke-width: 3; }
.inlay { fill: #ffffff06; stroke: #ffffff0d; stroke-width: 2; }
.bulb { fill: #fff3cf; }
