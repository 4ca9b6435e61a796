/* The scene gets a layer of its own, so that a frame doesn't repaint the tent behind it. */
.scene { will-change: transform; }

.pool { fill: #07122855; stroke: var(--way); stroke-opacity: 0.25; stroke-width: 2; }
.gauge { fill: none; stroke: var(--way); stroke-width: 6; }
.arrows { fill: var(--way); }
.star { fill: var(--cream); }
.has-star .arrows { opacity: 0.5; }
.wobbling .pool { fill: color-mix(in srgb, var(--alarm) 33.33%, transparent); stroke: var(--alarm); stroke-opacity: 0.9; }
.wobbling .gauge { stroke: var(--alarm); }
.wobbling .arrows { opacity: 1; }

.foot { fill: #b8873a; }
.cane { fill: none; stroke: #e9d3a3; stroke-width: 3; stroke-linecap: round; }
.underside { fill: var(--china-shade); }
.china { fill: var(--china); }
.glaze { fill: none; stroke: color-mix(in srgb, var(--way) 85%, black); stroke-width: 8; stroke-dasharray: 1.3 0.7; }
.well { fill: #e4dfe6; }
.alarm { fill: var(--alarm); font: 900 34px var(--font-sans); text-anchor: middle; stroke: var(--night); stroke-width: 5; paint-order: stroke; }

.trail { fill: none; stroke: var(--rose); stroke-opacity: 0.3; stroke-width: 7; stroke-linecap: round; stroke-linejoin: round; }
.shadow { fill: #050b1a66; }
.heading { fill: var(--rose); stroke: var(--cream); stroke-width: 1.5; stroke-linejoin: round; }
.skin { fill: var(--skin); }
.limb { fill: none; stroke: var(--skin); stroke-width: 5; stroke-linecap: round; stroke-linejoin: round; }
.limb.arm { stroke-width: 3.6; }
.costume { fill: var(--rose); }
.skirt { fill: #ff8cbf; }
.sash { stroke: var(--cream); stroke-width: 2.5; }
.hair { fill: #d8502a; }
.boot { fill: white; }
.wheel { fill: var(--rose); }
.crook { fill: none; stroke: var(--cream); stroke-width: 3; stroke-linecap: round; }

/* The class `ghost` is taken: in Stet's look it's a button with no border or fill. */
.ghost-skater { opacity: 0.6; }
.ghost-skater :is(.skin, .costume, .skirt, .hair, .boot, .wheel) { fill: var(--ghost); }
.ghost-skater :is(.limb, .sash) { stroke: var(--ghost); }
.halo { fill: none; stroke: var(--ghost); stroke-width: 2; stroke-dasharray: 4 5; }

.trousers { fill: none; stroke: #120c22; stroke-width: 6; stroke-linecap: round; stroke-linejoin: round; }
.jacket { fill: var(--livery); }
.sleeve { fill: none; stroke: var(--livery); stroke-width: 5; stroke-linecap: round; }
.buttons { stroke: var(--gold); stroke-width: 2.5; stroke-dasharray: 0 6; stroke-linecap: round; }
.stacked { fill: var(--china); stroke: var(--china-shade); stroke-width: 0.8; }
.target { fill: none; stroke: var(--rose); stroke-width: 3; stroke-dasharray: 6 4.2; }
