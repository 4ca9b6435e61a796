.ripple { fill: none; stroke: var(--way); stroke-width: 7; animation: ripple 0.6s ease-out forwards; }
.wave { fill: none; stroke: var(--cream); stroke-width: 14; animation: wave 1.1s ease-out forwards; }

.verdict text {
  fill: #b6ffb0;
  stroke: var(--night);
  stroke-width: 5;
  paint-order: stroke;
  font: 800 24px var(--font-sans);
  text-anchor: middle;
  animation: rise 1.2s ease-out forwards;
}

.verdict.wrong text { fill: var(--alarm); font-size: 30px; }
.verdict.wrong .ripple { fill: color-mix(in srgb, var(--alarm) 40%, transparent); stroke: var(--alarm); }

.toppling { animation: topple 0.8s ease-in forwards; }
.tumbling { animation: tumble 0.35s ease-in forwards; }
.shards { fill: var(--china); opacity: 0.4; animation: scatter 1.4s 0.35s cubic-bezier(0.1, 0.9, 0.3, 1) backwards; }

.cheering .audience path { animation: cheer 0.37s ease-in-out 4; }
.cheering .audience .coat-1 { animation-delay: -0.12s; }
.cheering .audience .coat-2 { animation-delay: -0.24s; }

@keyframes ripple { to { scale: 1.8; opacity: 0; } }
@keyframes wave { from { scale: 0.1; opacity: 0.7; } to { opacity: 0; } }
@keyframes rise { 60% { opacity: 1; } to { translate: 0 -30px; opacity: 0; } }
@keyframes topple { 70% { rotate: -85deg; opacity: 1; } to { rotate: -85deg; opacity: 0; } }
@keyframes tumble { from { translate: 0 -84px; } 95% { opacity: 1; } to { rotate: 70deg; opacity: 0; } }
@keyframes scatter { from { scale: 0; opacity: 1; } 80% { opacity: 1; } }
@keyframes cheer { 50% { translate: 0 -9px; } }
@keyframes vanish { 60% { opacity: 1; } to { opacity: 0; } }

@media (prefers-reduced-motion: reduce) {
  .ripple, .wave, .toppling, .tumbling { display: none; }
  .shards, .cheering .audience path { animation: none; }
  .verdict text { animation-name: vanish; }
}
