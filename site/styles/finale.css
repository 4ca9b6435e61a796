/* The house lights go down, and the view rises until it's straight above the floor. */
.tent { transition: opacity 0.7s; }
.theater:has(.lights-down) .tent { opacity: 0; }
.stage > .pattern { top: 0.5rem; height: calc(100% - 1rem); animation: look-down 1s ease-in-out; }

.stretch { stroke-dasharray: 1 2; animation: draw 350ms linear backwards; }
.rosette { animation: bloom 0.6s ease-out; }

.spark { will-change: transform; }
.spark path {
  fill: none;
  stroke: white;
  stroke-width: 8;
  stroke-linecap: round;
  stroke-linejoin: round;
  stroke-dasharray: 3 997;
  opacity: 0;
  animation: run-round 50s 7.5s linear infinite;
}

.review.settling { pointer-events: none; }
.review.settling button { opacity: 0.4; }

.poster.review h1 { font-size: clamp(1.6rem, 2.8vw, 2.3rem); line-height: 1.1; }
.score { margin: 0; text-align: center; font: italic 1.1rem var(--font-heading); }
.score strong { font: 700 3rem/1 var(--font-heading); color: var(--gold); }
.race { margin: -0.3rem 0 0; font-size: 0.85rem; font-weight: 700; text-align: center; color: var(--ghost); }
.review .dots { grid-template-columns: repeat(20, 1fr); gap: 2px; }
.review .dots i { width: 100%; }
.review .tally { justify-content: space-around; }

.notices { display: grid; grid-template-columns: 1fr 1fr; gap: 0.2rem 1.4rem; margin: 0; padding: 0.7rem 0; border-block: 1px solid var(--brass-faint); font-size: 0.88rem; }
.notices div { display: flex; justify-content: space-between; gap: 0.4rem; }
.notices dt { font-weight: 400; color: var(--mauve); }
.notices dd { margin: 0; font-weight: 700; white-space: nowrap; }

.review [role="tab"] { flex: 1; justify-content: center; }
.review [role="tabpanel"] { margin: 0; padding: 0; }
.legend { display: flex; align-items: center; gap: 0.7rem; height: 1.8rem; margin: 0; font-size: 0.85rem; font-weight: 400; font-variant-numeric: tabular-nums; color: var(--mauve); white-space: nowrap; }
.legend i { flex: 1; height: 4px; border-radius: 2px; background: linear-gradient(to right in hsl increasing hue, hsl(var(--first-hue) 95% 66%), hsl(var(--last-hue) 95% 66%)); }
.legend input { flex: none; width: 70%; margin-left: auto; }
.encore { display: flex; gap: 0.5rem; }
.encore button { flex: 1 1 auto; height: auto; padding-inline: 0.5rem; }
.sharing { position: relative; flex: 1; display: flex; flex-wrap: wrap; justify-content: center; align-items: center; font-size: 0.85rem; color: var(--aqua); }
.sharing:has(label) { flex-basis: 100%; }
.sharing [role="status"] { position: absolute; top: calc(50% + 0.55rem); font-size: 0.75rem; line-height: 1; pointer-events: none; }
.sharing label { flex: 0 0 100%; min-width: 0; margin: 0; font-size: inherit; font-weight: 400; color: var(--mauve); }
.sharing textarea { scroll-margin-bottom: 1.6rem; min-height: 0; background: var(--plum); color: var(--cream); word-break: break-all; resize: none; }
.afterward { display: flex; flex-wrap: wrap; }
.afterward button { flex: 1; padding-inline: 0.3rem; }

@keyframes bloom { from { rotate: -12deg; opacity: 0.3; } }
@keyframes look-down { from { scale: 1.3 0.86; opacity: 0; } }
@keyframes draw { from { stroke-dashoffset: 1.01; } }
@keyframes run-round { from { opacity: 1; } to { opacity: 1; stroke-dashoffset: -1000; } }

/* Where the review has to scroll, its details go last so that the buttons are in view. */
@media (max-width: 600px), (max-height: 560px) {
  .review :is(.dots, .tally, .notices) { order: 1; }
  .poster.review { gap: 0.3rem; padding-top: 0.6rem; }
  .score strong { font-size: 1.9rem; }
  .review .primary { min-height: 2.75rem; }
  :is(.sharing, .afterward) button { font-size: 0.9rem; }
}

@media (prefers-reduced-motion: reduce) {
  .stage > .pattern, .stretch, .rosette, .spark path { animation: none; }
}
