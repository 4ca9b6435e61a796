/* Where the stage is, and how it shares the window with a poster: the title or the review. No other
   sheet moves it. */
.stage { position: absolute; transition: inset 0.5s ease; user-select: none; -webkit-user-select: none; }
.stage > svg { position: absolute; inset: 0; width: 100%; height: 100%; overflow: visible; pointer-events: none; }

/* It fills the window, and moves over for a poster to hang beside it. */
.theater { --poster-width: clamp(21rem, 48vw, 26rem); }
.stage { inset: 0; }
.theater:has(.poster) .stage { left: calc(var(--poster-width) + 1.5rem); }

/* On a phone that's on its side, the title needs more of the width. */
@media (max-height: 440px) and (orientation: landscape) {
  .theater:has(.title) { --poster-width: min(25rem, 60vw); }
}

/* In a tall or square window it lies between the readouts, or at the top with the poster below. */
@media (max-aspect-ratio: 1) {
  .theater { --poster-width: min(30rem, 100vw - 1rem); }
  .theater:has(.title) { --stage-height: min(36%, 80vw, 100% - 25.5rem); }
  .theater:has(.review) { --stage-height: min(46%, 100vw); }
  .stage { inset: 4rem 0 calc(var(--above-pads) + 4.5rem); }
  .theater:has(.poster) .stage { inset: 0 0 calc(100% - var(--stage-height)); }
}

@media (prefers-reduced-motion: reduce) {
  .stage { transition: none; }
}
