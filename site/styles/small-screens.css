/* How the readouts, the toolbar and the signs give way in a small or tall window. These override
   readouts.css, so they come after it. */
@media (max-width: 900px), (max-height: 560px) {
  .readout { min-width: 6.6rem; gap: 0.2rem; padding: 0.4rem 0.55rem; }
  .readout > span, .readout dt { font-size: 0.56rem; letter-spacing: 0.04em; }
  .readout strong, .readout dd { font-size: 1.15rem; }
  .readout .tally { gap: 0.5rem; }
  .readout .dots { gap: 2px; }
  .readout .dots i { width: 0.7rem; }
  .readout.plates { top: 0.6rem; left: 0.6rem; gap: 0.3rem; }
  .readout.applause { top: 0.6rem; right: 3.6rem; min-width: 5.5rem; }
  .readout.applause strong { font-size: 1.6rem; }
  .readout.lead { top: 4.4rem; right: 3.6rem; min-width: 5.5rem; }
  .readout.lead strong { font-size: 1rem; }
  .readout.figure { left: 0.6rem; bottom: var(--above-pads); }
  .readout.speed { right: 0.6rem; bottom: var(--above-pads); }
  .toolbar { top: 0.6rem; right: 0.6rem; }
  .ringmaster { bottom: 0.2rem; }
  .ringmaster span, .ringmaster .countdown { padding: 0.2rem 0.8rem; font-size: 0.95rem; }
}

/* A remark has to fit on one line between the pads. */
@media (max-width: 760px) and (max-height: 560px) and (orientation: landscape) {
  .ringmaster { inset-inline: 11rem; }
  .ringmaster span { padding-inline: 0.5rem; font-size: 0.8rem; }
}

/* Here the readouts leave no room between them. */
@media (max-width: 520px) {
  .ringmaster .countdown { top: 5.8rem; }
}

@media (max-aspect-ratio: 1) {
  .readout.lead { inset: auto auto var(--above-pads) 50%; translate: -50% 0; flex-direction: column; align-items: center; }
  .ringmaster { inset: auto 0.6rem calc(var(--above-pads) + 4.8rem); }
}
