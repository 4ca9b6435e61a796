.pads, .for-touch { display: none; }

.pad {
  position: absolute;
  bottom: 1rem;
  width: var(--pad-size);
  height: var(--pad-size);
  padding: 0;
  border: 2px solid var(--brass);
  border-radius: 50%;
  background: var(--smoke);
  color: var(--cream);
  font-weight: 700;
  user-select: none;
  -webkit-user-select: none;
}

.pad svg { width: 1.8rem; height: 1.8rem; }
.pad.held { background: var(--gold); color: var(--night); }
.pad-left { left: 1rem; }
.pad-right { left: calc(1.6rem + var(--pad-size)); }
.pad-hook { right: 1rem; }

/* The readouts along the bottom move up by this much, to clear the pads. */
.theater { --pad-size: 4.6rem; --above-pads: 0.6rem; }

@media (pointer: coarse) {
  .pads, .for-touch { display: block; }
  .for-keys { display: none; }
  .theater { --above-pads: calc(var(--pad-size) + 1.7rem); }
  .readout.figure, .readout.speed { bottom: var(--above-pads); }
}

@media (max-width: 900px), (max-height: 560px) {
  .readout { min-width: 6.6rem; gap: 0.2rem; padding: 0.4rem 0.55rem; }
  .readout > span, .readout dt { font-size: 0.56rem; letter-spacing: 0.04em; }
  .readout strong, .readout dd { font-size: 1.15rem; }
  .readout .tally { gap: 0.5rem; }
  .readout .dots { gap: 2px; }
  .readout .dots i { width: 0.7rem; }
  .readout.plates { top: 0.6rem; left: 0.6rem; gap: 0.3rem; }
  .readout.applause { top: 0.6rem; right: 3.6rem; min-width: 5.5rem; }
  .readout.applause strong { font-size: 1.6rem; }
  .readout.lead { top: 4.4rem; right: 3.6rem; min-width: 5.5rem; }
  .readout.lead strong { font-size: 1rem; }
  .readout.figure { left: 0.6rem; bottom: var(--above-pads); }
  .readout.speed { right: 0.6rem; bottom: var(--above-pads); }
  .toolbar { top: 0.6rem; right: 0.6rem; }
  .ringmaster { bottom: 0.2rem; }
  .ringmaster span, .ringmaster .countdown { padding: 0.2rem 0.8rem; font-size: 0.95rem; }
}

/* A remark has to fit on one line between the pads. */
@media (max-width: 760px) and (max-height: 560px) and (orientation: landscape) {
  .ringmaster { inset-inline: 11rem; }
  .ringmaster span { padding-inline: 0.5rem; font-size: 0.8rem; }
}

/* Here the readouts leave no room between them. */
@media (max-width: 520px) {
  .ringmaster .countdown { top: 5.8rem; }
}

@media (max-aspect-ratio: 1) {
  .stage { inset: 4rem 0 calc(var(--above-pads) + 4.5rem); }
  .theater:has(.poster) .stage { top: 0; }
  .readout.lead { inset: auto auto var(--above-pads) 50%; translate: -50% 0; flex-direction: column; align-items: center; }
  .ringmaster { inset: auto 0.6rem calc(var(--above-pads) + 4.8rem); }
}
