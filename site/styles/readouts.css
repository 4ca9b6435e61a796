/* The readouts sit in the corners that the round stage leaves free, and let the pointer through. */
.readout {
  position: absolute;
  box-sizing: border-box;
  display: grid;
  gap: 0.3rem;
  min-width: 9.5rem;
  padding: 0.65rem 0.85rem;
  border: 1px solid var(--brass-edge);
  border-radius: 0.7rem;
  background: var(--smoke);
  font-variant-numeric: lining-nums tabular-nums;
  pointer-events: none;
}

.readout > span, .tally dt { font-size: 0.66rem; font-weight: 600; letter-spacing: 0.09em; text-transform: uppercase; color: var(--mauve); }
.readout strong, .tally dd { margin: 0; font: 700 1.5rem/1 var(--font-heading); font-variant-numeric: inherit; color: var(--cream); }
.readout.plates { top: 1rem; left: 1rem; gap: 0.5rem; }
.readout.applause { top: 1rem; right: 4.25rem; text-align: right; }
.readout.applause strong { font-size: 2.2rem; color: var(--gold); }
.readout.lead { top: 6.2rem; right: 4.25rem; display: flex; justify-content: space-between; align-items: baseline; padding-block: 0.3rem; }
.readout.lead strong { font-size: 1.15rem; color: var(--ghost); }
.readout.lead.behind strong { color: var(--coral); }
.readout.figure { bottom: 1rem; left: 1rem; }
.readout.speed { bottom: 1rem; right: 1rem; text-align: right; }

@media (pointer: coarse) {
  .readout.figure, .readout.speed { bottom: var(--above-pads); }
}

.bar { height: 0.35rem; border-radius: 1rem; background: #ffffff22; overflow: hidden; }
.bar i { display: block; height: 100%; background: var(--cream); }
.speed .bar i { background: var(--rose); }

.dots { display: grid; grid-template-columns: repeat(10, 1fr); gap: 0.25rem; justify-items: center; }
.dots i { box-sizing: border-box; width: 0.95rem; aspect-ratio: 1; border-radius: 50%; }
.dots .spinning { background: var(--cream); box-shadow: inset 0 0 0 2px var(--cream), inset 0 0 0 4px var(--gold); }
.dots .wobbling { background: var(--alarm); box-shadow: inset 0 0 0 2px var(--cream); }
.dots .waiting { border: 1.5px solid #ffffff55; }
.dots .broken { background: linear-gradient(125deg, #8d6f83 42%, transparent 42% 58%, #8d6f83 58%); }

.tally { display: flex; justify-content: space-between; gap: 0.9rem; margin: 0; }
.tally div { display: grid; gap: 0.15rem; text-align: center; }

.toolbar { position: absolute; top: 1rem; right: 1rem; display: grid; gap: 0.4rem; }
.toolbar.second-row { translate: 0 calc(100% + 0.4rem); }
.toolbar[popover] { position: fixed; bottom: auto; left: auto; width: auto; margin: 0; padding: 0; border: none; background: none; box-shadow: none; overflow: visible; }
.toolbar button { width: 2.6rem; height: 2.6rem; border: 1px solid var(--brass-edge); border-radius: 50%; background: var(--smoke); color: var(--cream); }

/* A tap redraws the speaker, and the button wouldn't hear the end of a touch on a part that had gone. */
.toolbar svg { pointer-events: none; }

.ringmaster { position: absolute; inset: auto 11.5rem 0.8rem; display: grid; justify-items: center; text-align: center; pointer-events: none; }
.ringmaster p { margin: 0; }
.ringmaster span, .countdown { display: block; padding: 0.35rem 1.1rem; border-radius: 1.2rem; background: color-mix(in srgb, var(--night) 90.2%, transparent); font: italic 1.15rem/1.3 var(--font-heading); }

/* The sign hangs above the stage, since there's only room for one line below it. */
.ringmaster .countdown { position: fixed; top: 0.3rem; left: 50%; translate: -50% 0; }
.ringmaster .countdown { background: var(--gold); color: var(--night); font-style: normal; font-weight: 700; font-variant-numeric: lining-nums tabular-nums; }
