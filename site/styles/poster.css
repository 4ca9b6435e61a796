/* The cards. stage.css decides how much room a poster gets, as --poster-width and --stage-height. */
.poster {
  position: absolute;
  top: 50%;
  left: 1.5rem;
  translate: 0 -50%;
  box-sizing: border-box;
  width: var(--poster-width);
  max-height: calc(100% - 1.5rem);
  overflow-y: auto;
  gap: 0.7rem;
  padding: 1.6rem 1.7rem 1.4rem;
  border: 2px solid var(--brass);
  border-radius: 1rem;
  background: color-mix(in srgb, var(--poster) 94.9%, transparent);
  box-shadow: inset 0 0 0 5px var(--poster), inset 0 0 0 6px color-mix(in srgb, var(--brass) 33.33%, transparent), 0 1.5rem 4rem #000a;
}

.poster hgroup { text-align: center; }
.poster h1 { margin: 0.3rem 0 0; font: 700 3.4rem/0.92 var(--font-heading); color: var(--cream); outline: none; }
.poster h1 em { display: block; letter-spacing: 0; font-size: 0.5em; font-weight: 400; line-height: 1.35; color: var(--rose); }
.billing { margin: 0; font-size: 0.7rem; font-weight: 600; letter-spacing: 0.13em; text-transform: uppercase; color: var(--gold); }
.poster .segmented { scroll-margin-top: 0.8rem; display: flex; width: 100%; background: var(--plum); }
.poster .segmented button { flex: 1 1 auto; padding-inline: 0.4rem; }
.poster .segmented [aria-pressed="true"] { background: var(--velvet); color: var(--cream); }
.poster .primary { min-height: 3rem; font-size: 1.1rem; font-weight: 700; }

.entrance { display: flex; gap: 0.6rem; }
.entrance .primary { flex: 1; padding-inline: 0.4rem; }
.stage-field { display: flex; align-items: center; gap: 0.4rem; margin: 0; font-size: 0.85rem; color: var(--mauve); }
.stage-field input { width: 5.2rem; height: 100%; padding-inline: 0.3rem; background: var(--plum); color: var(--cream); font-size: 1rem; text-align: center; }

.side-doors { display: flex; flex-wrap: wrap; }
.side-doors button { flex: 1; padding-inline: 0.3rem; font-size: 0.875rem; }

.lessons { display: grid; gap: 0.5rem; margin: 0.4rem 0; padding: 0; list-style: none; }
.lessons li { display: grid; grid-template-columns: 4.6rem 1fr; gap: 0.8rem; align-items: center; margin: 0; }
.lessons p { margin: 0; font-size: 0.92rem; line-height: 1.35; color: #d9cbdc; }
.lessons b { color: var(--cream); }
.diagram .edge { fill: #183558; stroke: var(--way); stroke-width: 4; }
.diagram .way { fill: none; stroke: var(--cream); stroke-width: 7; stroke-linecap: round; stroke-linejoin: round; }
.diagram .way.wrong { stroke: var(--alarm); }

.aside { margin: -0.3rem 0 0; font-size: 0.85rem; text-align: center; color: var(--mauve); }
.aside.record { font-weight: 700; color: var(--rose); }
.aside.problem { color: var(--coral); }
.instructions { margin: 0; font-size: 0.85rem; line-height: 1.7; text-align: center; color: var(--mauve); }
.for-touch { display: none; }

@media (pointer: coarse) {
  .for-touch { display: block; }
  .for-keys { display: none; }
}

.your-stages { padding-top: 0.7rem; border-top: 1px solid var(--brass-faint); text-align: center; }
.your-stages ul { margin: 0.3rem 0 0; padding: 0; list-style: none; }
.your-stages li { margin: 0; }
.your-stages button { width: 100%; justify-content: space-between; padding-inline: 0.5rem; }
.your-stages b { color: var(--gold); font-variant-numeric: tabular-nums; }

.interval { width: min(21rem, 90vw); gap: 0.6rem; border: 2px solid var(--brass); background: var(--poster); color: var(--cream); text-align: center; }
.interval h2 { margin: 0; font: 700 2.2rem var(--font-heading); }
:is(.interval, .encore) button:not([class]) { background: #3a2150; }
.interval p { margin: 0; }
.interval h2 + p { color: var(--muted-foreground); }

.card-body { display: grid; gap: inherit; overflow-y: clip; }

/* The sign's own place is just past the end of the body, where it's clipped away. While that place
   is out of view, it sticks in the card's bottom padding, which has to be as tall as it is. */
.more {
  --height: 1.2rem;
  position: sticky;
  bottom: calc(-1 * var(--height));
  order: 2;
  justify-self: center;
  display: flex;
  align-items: center;
  gap: 0.2rem;
  height: var(--height);
  margin-bottom: calc(-1 * var(--height));
  padding-inline: 0.8rem;
  border-radius: 1rem;
  background: var(--cream);
  color: var(--night);
  font-size: 0.78rem;
  font-weight: 700;
  pointer-events: none;
}

/* A browser that can tell whether there's more needs no clip, which may leave half a sign showing.
   A rule here for `visibility` or `display` would move every page test to Chromium. */
@supports (container-type: scroll-state) {
  .poster, .interval { container-type: scroll-state; }
  .card-body { overflow-y: visible; }
  @container not scroll-state(scrollable: bottom) { .more { scale: 0; } }
}

@media (max-aspect-ratio: 1) {
  .poster { top: var(--stage-height); left: 50%; translate: -50% 0; max-height: calc(100% - var(--stage-height) - 0.5rem); }
}

@media (max-width: 600px), (max-height: 680px), (max-height: 940px) and (orientation: portrait) {
  .poster { gap: 0.45rem; padding: 1rem 1.1rem 1.25rem; }
  .poster h1 { font-size: 1.7rem; }
  .poster h1 em { display: inline; font-size: 0.7em; }
  .poster .billing { font-size: 0.62rem; }
  .lessons { gap: 0.2rem; margin: 0.1rem 0; }
  .lessons li { grid-template-columns: 3.6rem 1fr; }
  .lessons p { font-size: 0.85rem; }
}

/* On a phone that's on its side, the title is packed tighter, to show all down to its main button. */
@media (max-height: 440px) and (orientation: landscape) {
  .poster.title { max-height: calc(100% - 0.5rem); gap: 0.3rem; padding-top: 0.6rem; }
  .title h1 { margin-top: 0; font-size: 1.45rem; }
  .title .lessons { margin: 0; }
  .title .lessons li { grid-template-columns: 2.7rem 1fr; }
  .title .lessons p { line-height: 1.2; }
  .title .primary { min-height: 2.75rem; }
}
