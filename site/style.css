@import "stet/look";
@import "./styles/stage.css";
@import "./styles/tent.css";
@import "./styles/scene.css";
@import "./styles/flourishes.css";
@import "./styles/poster.css";
@import "./styles/readouts.css";
@import "./styles/pads.css";
@import "./styles/finale.css";
@import "./styles/small-screens.css";

@palette { color: #ffc857 }

/* A color that more than one rule uses has a name. The finale's pattern can be saved as a file, with
   no styles, so views/pattern.stet has to spell its own out. */
:root {
  --night: #150b1e;
  --cream: #fff6e5;
  --gold: #ffc857;
  --aqua: #6fe3e1;
  --rose: #ff5fa2;
  --ghost: #dbe7ff;
  --alarm: #ff5546;
  --velvet: #a81d3b;
  --brass: #d9a441;
  --china: #fffdf8;
  --china-shade: #a9a3b5;
  --skin: #f2b98f;
  --livery: #8566c9;

  /* A card, a field or a choice on it, its quieter words, and bad news. */
  --poster: #190c24;
  --plum: #2e1a3c;
  --mauve: #c3b2c8;
  --coral: #ff9d94;

  /* See-through colors, for the back and edge of what lies over the stage, and a line on a card. */
  --smoke: color-mix(in srgb, var(--night) 85.1%, transparent);
  --brass-edge: color-mix(in srgb, var(--brass) 40%, transparent);
  --brass-faint: color-mix(in srgb, var(--brass) 26.67%, transparent);

  --font-heading: "Playfair Display", Didot, "Bodoni MT", Georgia, "Liberation Serif", serif;
  color-scheme: dark;
}

body { margin: 0; background: var(--night); }

.theater { position: fixed; inset: 0; overflow: hidden; background: var(--night); color: var(--cream); }

/* Fingers on the stage, or anywhere in an act, leave the view alone, unless they're needed to zoom
   back out. No other rule may set `touch-action`, since the strictest one wins. */
.stage, .skating { touch-action: none; }
.zoomed .stage, .zoomed.skating { touch-action: pinch-zoom; }

/* A plate's color says which way it turns, as the arrows in its ring do. */
.right { --way: var(--gold); }
.left { --way: var(--aqua); }
