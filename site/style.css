@import "stet/look";
@import "./styles/tent.css";
@import "./styles/scene.css";
@import "./styles/flourishes.css";
@import "./styles/poster.css";
@import "./styles/readouts.css";
@import "./styles/finale.css";
@import "./styles/small-screens.css";

@palette { color: #ffc857 }

:root {
  --night: #150b1e;
  --cream: #fff6e5;
  --gold: #ffc857;
  --aqua: #6fe3e1;
  --rose: #ff5fa2;
  --ghost: #dbe7ff;
  --alarm: #ff5546;
  --velvet: #a81d3b;
  --font-heading: "Playfair Display", Didot, "Bodoni MT", Georgia, "Liberation Serif", serif;
  color-scheme: dark;
}

body { margin: 0; background: var(--night); }

.theater { position: fixed; inset: 0; overflow: hidden; background: var(--night); color: var(--cream); }

/* Fingers on the stage, or anywhere in an act, leave the view alone, unless they're needed to zoom
   back out. No other rule may set `touch-action`, since the strictest one wins. */
.stage, .skating { touch-action: none; }
.zoomed .stage, .zoomed.skating { touch-action: pinch-zoom; }

/* A plate's color says which way it turns, as the arrows in its ring do. */
.right { --way: var(--gold); }
.left { --way: var(--aqua); }
