@import "stet/look";
@import "./layouts.css";

@palette { color: #2f6b3a; gray: warm }

:root {
  --font-heading: "Iowan Old Style", "Palatino Linotype", Palatino, Georgia, "Liberation Serif", serif;
  --paper: light-dark(#f6f1e3, #171c17);
  --panel: light-dark(#fffdf6, #212821);
  --rule: light-dark(#ddd4bb, #394339);
  --practice: light-dark(#35609c, #93b8ee);
  --practice-panel: light-dark(#edf3fc, #1c2635);
}

html, body { background: var(--paper) }
h2, h3 { font-family: var(--font-heading) }

/* Whatever stands for a ball has its name as a class. --trace is its color when it's laid
   thinly on grass, and --ink is its color on paper. */
.white { --ball: #fffdf4; --on-ball: #333; --trace: #fff; --ink: #2b2a26 }
.red { --ball: #e5402f; --on-ball: #fff; --trace: #ff8f80; --ink: #c0301f }
.yellow { --ball: #ffd23a; --on-ball: #4a3800; --trace: #ffe066; --ink: #ad7c00 }
.blue { --ball: #2f7bf0; --on-ball: #fff; --trace: #8fc2ff; --ink: #1f5fc4 }

/* A high-contrast theme chooses the paper, but leaves what's drawn in SVG to us. */
@media (forced-colors: active) {
  .white { --ink: CanvasText }
}

@media (forced-colors: active) and (prefers-color-scheme: dark) {
  .red, .yellow, .blue { --ink: var(--trace) }
}
