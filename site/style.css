@import "stet/look";

@palette { color: #2f6b3a; gray: warm }

:root {
  --font-heading: "Iowan Old Style", "Palatino Linotype", Palatino, Georgia, "Liberation Serif", serif;
  --paper: light-dark(#f6f1e3, #171c17);
  --panel: light-dark(#fffdf6, #212821);
  --rule: light-dark(#ddd4bb, #394339);
}

body { background: var(--paper) }

/* Whatever stands for a ball has its name as a class. --ink is its color on paper. */
.white { --ball: #fffdf4; --on-ball: #333; --ink: #2b2a26 }
.red { --ball: #e5402f; --on-ball: #fff; --ink: #c0301f }
.yellow { --ball: #ffd23a; --on-ball: #4a3800; --ink: #ad7c00 }
.blue { --ball: #3f8cff; --on-ball: #fff; --ink: #1f5fc4 }
