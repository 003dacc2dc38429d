@import "stet/look";

@palette { color: #b4472f; gray: warm }

:root {
  color-scheme: light;
  --font-heading: "Iowan Old Style", "Palatino Linotype", Palatino, Georgia, "Liberation Serif", serif;
}

/* The stones differ in lightness as well as in hue. */
.stone-white { --stone: #ece7dd; --stone-top: #fffdf7; --stone-line: #7d7268; --stone-ink: #4a4039 }
.stone-red { --stone: #cc5a3f; --stone-top: #ea8466; --stone-line: #74291b; --stone-ink: #fff6e8 }
.stone-green { --stone: #22605a; --stone-top: #3f8a7d; --stone-line: #0d302e; --stone-ink: #f0fbf2 }

.game { display: grid; grid-template: auto minmax(0, 1fr) auto / minmax(0, 1fr); height: 100dvh; overflow: clip }
.stage { position: relative; margin: 0.25rem }
