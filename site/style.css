@import "stet/look";

@palette { color: #b4472f; gray: warm }

:root {
  color-scheme: light;
  --ink: #2e2233;
  --paper: #fdf7ea;
  --paper-line: 1px solid #e3d5b8;
  --font-heading: "Iowan Old Style", "Palatino Linotype", Palatino, Georgia, "Liberation Serif", serif;
}

/* The stones differ in lightness as well as in hue. */
.stone-white { --stone: #ece7dd; --stone-top: #fffdf7; --stone-line: #7d7268; --stone-ink: #4a4039 }
.stone-red { --stone: #cc5a3f; --stone-top: #ea8466; --stone-line: #74291b; --stone-ink: #fff6e8 }
.stone-green { --stone: #22605a; --stone-top: #3f8a7d; --stone-line: #0d302e; --stone-ink: #f0fbf2 }


/* The day wears on as the temples grow. */
.columns-1 {
  --sky-high: #8ec5e0; --sky-low: #f6efd8; --hills: #8fb0bd; --sun-height: -92px;
  --sea-far: #a9d8d8; --sea-middle: #4aa6b8; --sea-near: #1c6688;
}
.columns-2 {
  --sky-high: #a3c3d4; --sky-low: #fde0a8; --hills: #a79fae; --sun-height: -52px;
  --sea-far: #d5dcb8; --sea-middle: #4c9fa6; --sea-near: #1b5a74;
}
.columns-3 {
  --sky-high: #b9a8d0; --sky-low: #ffc392; --hills: #967a9f; --sun-height: -16px;
  --sea-far: #f0b9a0; --sea-middle: #6489a8; --sea-near: #27426e;
}

/* The question that Remove asks. A court's name may be one long word. */
dialog.confirm { border-radius: 1rem; background: var(--paper); color: var(--ink); overflow-wrap: anywhere }
dialog.confirm h2 { font: 1.35rem / 1.2 var(--font-heading) }
