@import "stet/look";

@palette { color: #23439b; gray: warm }

:root {
  --cobalt: #23439b;
  --mat: #17343d;
  --chalk: #f3ecdc;
  --paper: #fbf6e9;
  --ink: #2b2620;
  --faded-ink: #6a6052;
  --foam: #7fe0c8;
  --loose: #b8341f;
  --held: #19714f;
  --weak: #6a35a8;
  --note: #fff3b0;
  --gilt: #e9b02c;
  --font-heading: "Iowan Old Style", Palatino, Georgia, "Liberation Serif", serif;
  --font-label: ui-monospace, Menlo, Consolas, "Liberation Mono", monospace;
}

/* The bench is covered by a cutting mat. */
html { background: var(--mat) }

body {
  align-content: center;
  min-height: 100dvh;
  background:
    linear-gradient(#ffffff0b 1px, transparent 0) 0 0 / 2rem 2rem,
    linear-gradient(90deg, #ffffff0b 1px, transparent 0) 0 0 / 2rem 2rem,
    radial-gradient(ellipse at 45% 40%, #24505b, var(--mat) 80%);
}

.on-mat { border: 0; background: #ffffff1f; color: var(--chalk) }
.on-mat:enabled:hover { background: #ffffff38 }
.on-mat:disabled { opacity: 0.35 }
.on-mat:focus-visible, .niche:focus-visible { outline: 2px solid var(--chalk) }

@media (prefers-reduced-motion: reduce) {
  * { animation: none !important; transition: none !important }
}
