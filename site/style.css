@import "stet/look";

@palette { color: #0f7564; gray: warm }

/* Orange always means her own route, green the shorter one, and red text that has to go. */
:root {
  --desk: light-dark(#f3eee3, #171614);
  --paper: light-dark(#fffefb, #23211e);
  --rule: light-dark(#ddd5c4, #3d3933);
  --cap: light-dark(#fff, #35322d);
  --cap-edge: light-dark(#bfb6a2, #5a544a);
  --long: light-dark(#ad4f08, #f5a25d);
  --short: light-dark(#0f7564, #5fd3b9);
  --wrong: light-dark(#bb2431, #ff8f8f);
  --selection: light-dark(#b7d7ff, #2f527f);
  --lift: 0 1px 2px #0000000f, 0 12px 28px -16px #3a2c0a55;
  --font-size: 1rem;
  --font-heading: "Iowan Old Style", Charter, Georgia, "Liberation Serif", serif;
  --font-typed: ui-monospace, Menlo, Consolas, "DejaVu Sans Mono", monospace;
}

html, body { background: var(--desk) }

h1 {
  margin: 0;
  font-size: clamp(1.6rem, 4vw, 2.4rem);
  line-height: 1.15;
  letter-spacing: -0.01em;
}

button:where(:not([class], [role], [aria-pressed])) {
  border: 1px solid var(--rule);
  background: var(--paper);
}

button > kbd { border: 0; background: none; box-shadow: none; color: inherit; opacity: 0.75 }

.eyebrow {
  margin: 0;
  color: var(--muted-foreground);
  font: 600 0.75rem/1.4 var(--font-sans);
  letter-spacing: 0.08em;
  text-transform: uppercase;
}

.paper {
  min-width: 0;
  border: 1px solid var(--rule);
  border-radius: 14px;
  background: var(--paper);
  box-shadow: var(--lift);
}

@keyframes blink { 70% { opacity: 0.25 } }
