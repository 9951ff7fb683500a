.sheet {
  container-type: inline-size;
  overflow-x: auto;
  padding: 1.25rem clamp(0.75rem, 2vw, 1.5rem) 1rem;
}

/* Lines never wrap, since Up, Down, Home and End go by them. So the type shrinks to fit instead,
   and once it can shrink no more, the lines slide left to keep the caret in sight. */
.lines {
  position: relative;
  margin-left: min(0px, 100cqi - (var(--caret-column) + 2) * 1ch);
  font: clamp(0.5rem, 162cqi / (var(--columns) + 2), 1.2rem) / 2.1 var(--font-typed);
  font-variant-ligatures: none;
  white-space: pre;
  user-select: none;
}

.wrong {
  background: color-mix(in srgb, var(--wrong) 13%, transparent);
  color: var(--wrong);
  text-decoration: line-through 1px;
}

.selected { background: var(--selection) }
.wrong, .selected { padding-block: 0.2em }
.break.wrong::before, .break.selected::before { content: "↵" }

.caret, ins { position: relative }

.caret::after {
  content: "";
  position: absolute;
  z-index: 1;
  inset: -0.2em auto -0.2em -1px;
  border-left: 2.5px solid var(--caret, var(--foreground));
  animation: var(--caret-animation, none);
}

ins { padding: 0; text-decoration: none }

ins::before {
  content: attr(data-missing);
  position: absolute;
  bottom: calc(100% + 0.15em);
  left: -0.7em;
  padding: 0 0.4em;
  border-radius: 0.35em;
  background: var(--short);
  color: var(--paper);
  font-size: 0.85em;
  font-weight: 700;
  line-height: 1.2;
}

ins::after {
  content: "";
  position: absolute;
  top: -0.15em;
  left: -0.25em;
  border: 0.25em solid transparent;
  border-top: 0.35em solid var(--short);
}

/* A contrast theme takes backgrounds away, so these are given the theme's own colors. */
@media (forced-colors: active) {
  .selected { forced-color-adjust: none; background: Highlight; color: HighlightText }
  ins { forced-color-adjust: none; --short: CanvasText; --paper: Canvas }
}
