.report { display: grid; grid-template-columns: minmax(0, 1fr); gap: 1.1rem }
p { margin: 0 }

figure { display: flex; flex-wrap: wrap; gap: 1rem 2.5rem; margin: 0; padding: 1.1rem 1.5rem }
figcaption { display: grid; align-content: start; gap: 0.3rem; margin: 0; font-size: 1rem }
figcaption p { color: var(--tone) }
figcaption b { font: 700 2rem var(--font-heading) }

.needed { --tone: var(--short) }
.extra { --tone: var(--long) }

/* The bars narrow to fit one row, but never past the longest number. After that, they wrap. */
.bars {
  display: flex;
  flex: 1 20rem;
  flex-wrap: wrap;
  align-items: end;
  gap: 1.25rem 0.4rem;
  min-width: 0;
  margin: 0;
  padding: 0;
  font-size: 0.7rem;
}

.bars li {
  display: grid;
  grid-template-columns: minmax(0, 1fr);
  width: clamp(var(--digits) * 1ch + 1px, 100% / var(--count) - 0.4rem, 2.5rem);
  margin: 0;
  text-align: center;
}

.bars small { color: var(--muted-foreground); font-size: inherit }
.bars small:last-child { color: var(--short) }
.bars .needed { background: var(--short) }
.bars .extra { border-radius: 4px 4px 0 0; background: light-dark(#eb9a52, var(--long)) }

/* A contrast theme has no green or orange, so what she needed is solid and the rest is hollow. */
@media (forced-colors: active) {
  figcaption p::after { content: ""; display: inline-block; width: 0.8em; height: 0.8em; margin-left: 0.5em }
  .bars .needed, p.needed::after { min-height: 3px; background: CanvasText }
  .bars .extra, p.extra::after { min-height: 3px; border: 1px solid }
}

.shortcut-table { padding: 0.5rem 1rem; --row-background: var(--paper) }
.shortcut-table :global(:is(table, tr, th)) { --row-background: var(--paper); background: var(--paper) }
.shortcut-table :global(td) { padding-block: 0.45rem }
.row-actions { display: flex; justify-content: end; gap: 0.5rem; white-space: nowrap }

header, footer { display: flex; flex-wrap: wrap; align-items: center; justify-content: space-between }
header { gap: 0.6rem 1.5rem }

/* Side by side, the two buttons would leave too little room for the shortcut's name. */
@media (max-width: 23rem) {
  .row-actions { flex-direction: column }
}

/* A row that didn't wrap would push its buttons out of sight. */
@media (48rem < width) {
  .shortcut-table :global(td:first-child) { white-space: normal }
  .shortcut-table :global(th button) { height: auto; white-space: normal; text-align: inherit }
}

@media (48rem < width < 75rem) {
  .row-actions { flex-direction: column }
}

/* Just before the rows become cards, wrapping alone isn't enough. */
@media (48rem < width <= 60rem) {
  .shortcut-table :global(table) { font-size: 0.875rem }
  .shortcut-table :global(:is(th, .badge)) { font-size: 0.8125rem }
}
