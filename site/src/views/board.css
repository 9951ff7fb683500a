.board {
  container-type: inline-size;
  display: flex;
  flex-wrap: wrap;
  justify-content: center;
  gap: 0.5rem 2%;
  padding: 0.75rem;
  border-radius: 16px;
  background: color-mix(in srgb, var(--rule) 55%, transparent);
  touch-action: manipulation;
  user-select: none;
}

.block { display: grid; flex: 60; grid-template-columns: repeat(60, minmax(0, 1fr)) }
.block + .block { flex: 12; grid-template-columns: repeat(12, minmax(0, 1fr)) }
.block { grid-auto-rows: max(4.7cqi, 2rem) }
.block > * { grid-column: span var(--width) }

/* The caps that do nothing here are left blank, so that the keyboard keeps its shape. */
.block:first-child span { margin: 0.22cqi; border-radius: 6px; background: var(--cap); opacity: 0.4 }

button {
  display: grid;
  place-content: center;
  width: auto;
  min-width: 0;
  min-height: 0;
  margin: 0.22cqi;
  padding: 0;
  overflow: hidden;
  border: 1px solid var(--cap-edge);
  border-bottom-width: 3px;
  border-radius: 6px;
  background: var(--cap);
  color: var(--muted-foreground);
  font-size: max(1.5cqi, 0.65rem);
  font-weight: 600;
  white-space: nowrap;
}

.wordy { font-size: clamp(1.5cqi, 1.75cqi, 0.8rem) }
button:hover { color: var(--foreground) }
.hinted, .hinted:hover { border-color: color-mix(in srgb, var(--short) 70%, black); background: var(--short); color: var(--paper) }
.pressed { outline: 2px solid var(--long); outline-offset: -1px }
.pressed:not(.hinted) { background: color-mix(in srgb, var(--long) 18%, var(--cap)); color: var(--foreground) }
button[aria-pressed="true"] { background: var(--foreground); color: var(--paper) }

/* A phone has room for one block at a time. */
@media (max-width: 40rem) {
  .board { padding: 0.3rem }
  .wordy { font-size: 2.1cqi }
  .block { flex: 0 0 100%; grid-auto-rows: 2.3rem }
  .block + .block { flex: 0 0 55%; grid-template-rows: 2.2rem 2.2rem 0.2rem }
}

/* A contrast theme takes backgrounds away, and an outline is lost in a cap's own edge. */
@media (forced-colors: active) {
  .hinted, .hinted:hover { forced-color-adjust: none; border-color: ButtonText; background: Highlight; color: HighlightText }
  .pressed { outline-color: currentColor; outline-offset: -5px }
}
