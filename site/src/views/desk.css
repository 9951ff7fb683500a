.desk { display: grid; grid-template-columns: minmax(0, 1fr) 22.5rem; gap: 1.1rem 1.5rem }

header { display: flex; flex-wrap: wrap; grid-column: 1 / -1; align-items: end; gap: 0.25rem }
hgroup { margin: 0 auto 0 0 }
p { margin: 0 }

.draft { position: relative; align-self: start }
.draft:focus-within { border-color: var(--short); outline: 3px solid color-mix(in srgb, var(--short) 20%, transparent) }

.subject {
  display: flex;
  align-items: baseline;
  gap: 0.75rem;
  padding: 0.7rem clamp(0.75rem, 2vw, 1.5rem);
  border-bottom: 1px solid var(--rule);
  font-weight: 600;
}

#editor { outline: none; cursor: default }
#editor:focus { --caret-animation: blink 1.1s step-end infinite }

#editor:not(:focus)::after {
  content: "Click here to type";
  position: absolute;
  top: 0.55rem;
  right: 0.75rem;
  padding: 0.2rem 0.75rem;
  border-radius: 1rem;
  background: var(--foreground);
  color: var(--paper);
  font-size: 0.85rem;
  cursor: pointer;
}

.corrected { padding: 0 clamp(0.75rem, 2vw, 1.5rem) 0.6rem; font-size: clamp(0.8rem, 2vw, 1rem) }
.corrected b { color: var(--short); font-variant-numeric: tabular-nums }

footer {
  display: flex;
  align-items: center;
  gap: 1rem;
  height: 3.75rem;
  padding: 0 clamp(0.75rem, 2vw, 1.5rem);
  border-top: 1px dashed var(--rule);
}

/* The tape keeps to one line and shows its end, so that the on-screen keys stay under her finger. */
footer :global(.tape) { flex-wrap: nowrap; justify-content: flex-end; overflow: hidden }
footer :global(li) { flex: none }

.count { flex: none; min-width: 6.5rem; color: var(--long); font-weight: 700; font-variant-numeric: tabular-nums }

footer .muted { font-size: clamp(0.8rem, 2vw, 1rem); line-height: 1.3 }

aside { display: flex; flex-direction: column; gap: 0.6rem; padding-top: 0.9rem }
.target { padding-left: 0.9rem; border-left: 3px solid var(--short); line-height: 1.8; white-space: pre-wrap }

.hint, .welcome {
  display: grid;
  gap: 0.5rem;
  margin-top: auto;
  padding: 0.9rem 1.1rem;
  border-radius: 14px;
  background: color-mix(in srgb, var(--short) 12%, var(--paper));
}

:is(.hint, .welcome) .eyebrow { color: var(--short) }
.chord { font-size: 1.25rem }

.keys { grid-column: 1 / -1; justify-self: center; width: min(100%, 56rem); margin-top: 0.5rem }

@media (max-width: 60rem) {
  .desk { grid-template-columns: minmax(0, 1fr) }
  aside { order: 1; padding: 0 }
}
