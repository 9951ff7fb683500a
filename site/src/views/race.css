.lanes { display: grid; grid-template-columns: repeat(auto-fit, minmax(min(100%, 28rem), 1fr)); gap: 1rem 1.25rem }

.lane { --tone: var(--long); --caret: var(--tone); border-top: 4px solid var(--tone) }
.lane.shortest { --tone: var(--short) }

header, footer { padding: 0.7rem clamp(0.75rem, 2vw, 1.5rem) }
header { display: flex; align-items: center; justify-content: space-between; padding-bottom: 0 }
footer { border-top: 1px dashed var(--rule) }
h2 { margin: 0; color: var(--tone); font-size: 1.25rem }

.score {
  display: flex;
  align-items: center;
  gap: 0.3rem;
  margin: 0;
  padding: 0.15rem 0.7rem;
  border-radius: 1rem;
  color: var(--tone);
  font-weight: 700;
  font-variant-numeric: tabular-nums;
}

.done { background: var(--tone); color: var(--paper) }

/* The drawing is the size of one character, and the trail spills out of it over the rest. */
.trail { position: absolute; top: 0; left: 0; width: 1ch; height: 1lh; overflow: visible }

.trail path {
  fill: none;
  stroke: var(--tone);
  stroke-width: 1.75;
  stroke-linecap: round;
  vector-effect: non-scaling-stroke;
}

.controls { display: flex; align-items: center; gap: 1rem }
.controls button { min-width: 6.5rem }
.controls input { flex: 1; min-width: 0 }
