.timeline { display: grid; grid-template-columns: 4rem minmax(0, 1fr); padding: 0 0.75rem 0.75rem }
.lanes { display: grid; align-items: center; color: var(--muted-foreground); font-size: 0.75rem }

.chart { position: relative; background: var(--well) }
.chart :global(#timeline) { height: 7.5rem }
.chart:has(:focus-visible) { outline: 2px solid var(--brass); outline-offset: 2px }

p {
  position: absolute;
  inset: 0 1rem;
  align-content: center;
  color: var(--muted-foreground);
  text-align: center;
}

.playhead { position: absolute; inset-block: -2px; width: 2px; translate: -1px; background: var(--foreground) }

.playhead::before {
  content: "";
  position: absolute;
  inset: -4px auto auto -4px;
  width: 10px;
  height: 10px;
  border-radius: 50%;
  background: inherit;
}

/* The slider lies unseen over the chart. Its thumb is thin, so that the two line up. */
.slider {
  position: absolute;
  inset: 0;
  width: 100%;
  height: 100%;
  margin: 0;
  appearance: none;
  opacity: 0;
}

.slider:enabled { cursor: ew-resize }
.slider::-webkit-slider-thumb { appearance: none; width: 1px; height: 7.5rem; border: 0 }
.slider::-moz-range-thumb { width: 1px; height: 7.5rem; border: 0 }
