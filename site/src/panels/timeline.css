.timeline {
  --lane: 2.6rem;
  display: grid;
  grid-template-columns: 5.25rem minmax(0, 1fr);
  padding: 0.6rem 1.75rem 0.4rem 1rem;
}

dl, .charts { display: grid; grid-template-columns: minmax(0, 1fr); grid-auto-rows: var(--lane); gap: 0.35rem; margin: 0 }
dl div { display: grid; align-content: center; line-height: 1.2 }
dt { font-size: 0.75rem; font-weight: 400; color: var(--muted-foreground) }
dd { margin: 0; font-weight: 600; font-variant-numeric: tabular-nums }

.charts { position: relative }
.charts:has(:focus-visible) { outline: 2px solid var(--ring); outline-offset: 3px }
svg { width: 100%; height: 100%; background: color-mix(in srgb, var(--muted) 60%, transparent); border-radius: 3px }

.lane-queue .fine { fill: var(--queue) }
.lane-pressure .fine { fill: light-dark(#9fcbbd, #40695c) }
.lane-pressure .trouble { fill: var(--hot) }
.lane-shower .fine { fill: light-dark(#f4ab70, #c27c42) }
.lane-shower .trouble { fill: light-dark(#5b9fdc, #4a86bb) }
.lane-cold_tank .fine { fill: light-dark(#a9cdee, #3d6486) }
.least { stroke: var(--muted-foreground); stroke-dasharray: 2 4; vector-effect: non-scaling-stroke }

.marker, .playhead { position: absolute; top: -0.2rem; bottom: 0 }
.playhead { width: 2px; margin-left: -1px; background: var(--foreground) }

.playhead::after {
  content: "";
  position: absolute;
  bottom: -6px;
  left: -5px;
  width: 12px;
  height: 12px;
  border-radius: 50%;
  background: inherit;
}

.marker { top: -0.9rem; border-left: 1px dashed var(--cold) }
.marker span { position: absolute; top: -0.2rem; left: 0.3rem; color: var(--cold); font-size: 0.75rem; font-weight: 600; line-height: 1rem; white-space: nowrap }
.marker.is-late span { left: auto; right: 0.3rem }

/* The slider overhangs by half its thumb, so that the thumb's middle spans just the charts. */
.scrubber { position: absolute; inset: 0 -8px; width: calc(100% + 16px); height: 100%; margin: 0; opacity: 0; cursor: ew-resize; touch-action: pan-y }

.hours { position: relative; grid-column: 2; height: 1.5rem }
.hours span { position: absolute; top: 0.4rem; translate: -50%; font-size: 0.75rem; color: var(--muted-foreground) }

@media (max-width: 30rem) {
  .timeline { grid-template-columns: 4.6rem minmax(0, 1fr); padding-top: 0.9rem }
  .hours span:nth-child(even) { display: none }
}

@media (forced-colors: active) {
  .playhead { forced-color-adjust: none; background: CanvasText; box-shadow: 0 0 0 1px Canvas }
}

/* On screen the marker's label rises into the row of buttons, which isn't printed. */
@media print {
  .timeline { padding-top: 1.5rem }
}
