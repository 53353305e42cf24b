/* The chart's parts are all placed by percentages, so it fits any size without being measured. */
.chart {
  display: grid;
  grid-template:
    ".       strip" auto
    "values  plot" clamp(21rem, 100dvh - 28.45rem, 36rem)
    ".       ages" 1.6rem
    "allowed misses" auto
    "caption caption" auto
    / 2.75rem minmax(0, 1fr);
  margin: 0;
  font-size: 0.8rem;
  font-variant-numeric: tabular-nums;
}

.plot { grid-area: plot; position: relative; user-select: none }
.plot svg { position: absolute; inset: 0; width: 100%; height: 100%; overflow: visible }
:is(.plot, .miss-strip) svg * { vector-effect: non-scaling-stroke }

/* A touch moves the focus here. It's fixed, so that the page doesn't scroll under the finger. */
#focus-rest { position: fixed; top: 50%; left: 50%; outline: none }

.gridline { stroke: var(--border); stroke-width: 1 }
.band { fill: var(--band-fill) }
.staircase { fill: none; stroke: var(--band); stroke-width: 1.5 }
.curve { fill: none; stroke: var(--curve); stroke-width: 2.5; stroke-linejoin: round }
.faint { fill: none; stroke: var(--curve); stroke-width: 2; stroke-dasharray: 5 4; opacity: 0.4 }

.reference,
.key-reference {
  width: 6px;
  height: 6px;
  background: var(--foreground);
  rotate: 45deg;
}

.reference { position: absolute; z-index: 2; translate: -50% -50%; pointer-events: none }

.value-labels { grid-area: values }
.age-labels { grid-area: ages }
.value-labels, .age-labels { position: relative; color: var(--muted-foreground) }
.value-labels span { position: absolute; right: 0.75rem; translate: 0 -50% }
.age-labels span { position: absolute; top: 0.35rem; translate: -50% 0; white-space: nowrap }

.age-labels span::before {
  content: "";
  position: absolute;
  top: -0.35rem;
  left: 50%;
  height: 0.3rem;
  border-left: 1px solid var(--muted-foreground);
}

.chart figcaption { grid-area: caption; margin-top: 0.75rem }
.legend { display: flex; flex-wrap: wrap; gap: 0.25rem 1rem; margin: 0; padding: 0; list-style: none }
.legend li { display: flex; align-items: center; gap: 0.4rem; margin: 0 }
.key-curve { width: 1.1rem; border-top: 2.5px solid var(--curve) }
.key-faint { width: 1.1rem; border-top: 2px dashed var(--curve); opacity: 0.4 }
.key-band { width: 1.1rem; height: 0.7rem; background: var(--band-fill); border-block: 1.5px solid var(--band) }

.missed { --shade: color-mix(in srgb, var(--missed) 55%, transparent) }
.false-flag { --shade: light-dark(#f5a5249e, #ffc0408c) }
.opposite { --shade: light-dark(#6741d9a0, #b197fca0) }
.plot polygon { fill: var(--shade) }
.swatch:is(.missed, .false-flag, .opposite) { width: 0.8rem; height: 0.8rem; border-radius: 2px; background: var(--shade) }

.worst-miss {
  position: absolute;
  width: 11px;
  translate: -50% 0;
  border-block: 2px solid var(--foreground);
  background: linear-gradient(var(--foreground), var(--foreground)) center / 2px 100% no-repeat;
  pointer-events: none;
}

/* A line leads from the bracket to the tag, which may have moved to clear a ring. */
.worst-tag { --to: var(--elsewhere); position: absolute; inset-block: 0; pointer-events: none }

.worst-tag::before {
  content: "";
  position: absolute;
  top: min(var(--from), var(--to));
  bottom: calc(100% - max(var(--from), var(--to)));
  left: -0.5px;
  border-left: 1px solid var(--foreground);
}

.worst-tag span {
  position: absolute;
  z-index: 3;
  top: var(--to);
  padding: 0.05rem 0.4rem;
  border-radius: 0.3rem;
  background: var(--foreground);
  color: var(--card);
  font-size: 0.75rem;
  font-weight: 500;
  white-space: nowrap;
}

.miss-strip { grid-area: misses; position: relative; height: 3.75rem; border-bottom: 1px solid var(--border) }
.miss-strip svg { position: absolute; inset: 0; width: 100%; height: 100% }
.miss-strip .all-misses { fill: color-mix(in srgb, var(--band) 22%, transparent) }
.miss-strip .too-large { fill: var(--missed) }
.miss-strip line { stroke: var(--foreground); stroke-dasharray: 4 3 }
.miss-label { grid-area: allowed; position: relative; color: var(--muted-foreground) }
.miss-label span { position: absolute; right: 0.5rem; translate: 0 -50% }
.key-tolerance { width: 1.1rem; border-top: 1px dashed var(--foreground) }

.curve { pointer-events: none }
.curve-grip { fill: none; stroke: transparent; stroke-width: 14; cursor: copy }

/* The button is larger than its ring, so that it's easy to catch. */
.handle {
  position: absolute;
  z-index: 1;
  display: grid;
  place-items: center;
  width: 26px;
  height: 26px;
  min-height: 0;
  padding: 0;
  translate: -50% -50%;
  border-radius: 50%;
  background: none;
  cursor: grab;
}

.handle::before {
  content: "";
  width: 15px;
  height: 15px;
  box-sizing: border-box;
  border: 2.5px solid var(--curve);
  border-radius: 50%;
  background: var(--card);
}

.handle:hover,
.handle.selected { background: color-mix(in srgb, var(--curve) 28%, transparent) }

/* A finger that sets off up or down scrolls, except from a selected ring. gestures.stet agrees. */
.handle, .curve-grip, .edge:not(.pinned) { touch-action: pan-y }
.handle.selected { touch-action: none }

/* Presses go through the drawing to the edges behind it, except on a curve. */
.plot svg { pointer-events: none }
.plot .curve-grip { pointer-events: stroke }

.edge { position: absolute; inset-block: 0; width: 11px; translate: -50% 0; cursor: ew-resize }
.edge::before { content: ""; position: absolute; inset: 0 5px; border-left: 1px dotted var(--muted-foreground) }
.edge:hover::before, .edge.pinned::before { border-left: 1.5px solid var(--band) }
.edge.parts::before, .key-parting { border-left: 3px solid var(--band); opacity: 0.5 }
.edge.parts::before { inset-inline: 4px }
.key-parting { height: 0.8rem }
.edge.pinned { cursor: not-allowed }

.edge-labels { grid-area: strip; position: relative; height: 5.8rem; container-type: inline-size }

/* These are the chart_widths in edges.stet. */
.edge-labels > div { display: none }
@container (15rem <= width < 25rem) { .edge-labels > [data-width="15"] { display: block } }
@container (25rem <= width < 35rem) { .edge-labels > [data-width="25"] { display: block } }
@container (35rem <= width < 45rem) { .edge-labels > [data-width="35"] { display: block } }
@container (45rem <= width < 54rem) { .edge-labels > [data-width="45"] { display: block } }
@container (54rem <= width) { .edge-labels > [data-width="54"] { display: block } }

.edge-label {
  position: absolute;
  bottom: 0;
  width: 0;
  height: calc(var(--row) * 1.45rem);
  border-left: 1px dotted var(--muted-foreground);
  margin-left: -0.5px;
}

.edge-label .pin {
  position: absolute;
  z-index: 1;
  bottom: 100%;
  gap: 0.15rem;
  width: var(--width);
  height: 1.35rem;
  min-height: 0;
  padding: 0;
  translate: var(--offset) 0;
  border-radius: 1rem;
  font-size: 0.75rem;
  white-space: nowrap;
}

.edge-label .pin svg { width: 0.75rem; height: 0.75rem }
.edge-label .pin[aria-pressed="false"] { background: var(--muted) }
.edge-label .pin:is(:hover, :focus-visible) { z-index: 2 }

.handle-editor {
  display: flex;
  flex-wrap: wrap;
  align-items: center;
  gap: 0.5rem 1rem;
  min-height: 3.1rem;
  padding-top: 0.75rem;
  border-top: 1px solid var(--border);
}

.add-handles { display: flex; flex-flow: row wrap; align-items: center; gap: 0.5rem 1rem }
:is(.handle-editor, .add-handles) label { display: flex; align-items: center; gap: 0.5rem; white-space: nowrap }
:is(.handle-editor, .add-handles) input { width: 6.5rem }

.jump, .key-jump { width: 3px; background: var(--jump) }
.key-jump { height: 0.8rem }
.jump { position: absolute; translate: -50% 0; pointer-events: none }
.jump span { position: absolute; left: 6px; bottom: calc(100% - 0.5em); font-size: 0.75rem; font-weight: 600; color: var(--jump) }
.jump.rise span { left: auto; right: 6px }

.probe {
  position: absolute;
  z-index: 3;
  padding: 0.5rem 0.65rem;
  translate: 1.1rem 1.1rem;
  border: 1px solid var(--border);
  border-radius: 0.5rem;
  background: var(--card);
  box-shadow: 0 4px 14px #0002;
  white-space: nowrap;
  pointer-events: none;
}

.probe.leftward { translate: calc(-100% - 1.1rem) 1.1rem }
.probe .readings { flex-flow: column; margin-top: 0.25rem }

/* A phone has no room for the small labels. The tables have the same figures. */
@media screen and (width < 40rem) {
  .chart { grid-template-columns: 2.25rem minmax(0, 1fr); grid-template-rows: auto 22rem 1.6rem auto auto; margin-top: 0.5rem }
  .worst-tag { --to: var(--on-phone) }
  .jump span, .age-labels span:nth-child(even) { display: none }
}
