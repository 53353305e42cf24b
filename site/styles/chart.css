/* The chart's parts are all placed by percentages, so it fits any size without being measured. */
.chart {
  display: grid;
  flex: 1;
  grid-template:
    ".       strip" auto
    "values  plot" minmax(22rem, 1fr)
    ".       ages" 1.6rem
    "allowed misses" auto
    "caption caption" auto
    / 2.75rem minmax(0, 1fr);
  margin: 0;
  font-size: 0.8rem;
  font-variant-numeric: tabular-nums;
}

.plot { grid-area: plot; position: relative; user-select: none }
.plot svg { position: absolute; inset: 0; width: 100%; height: 100%; overflow: visible }
.chart svg * { vector-effect: non-scaling-stroke }

.gridline { stroke: var(--border); stroke-width: 1 }
.band { fill: var(--band-fill) }
.staircase { fill: none; stroke: var(--band); stroke-width: 1.5 }
.curve { fill: none; stroke: var(--curve); stroke-width: 2.5; stroke-linejoin: round }

.reference,
.key-reference {
  width: 6px;
  height: 6px;
  background: var(--foreground);
  rotate: 45deg;
}

.reference { position: absolute; z-index: 2; translate: -50% -50%; pointer-events: none }

.value-labels { grid-area: values }
.age-labels { grid-area: ages }
.value-labels, .age-labels { position: relative; color: var(--muted-foreground) }
.value-labels span { position: absolute; right: 0.75rem; translate: 0 -50% }
.age-labels span { position: absolute; top: 0.35rem; translate: -50% 0; white-space: nowrap }

.age-labels span::before {
  content: "";
  position: absolute;
  top: -0.35rem;
  left: 50%;
  height: 0.3rem;
  border-left: 1px solid var(--muted-foreground);
}

.chart figcaption {
  grid-area: caption;
  display: flex;
  flex-wrap: wrap;
  align-items: center;
  justify-content: space-between;
  gap: 0.5rem 1rem;
  margin-top: 0.75rem;
}

.chart figcaption label { font-size: inherit }
.legend { display: flex; flex-wrap: wrap; gap: 0.25rem 1rem; margin: 0; padding: 0; list-style: none }
.legend li { display: flex; align-items: center; gap: 0.4rem; margin: 0 }
.key-curve { width: 1.1rem; border-top: 2.5px solid var(--curve) }
.key-band { width: 1.1rem; height: 0.7rem; background: var(--band-fill); border-block: 1.5px solid var(--band) }
