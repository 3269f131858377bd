.chart {
  --sea: light-dark(#d5e6e6, #10272e);
  --shallows: light-dark(#e6f1ee, #173942);
  --land: light-dark(#dbe7c6, #2c4434);
  display: flex;
  flex: 1 0 230px;
  flex-direction: column;
  margin: 0;
  border-top: 1px solid var(--border);
  background: var(--sea);
}

svg { flex: 1 1 0; width: 100%; min-height: 0 }
svg g { pointer-events: none }
text { text-anchor: middle }
figcaption { margin: 0; padding: 0 12px 6px; font-size: 11px; text-align: center }

.shallows { fill: none; stroke: var(--shallows); stroke-width: 16; stroke-linejoin: round }

.land {
  outline: none;
  fill: color-mix(in oklab, light-dark(var(--amber), #8a6114) var(--doubt), var(--land));
  stroke: light-dark(#87947c, #657d6c);
  stroke-width: 0.7;
  stroke-linejoin: round;
  cursor: pointer;
  transition: fill 400ms;
}

.land:is(:hover, :focus-visible, [aria-pressed="true"]) { stroke: var(--primary-text); stroke-width: 2.5 }

path { fill: none }
.thread { fill: var(--warning) }
.thread path { stroke: var(--warning); stroke-width: 0.5; opacity: 0.4 }
.current path { stroke: var(--primary-text); stroke-width: 1.8 }

.label { fill: var(--foreground); stroke: var(--background); stroke-width: 2.5; stroke-opacity: 0.75; paint-order: stroke }
.label text { stroke-linejoin: round }
.name { font: 700 11px var(--font-heading) }
.count { font-size: 10.5px }

.pin circle { fill: var(--primary); stroke: var(--background) }
.pin text { fill: var(--primary-foreground); font-size: 9px; font-weight: 700 }
