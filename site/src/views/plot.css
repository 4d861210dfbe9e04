.chart { display: flex; flex-direction: column; padding-bottom: 0.5rem }

.key { margin: 0 0 0.5rem; color: var(--muted-foreground); font-size: 0.75rem }

/* labels.stet counts on the plot being at least 11rem high. */
.axes {
  flex: 1;
  display: grid;
  grid-template: "up plot" minmax(11rem, 1fr) ". across" auto / auto 1fr;
  gap: 1.125rem 1.75rem;
  min-height: 0;
}

.plot { grid-area: plot; width: 100%; height: 100%; overflow: visible; contain: size }
.axis { color: var(--muted-foreground); font-size: 0.75rem; text-align: center; white-space: nowrap }
.across { grid-area: across }
.up { grid-area: up; writing-mode: vertical-rl; rotate: 180deg; margin-left: -0.375rem }

.paper { fill: var(--paper); opacity: 0.55 }
.grid { stroke: var(--foreground); opacity: 0.08 }
.tick { fill: var(--muted-foreground); font-size: 11px; font-weight: 400 }
.left { text-anchor: end }

/* The tables in labels.stet keep room for these outlines and this type, so change them together. */
.marker, .label { overflow: visible }
text { font-size: 11px; font-weight: 700; text-anchor: middle }
polyline { fill: none; stroke: currentColor; vector-effect: non-scaling-stroke }

.curve { color: var(--peg-color); fill: currentColor; stroke-width: 2.5 }
.curve text { fill: white }
.crossing { fill: none; stroke: var(--original); stroke-width: 2.5 }
.crossing-name { fill: var(--original); stroke: var(--panel); stroke-width: 4; paint-order: stroke; font-size: 12px }

.trail { color: var(--twin); fill: currentColor; opacity: 0.75; transition: opacity 0.15s }
.trail.spare { opacity: 0.25 }
.trail.plugged { opacity: 0.9 }
.trail.pointed { opacity: 1; stroke-width: 2 }
.tag { fill: var(--panel); stroke: currentColor }
.trail text { fill: var(--foreground) }

.twin-dot { fill: var(--twin); stroke: var(--panel); stroke-width: 2; paint-order: stroke }
.twin-dot text { font-size: 12px; stroke-width: 4 }
.twin-dot.away circle { fill: var(--panel); stroke: var(--twin); stroke-dasharray: 3 2 }
