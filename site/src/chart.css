.chart {
  display: grid;
  grid-template: 6rem 1.4rem / 2.2rem 1fr;
  padding: 0.9rem 0.3rem 0 0;
  color: var(--muted-foreground);
  font-size: 0.72rem;
}

.chart.large { grid-template-rows: clamp(11rem, 30vw, 18rem) 1.6rem; font-size: 0.8rem }

.levels, .plot, .days { position: relative }
.levels span { position: absolute; right: 0.45rem; translate: 0 50% }
.days { grid-column: 2 }
.days span { position: absolute; top: 0.35rem; translate: -50%; white-space: nowrap }
.days span:last-child { translate: -85% }

.plot {
  border-block: 1px solid var(--border);
  background: linear-gradient(var(--border), var(--border)) center / 100% 1px no-repeat;
}

svg { position: absolute; width: 100%; height: 100% }
polygon { fill: currentColor; opacity: 0.16 }

polyline {
  fill: none;
  stroke: currentColor;
  stroke-width: 1.75;
  stroke-linejoin: round;
  vector-effect: non-scaling-stroke;
}

.measured, .haul { color: var(--primary-text) }
.estimated, .today { color: var(--litter) }
.uncounted { color: var(--muted-foreground) }
.estimated polyline { stroke-dasharray: 5 3 }

.dot { width: 0.65rem; height: 0.65rem; border: 2px solid; border-radius: 50%; background: currentColor }
.dot.partial { background: var(--card) }
.plot .dot { position: absolute; translate: -50% 50% }

/* This makes a dot easier to point at. */
.plot .dot::after { content: ""; position: absolute; inset: -0.6rem }

.chart:not(.large) .haul { display: none }
.stem { position: absolute; bottom: 0; border-left: 2px dotted; translate: -50%; opacity: 0.55 }
.off-scale { position: absolute; bottom: 100%; translate: -50%; white-space: nowrap }
.large .off-scale { margin-bottom: 0.3rem }

.waiting {
  position: absolute;
  inset: 50% auto auto 50%;
  width: max-content;
  max-width: 70%;
  padding: 0.2rem 0.6rem;
  translate: -50% -50%;
  background: var(--card);
  font-size: 0.82rem;
  text-align: center;
}

.legend { --gap: 0.3rem 1.2rem; margin: 0; padding: 0; color: var(--muted-foreground); font-size: 0.8rem }
.legend li { display: flex; align-items: center; gap: 0.4rem }
.dashes { width: 1.2rem; border-top: 2px dashed }
