.chart {
  display: grid;
  grid-template: auto 6rem 1.4rem / 2.2rem 1fr;
  padding: 0.9rem 0.3rem 0 0;
  color: var(--muted-foreground);
  font-size: 0.72rem;
}

.chart.large { grid-template-rows: auto clamp(11rem, 30vw, 18rem) 1.6rem; font-size: 0.8rem }

.levels, .plot, .days { position: relative }
.levels { grid-area: 2 / 1 }
.plot { grid-area: 2 / 2 }
.levels span { position: absolute; right: 0.45rem; translate: 0 50%; white-space: nowrap }
.days { grid-area: 3 / 2 }
.days span { position: absolute; top: 0.35rem; translate: -50%; white-space: nowrap }
.days span:last-child { translate: -85% }

.plot {
  border-block: 1px solid var(--border);
  background: linear-gradient(var(--border), var(--border)) center / 100% 1px no-repeat;
}

svg { position: absolute; width: 100%; height: 100% }
polygon { fill: currentColor; opacity: 0.16 }

polyline {
  fill: none;
  stroke: currentColor;
  stroke-width: 1.75;
  stroke-linejoin: round;
  vector-effect: non-scaling-stroke;
}

.measured, .haul { color: var(--primary-text) }
.estimated, .today { color: var(--litter) }
.uncounted { color: var(--muted-foreground) }
.estimated polyline { stroke-dasharray: 5 3 }

.dot { width: 0.65rem; height: 0.65rem; border: 2px solid; border-radius: 50%; background: currentColor }
.dot.partial { background: var(--card) }
.plot .dot { position: absolute; translate: -50% 50% }

/* This makes a dot easier to point at. */
.plot .dot::after { content: ""; position: absolute; inset: -0.6rem }

.chart:not(.large) .haul { display: none }
.stem { position: absolute; bottom: 0; border-left: 2px dotted; translate: -50%; opacity: 0.55 }
.off-scale { position: absolute; bottom: 100%; translate: -50%; white-space: nowrap }
.large .off-scale { margin-bottom: 0.3rem }

.change { border-left: 2px solid var(--street-change); opacity: 0.6 }
.plot .change { position: absolute; inset-block: 0; translate: -50% }
.legend .change { height: 0.9rem }

.flags {
  grid-area: 1 / 2;
  min-width: 0;
  padding-bottom: 1.2rem;
  margin-inline: -1px;
  padding-inline: 1px;
  overflow: clip;
}

.flags p {
  position: relative;
  max-width: none;
  margin: 0;
  padding: 0 0.35rem 0.2rem;
  color: var(--street-change);
  font-weight: 600;
  line-height: 1.25;
  text-align: left;
}

.flags p.flipped { text-align: right }
.flags span { position: relative; z-index: 1; background: var(--card) }

/* A pole is long enough for any number of flags, and is cut off where the plot's own mark begins. */
.flags p::before {
  content: "";
  position: absolute;
  top: 0;
  left: -1px;
  height: 200rem;
  border-left: 2px solid;
  opacity: 0.6;
}

.flags p.flipped::before { left: auto; right: -1px }

.waiting {
  position: absolute;
  inset: 50% auto auto 50%;
  width: max-content;
  max-width: 70%;
  padding: 0.2rem 0.6rem;
  translate: -50% -50%;
  background: var(--card);
  font-size: 0.82rem;
  text-align: center;
}

.legend { --gap: 0.3rem 1.2rem; margin: 0; padding: 0; color: var(--muted-foreground); font-size: 0.8rem }
.legend li { display: flex; align-items: center; gap: 0.4rem }
.dashes { width: 1.2rem; border-top: 2px dashed }
