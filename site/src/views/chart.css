.chart {
  display: grid;
  grid-template-columns: 3.1rem minmax(0, 1fr);
  gap: 0.2rem 0.4rem;
  color: var(--muted-foreground);
  font-size: 0.78rem;
  font-variant-numeric: tabular-nums;
}

.water-axis, .outdoor-axis, .limit-strip { position: relative }
.water-axis span { position: absolute; right: 0; translate: 0 -50% }
.outdoor-axis { height: 1.2rem }
.outdoor-axis span { position: absolute; translate: -50% 0 }

svg { display: block; width: 100%; height: 100% }
line, polyline { fill: none; vector-effect: non-scaling-stroke; stroke-linejoin: round }

line.grid { stroke: var(--border) }
line.limit { stroke: var(--tint); stroke-width: 3 }
rect.needed { fill: var(--tint); opacity: 0.3 }
rect.spare { fill: var(--hot); opacity: 0.1 }
rect.short { fill: var(--bad); opacity: 0.7 }
g.cold { --tint: var(--bad) }
.unworkable rect.short { opacity: 0.35 }
.unworkable line.limit { display: none }

polyline.supply { stroke: var(--hot); stroke-width: 3.5 }
polyline.today { stroke: var(--muted-foreground); stroke-width: 1.5; stroke-dasharray: 2 5 }
polyline.preview { stroke: var(--foreground); stroke-width: 2 }
polyline.return { stroke: var(--cool); stroke-width: 2 }

.legend {
  position: absolute;
  top: 1.3rem;
  right: 0.2rem;
  display: grid;
  grid-template-columns: auto auto;
  gap: 0.1rem 1rem;
  margin: 0;
  padding: 0;
  list-style: none;
  pointer-events: none;
}

.legend li { display: flex; align-items: center; gap: 0.4rem; margin: 0 }
.legend li::before { content: ""; width: 1.1rem; border-top: 3px solid var(--hot) }
.legend .today::before { border-top: 2px dotted }
.legend .preview::before { border-top: 2px solid var(--foreground) }
.legend .return::before { border-top: 2px solid var(--cool) }

.legend .needed::before {
  height: 0.7rem;
  border-color: var(--tint);
  background: color-mix(in srgb, var(--tint) 30%, transparent);
}

.strip-name { align-self: center; font-size: 0.7rem; line-height: 1; text-align: right }
.limit-strip { height: 1.5rem; margin: 0; padding: 0; list-style: none }

.limit-strip li {
  position: absolute;
  overflow: hidden;
  margin: 0;
  border-inline: 1px solid var(--panel);
  border-radius: 6px;
  background: color-mix(in srgb, var(--tint) 78%, black);
  color: white;
  font-weight: 600;
  line-height: 1.5rem;
  text-align: center;
  text-overflow: ellipsis;
  white-space: nowrap;
}

.hours-strip { display: flex; align-items: end; gap: 2px; height: 1.5rem }
.hours-strip span { flex: 1; min-height: 1px; border-radius: 2px 2px 0 0; background: var(--tint); opacity: 0.45 }

@media (width < 40rem) {
  .chart { grid-template-columns: 2.7rem minmax(0, 1fr) }
  .axis-name { visibility: hidden }
  .legend { grid-template-columns: auto; font-size: 0.7rem }
}
