.drawing { display: block; width: 100%; padding-bottom: 1rem; font-size: 15px; background: var(--card) }
text { fill: var(--foreground); text-anchor: middle; dominant-baseline: central }

.roof { fill: var(--roof); stroke: var(--pencil); stroke-width: 1.5 }
.maybe { fill: url(#hatch); stroke: var(--pencil); stroke-width: 0.75 }
.patterns { position: absolute; width: 0; height: 0 }
.hatch { stroke: var(--pencil); stroke-opacity: 0.55 }
.origin { fill: var(--card); stroke: var(--foreground); stroke-width: 3 }
.caption { fill: var(--muted-foreground); font-size: 0.75em; letter-spacing: 0.2em }

.panel { rx: 2px }
.panel.certain { fill: var(--certain); stroke: var(--roof); stroke-width: 1.5 }
.panel.doubtful { fill: var(--doubtful); fill-opacity: 0.8; stroke: var(--doubtful-edge); stroke-width: 1.5; stroke-dasharray: 6 4 }
.panel.at-stake { fill: var(--at-stake); stroke: var(--tape); stroke-width: 2 }
.query { fill: var(--doubtful-text); font-weight: 600 }

.clearance { fill: var(--brick); fill-opacity: 0.08; stroke: var(--brick); stroke-dasharray: 2 3 }
.chimney { fill: var(--brick) }
.vent { fill: var(--foreground); fill-opacity: 0.7; rx: 3px }
.name { font-size: 0.85em; font-weight: 600; paint-order: stroke; stroke: var(--roof); stroke-width: 0.25em; stroke-linejoin: round }

.dimension { stroke: var(--pencil); stroke-width: 1.25 }
.dimension text { stroke: none }
.asked { stroke: var(--tape); stroke-width: 3; stroke-linecap: round }
.asked text { fill: var(--tape); font-weight: 700 }
.halo { stroke: var(--card); stroke-width: 7; stroke-linecap: round }

.counts, .legend { display: flex; flex-wrap: wrap; gap: 0.25rem 1.25rem; margin: 0 }
.counts strong { font-size: 1.75rem; line-height: 1; font-variant-numeric: tabular-nums }
.legend { font-size: 0.8rem; color: var(--muted-foreground) }
.counts span::before, .legend span::before {
  content: "";
  display: inline-block;
  width: 0.85rem;
  height: 0.85rem;
  margin-inline-end: 0.45rem;
  vertical-align: -2px;
  print-color-adjust: exact;
}
.counts span::before { height: 1.3rem; border-radius: 2px; vertical-align: 0 }
.counts .certain::before { background: var(--certain) }
.counts .doubtful::before { border: 1.5px dashed var(--doubtful-edge); background: var(--doubtful) }
.key-origin::before { border: 3px solid var(--foreground); border-radius: 50% }
.key-maybe::before { border: 1px solid var(--pencil); background: repeating-linear-gradient(-45deg, var(--pencil) 0 1px, transparent 1px 4px) }
.key-stake::before { border: 1.5px dashed var(--tape); background: var(--at-stake) }
.key-clearance::before { border: 1.5px dotted var(--brick) }

/* The drawing shrinks to fit a phone, so its words have to grow. */
@media screen and (max-width: 40rem) {
  .drawing { padding-bottom: 2.75rem; font-size: 27px }
}
