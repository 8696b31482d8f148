.pot { --enamel: var(--table-color, #6b5f59); display: block; flex: none; width: var(--pot-size, 3.25rem) }
.pot svg { display: block; width: 100%; height: auto; fill: var(--enamel) }
.steam, .handles { fill: none; stroke-linecap: round }
.steam { stroke: var(--muted-foreground); stroke-width: 2; opacity: .45 }
.handles { stroke: var(--enamel); stroke-width: 3 }
.rim { fill: color-mix(in srgb, var(--enamel), black 22%) }
.scratched { --enamel: #6f6a67 }
.scratched .steam { display: none }
text { fill: white; font: 700 24px var(--font-sans); text-anchor: middle }

.warnings { display: inline-flex; flex-wrap: wrap; gap: 0 .75rem; font-size: .875rem; color: var(--muted-foreground) }
.heat { display: inline-flex; align-items: center; white-space: nowrap }
.heat :global(svg) { width: .9rem; height: .9rem; color: #dd5f16; fill: #f7b04a }
.heat :global(svg:last-of-type) { margin-inline-end: .25rem }
.allergens { color: var(--foreground); font-weight: 500 }
