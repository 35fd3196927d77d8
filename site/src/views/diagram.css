.diagram { display: block; font-family: var(--font-sans); user-select: none; }
text { fill: var(--foreground); }

.open { --flag: var(--open); }
.disputed { --flag: var(--disputed); }
.assumed { --flag: var(--assumed); }

.table-card { transition: transform 0.35s ease; animation: appear 0.5s; }
.body { fill: var(--card); filter: drop-shadow(0 1px 2px #0002); }
.edge { fill: none; stroke: color-mix(in srgb, var(--ink) 55%, transparent); pointer-events: none; }
.heading path { fill: var(--wash); }
.heading text { font: 700 14px var(--font-code); fill: var(--ink); }

.column { animation: appear 0.6s; }
.column rect { fill: transparent; }
.column .name { font: 12.5px var(--font-code); }
.column .keys { font-size: 8.5px; font-weight: 700; fill: var(--muted-foreground); }
.column .detail { font-size: 11px; text-anchor: end; fill: var(--muted-foreground); }

.disc { fill: var(--flag); }
.flag { font-size: 11px; font-weight: 700; text-anchor: middle; fill: var(--card); }
g.assumed path { fill: var(--card); stroke: var(--assumed); }
g.assumed text { font-size: 10px; font-weight: 700; text-anchor: middle; fill: var(--assumed); }

.connector { fill: none; stroke: var(--line); stroke-width: 1.4; stroke-linejoin: round; animation: appear 0.6s; }
.undecided .wire { stroke-dasharray: 5 4; stroke: var(--open); }
.optional { fill: var(--background); }

/* The outline clears the line from behind a label. */
.connector text { font-size: 12px; stroke: var(--background); stroke-width: 4; paint-order: stroke; }
.end text { font-weight: 700; fill: var(--flag, var(--line)); }
.end.disputed text { font-size: 16px; }
.end.left text { text-anchor: end; }
.connector .verb { font-style: italic; text-anchor: middle; fill: var(--muted-foreground); }

@keyframes appear { from { opacity: 0; } }

@media (prefers-reduced-motion: reduce) {
  .table-card, .column, .connector { transition: none; animation: none; }
}

.heading, .recurring, .column, .connector { cursor: pointer; }
.reach { stroke: transparent; stroke-width: 16; }
.table-card.lit .edge { stroke: var(--ink); stroke-width: 2.5; }
.column.lit rect { fill: var(--wash); }
.connector.lit { stroke: var(--ink); stroke-width: 2.4; }
