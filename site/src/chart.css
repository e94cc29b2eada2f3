.chart { width: 100%; height: auto; max-height: 19rem }

text { fill: var(--muted-foreground); font-size: 12px; text-anchor: middle }
.axis { font-size: 11px; text-anchor: end }
.rule { stroke: var(--border) }

.count { fill: var(--sea); fill-opacity: 0.5 }
.count-label { fill: var(--sea); font-weight: 700 }
.bluff { fill: var(--sauce); fill-opacity: 0.16; stroke: var(--sauce); stroke-dasharray: 3 2 }
.shout-line { stroke: var(--sauce); stroke-width: 2.5; stroke-linecap: round }
.shout { fill: var(--sauce); stroke: var(--sauce); stroke-width: 2 }
.won { fill: var(--gold) }
.forfeited { stroke: var(--foreground); stroke-width: 2.5; stroke-linecap: round }
.passed { fill: var(--gold); stroke: var(--sea); stroke-width: 2 }

/* The outline keeps a figure readable where it lies on a bar. */
.shout-label { fill: var(--sauce); stroke: var(--card); stroke-width: 3; font-weight: 700; paint-order: stroke }

.verdict { color: var(--sea); fill: currentColor; font-size: 16px; font-weight: 700 }
.caught { color: var(--sauce) }

.legend { display: flex; flex-wrap: wrap; gap: 0.25rem 1.25rem; max-width: none; font-size: 0.9rem }
.legend span { display: flex; align-items: center; gap: 0.4rem }
.legend svg { width: 1rem; height: 1rem }
