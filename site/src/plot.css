.plot { padding: 1.5rem 1.5rem 1.9rem 2.9rem }
svg { display: block; width: 100%; height: 13rem; overflow: visible }
text { fill: var(--muted-foreground); font-size: .78rem; text-anchor: middle }
.amount { text-anchor: end; dominant-baseline: middle }
.level { stroke: var(--border) }
.level.zero { stroke: var(--input) }
.stoppage { stroke: var(--destructive); stroke-width: 1.5; stroke-dasharray: 3 3 }
.stopped { fill: var(--destructive) }
