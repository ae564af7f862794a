.charts { display: grid; grid-template-columns: repeat(auto-fit, minmax(min(22rem, 100%), 1fr)); gap: 2rem }
figure { margin: 0; break-inside: avoid }
h3 { font: 600 .95rem var(--font-sans) }

/* A mark and its entry in the key share a class, and so a colour. */
.gain { --mark: var(--gain) }
.loss { --mark: var(--loss) }
.true-rate, .shown, .reset { --mark: var(--foreground) }
.mean { --mark: var(--muted-foreground) }
.unreset { --mark: var(--disguised) }
.allowed { --mark: color-mix(in srgb, var(--success-mark) 18%, transparent) }

rect { fill: var(--mark) }
rect.bar { fill-opacity: .55; stroke: var(--mark) }
rect.bar:hover { fill-opacity: 1 }
line { stroke: var(--mark); stroke-width: 2; stroke-linecap: round; pointer-events: none }
line.true-rate { stroke-width: 3 }
line.mean { stroke-width: 1.5; stroke-dasharray: 4 4 }
line.reset { stroke-width: 1; stroke-dasharray: 1 3 }

figcaption { display: flex; flex-wrap: wrap; gap: .25rem 1rem; justify-content: center; color: var(--muted-foreground); font-size: .85rem }
figcaption span { display: flex; gap: .4rem; align-items: center }
figcaption small { flex-basis: 100%; text-align: center; font-size: inherit }
figcaption span::before { content: ""; width: .9rem; height: 2px; background: var(--mark) }
figcaption .block::before { height: .7rem }
figcaption .true-rate::before { height: 3px }
figcaption .mean::before { height: 0; border-block-start: 2px dashed var(--mark); background: none }
