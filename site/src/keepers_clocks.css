.cards { display: grid; grid-template-columns: repeat(auto-fill, minmax(min(24rem, 100%), 1fr)); gap: 1.5rem }
article { display: flex; flex-direction: column; gap: 1.1rem }
article > * { margin-block: 0 }
header { --dial-size: 6rem; display: flex; flex-wrap: nowrap; gap: 1.25rem; align-items: center; justify-content: start }
h2 { font-size: 1.7rem }
dl, footer { display: grid; grid-template-columns: 1fr 1fr; gap: .75rem }
article > dl { margin-block-start: auto }
dl > div { display: block }
dt { color: var(--muted-foreground); font-size: .9rem }
dd { font-size: 1.2rem; font-weight: 600 }
dd.period { color: var(--muted-foreground); font-size: .85rem; font-weight: normal }
footer a { min-height: 3rem }
