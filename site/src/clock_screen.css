.nameplate { --dial-size: clamp(4.5rem, 14vw, 7rem); display: flex; flex: 1 1 18rem; gap: 1.25rem; align-items: center }
.nameplate h1 { font-size: clamp(1.75rem, 5vw, 2.5rem) }
.verdict { max-width: none; padding: 1rem 1.25rem; border-radius: var(--radius); background: var(--muted); line-height: 1.7 }
.verdict :global(.badge) { margin-inline-end: .25rem }
.stats { padding-block-end: .5rem }
.stats dt + dd { font-size: clamp(1.35rem, 3vw, 2rem) }
.stats dd + dd { text-wrap: balance }
