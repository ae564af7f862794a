header { display: flex; flex-wrap: wrap; gap: .75rem; align-items: center; justify-content: space-between }
small { display: block; color: var(--muted-foreground); font-weight: normal }
small.strike { color: var(--destructive) }
del { color: var(--muted-foreground); text-decoration-color: var(--destructive) }
