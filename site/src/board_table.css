a { font-weight: 600 }
small { display: block; color: var(--muted-foreground); font-weight: normal }
