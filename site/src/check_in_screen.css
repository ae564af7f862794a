form { gap: 1.5rem; padding-block-start: .75rem }
.stack { --gap: .8rem }
legend { margin-block-end: .5rem; font: 600 1.2rem var(--font-heading) }

/* Each choice is large enough for a cold thumb. */
.choices { display: flex; flex-flow: row wrap; gap: .5rem }
.choices label { flex: 1 1 auto; margin: 0; padding: .8rem .9rem; border: 1px solid var(--border); border-radius: var(--radius); white-space: nowrap; cursor: pointer }
.choices label:has(:checked) { border-color: var(--ring); background: var(--selected) }

.follow-up { display: grid; grid-template-columns: repeat(auto-fit, minmax(9rem, 1fr)); gap: .75rem; margin-inline-start: .5rem; padding-inline-start: 1rem; border-inline-start: 2px solid var(--border) }
