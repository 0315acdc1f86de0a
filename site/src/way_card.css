.way { display: grid; gap: 0.7rem; padding: 1rem; font-variant-numeric: tabular-nums }
header { display: flex; flex-wrap: nowrap; align-items: start; justify-content: space-between; gap: 0.75rem; margin: 0 }
header > div { min-width: 0; overflow-wrap: anywhere }
h3 { margin: 0; font-size: 1.1rem }
header p { margin: 0; font-size: 0.85rem }
.start { flex: none; width: auto; font-weight: 600 }

.steps { display: grid; gap: 0.2rem; margin: 0; padding: 0; list-style: none; overflow-wrap: anywhere }
.steps li, .cost { margin: 0 }

.days { display: grid; grid-template-columns: auto 1fr; gap: 0.35rem 0.6rem; margin: 0; font-size: 0.8rem; line-height: 1.1rem }
.days dt { color: var(--muted-foreground); font-weight: 400 }
.days dd { margin: 0 }
.ends { display: flex; justify-content: space-between; margin-top: 0.2rem; color: var(--muted-foreground); font-size: 0.72rem }
.ends b { color: var(--primary-text) }
