.move { display: grid; gap: 0.7rem; padding: 1rem; font-variant-numeric: tabular-nums }
.move > * { margin: 0 }
header { display: flex; align-items: start; justify-content: space-between; gap: 0.75rem }
header > div { min-width: 0; overflow-wrap: anywhere }
h3 { margin: 0; font-size: 1.1rem }
header p { font-size: 0.85rem }
.gain { flex: none; padding: 0.2rem 0.65rem; border-radius: 2rem; background: var(--free); color: var(--free-text) }

.times { display: flex; min-height: 2rem; align-items: center; gap: 0.5rem }
.times b { font-size: 1.05rem }
.times select { width: auto; font-weight: 600 }

.comparison { display: grid; grid-template-columns: auto 1fr 4.6rem; align-items: center; gap: 0.35rem 0.6rem; margin: 0; font-size: 0.8rem }
.comparison dt { color: var(--muted-foreground); font-weight: 400 }
.comparison dd { margin: 0 }
.length { text-align: end; white-space: nowrap }
.better { color: var(--free-text); font-weight: 650 }

.room { display: flex; align-items: center; gap: 0.4rem; color: var(--free-text); font-size: 0.85rem }
footer { display: flex; justify-content: space-between; flex-wrap: wrap; align-items: center; gap: 0.4rem 0.75rem }
details { padding: 0; border: 0 }
summary { padding: 0; color: var(--muted-foreground); font-size: 0.8rem; font-weight: 400 }

.ruled-out { display: grid; gap: 0.2rem; margin: 0.35rem 0 0; padding: 0; color: var(--muted-foreground); font-size: 0.8rem; list-style: none }
.ruled-out b { color: var(--foreground); font-weight: 500 }
