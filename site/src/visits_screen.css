.visits { --gap: 1.25rem; width: 100%; max-width: 42rem; margin-inline: auto }
.visit { display: block; padding: 0; overflow: hidden; font-variant-numeric: tabular-nums }
.summary { display: flex; justify-content: space-between; gap: 1rem; padding: 1.25rem; overflow-wrap: anywhere }
.summary h2 { margin: 0.15rem 0; font-size: 2rem }
.price { display: grid; flex: none; align-content: center; justify-items: end }
.price b { font-size: 1.4rem }

.offer > p { margin: 0 }
.earned { padding: 0.7rem 1.25rem; background: var(--free); color: var(--free-text) }
.moved { display: flex; max-width: none; align-items: center; gap: 0.5rem; margin: 0 0 0.5rem }

.offer { display: flex; flex-wrap: wrap; align-items: center; justify-content: space-between; gap: 0.75rem; padding: 1rem 1.25rem; border-top: 1px solid var(--border) }
.offer > :first-child { flex: 1 1 16rem }
.offer.open { background: var(--flexible) }
.offer.open b, .offer.open small { color: var(--flexible-text) }
.offered { display: flex; flex-wrap: wrap; gap: 0.3rem; margin: 0.5rem 0; padding: 0; list-style: none }
.offered li { margin: 0; padding: 0.1rem 0.55rem; border-radius: 1rem; background: var(--card); font-size: 0.85rem }
