.welcome { display: grid; align-content: center; align-items: center; gap: 2rem 4rem; max-width: 64rem; min-height: 100dvh; margin-inline: auto; padding: 2rem 1.25rem }
@media (width >= 52rem) { .welcome { grid-template-columns: 1fr 23rem } }

.pitch { display: grid; gap: 1.25rem }
.name { display: flex; align-items: center; gap: 0.5rem; color: var(--primary-text); font-weight: 600 }
h1 { margin: 0; font-size: clamp(2rem, 4.5vw, 3.1rem); line-height: 1.08 }
h1 em { display: block; color: var(--primary-text) }
ol { display: grid; gap: 0.4rem; margin: 0; padding-inline-start: 1.25rem; color: var(--muted-foreground); font-size: 1.05rem }

.illustration { display: grid; justify-items: center; gap: 0.4rem; margin-top: 0.5rem; color: var(--muted-foreground) }
.illustration > div { display: grid; grid-template-columns: 2fr 3fr 4fr 3fr 2fr; gap: 3px; width: 100% }
.illustration > div:last-child { grid-template-columns: 2fr 4fr 3fr 3fr 2fr }
span { display: grid; place-items: center; height: 2.75rem; border-radius: 0.4rem; font-size: 0.85rem; font-weight: 600; white-space: nowrap }
.booked { border: 1px solid var(--booked-edge); background: var(--booked) }
.you { border: 1px solid var(--flexible-edge); background: var(--flexible); color: var(--flexible-text) }
.gap { border: 1px dashed var(--input) }
.joined { grid-column: span 2; border-color: var(--free-edge); background: var(--free); color: var(--free-text) }
