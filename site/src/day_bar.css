.day-bar { position: relative; height: 1.1rem; overflow: hidden; border-radius: 0.3rem; background: var(--muted) }
.day-bar > div { position: absolute; inset-block: 0; box-shadow: inset -1px 0 var(--card) }
.on-break { background: color-mix(in srgb, var(--muted-foreground) 30%, transparent) }
.booked { background: color-mix(in srgb, var(--booked-edge) 55%, var(--booked)) }
.moving { background: var(--flexible-edge) }
.free { background: var(--free-edge) }
.caller { background: var(--primary) }
