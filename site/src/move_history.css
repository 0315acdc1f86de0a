.history { width: 100%; margin: 0; padding: 0; list-style: none; font-variant-numeric: tabular-nums }
li { display: grid; grid-template-columns: minmax(0, 1fr) auto; align-items: baseline; column-gap: 1rem; max-width: none; margin: 0; padding: 0.4rem 0; border-top: 1px solid color-mix(in srgb, currentColor 18%, transparent) }
li:last-child { padding-bottom: 0 }
b { font-weight: 600 }
small { grid-column: 1 / -1; color: inherit; overflow-wrap: anywhere }
