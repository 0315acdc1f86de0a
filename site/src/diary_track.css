.track {
  --hatching: repeating-linear-gradient(135deg, var(--muted) 0 5px, var(--background) 5px 10px);
  position: relative;
  background: var(--hatching);
}

.placed { position: absolute; inset-inline: 0; font-size: 0.78rem; transition: opacity 120ms }
.shift { background: var(--card); box-shadow: 0 0 0 1px var(--border) }
.break { display: grid; place-items: center; overflow: hidden; background: var(--hatching); color: var(--muted-foreground) }
.now { position: absolute; inset-inline: 0; border-top: 2px solid var(--primary); pointer-events: none }

.gap, .block {
  position: absolute;
  inset: 1px 5px;
  display: flex;
  width: auto;
  min-height: 0;
  padding: 0 0.45rem;
  overflow: hidden;
  border-radius: 0.35rem;
  font-size: inherit;
  line-height: 1.25rem;
  white-space: nowrap;
}

.gap { flex-direction: column; align-items: center; justify-content: center; gap: 0; color: var(--muted-foreground) }
.gap:enabled:hover { background: var(--free); color: var(--free-text) }
.gap.largest { border: 1px dashed var(--free-edge); background: var(--free); color: var(--free-text) }
.gap.largest b { font-weight: 400 }
.gap.largest span { font-size: 1rem; font-weight: 650 }

.block { --edge: var(--booked-edge); align-items: start; gap: 0.3rem; border-left: 3px solid var(--edge); background: var(--booked); text-align: start }
.block.flexible { --edge: var(--flexible-edge); background: var(--flexible) }
.block:hover, .preview .block { box-shadow: 0 0 0 1px var(--edge) }
.who { flex: 1; min-width: 0; overflow: hidden; text-overflow: ellipsis }
.who > * { display: block; overflow: hidden; text-overflow: ellipsis }
.who b { font-weight: 600 }
.tag { display: flex; flex: none; align-items: center; gap: 0.15rem; color: var(--flexible-text); font-weight: 600 }
.tag :global(svg) { width: 1em; height: 1em }
.tag.moved { color: var(--free-text) }

/* A previewed move is drawn over the day, and what it would replace fades. */
.faded { opacity: 0.3 }
.preview { pointer-events: none }
.preview .gap.largest { border: 2px solid var(--free-edge) }

/* A short appointment or gap has room for only one line. */
.short .block { align-items: center }
.short .who > * { display: inline; margin-inline-end: 0.4rem }
.short .gap.largest { flex-direction: row; gap: 0.3rem }
.short .gap.largest span { font-size: inherit }
.tiny .block, .tiny .gap { font-size: 0.68rem; line-height: 1.1 }
