.diaries {
  --head: 3.75rem;
  --hatching: repeating-linear-gradient(135deg, var(--muted) 0 5px, var(--background) 5px 10px);
  display: flex;
  min-width: 0;
  padding-bottom: 1rem;
  overflow-x: auto;
  border: 1px solid var(--border);
  border-radius: var(--radius);
  background: var(--card);
  font-variant-numeric: tabular-nums;
}

.axis { position: sticky; left: 0; z-index: 3; flex: none; width: 3.1rem; padding-top: var(--head); background: var(--card) }
.axis span { position: absolute; right: 0.45rem; translate: 0 -50%; color: var(--muted-foreground); font-size: 0.72rem }

.diary { flex: 1 0 12.5rem; min-width: 0; border-left: 1px solid var(--border) }
header { display: flex; align-items: center; gap: 0.5rem; height: var(--head); padding-inline: 0.6rem }
header > div { flex: 1; min-width: 0 }
h2 { margin: 0; overflow: hidden; font-size: 1.05rem; line-height: 1.2; text-overflow: ellipsis; white-space: nowrap }
.hours { display: block; min-height: 0; padding: 0; font-weight: 400; color: var(--muted-foreground); font-size: 0.78rem }

.track { position: relative }
.diary .track { border-block: 1px solid var(--border); background: var(--hatching) }
.placed { position: absolute; inset-inline: 0; font-size: 0.78rem }
.shift { background: var(--card) }
.break { display: grid; place-items: center; background: var(--hatching); color: var(--muted-foreground) }
.now { position: absolute; inset-inline: 0; z-index: 2; border-top: 2px solid var(--primary); pointer-events: none }

.gap, .block {
  position: absolute;
  inset: 1px 5px;
  display: flex;
  width: auto;
  min-height: 0;
  padding: 0 0.45rem;
  overflow: hidden;
  border-radius: 0.35rem;
  font-size: inherit;
  line-height: 1.25rem;
  white-space: nowrap;
}

.gap { flex-direction: column; align-items: center; justify-content: center; gap: 0; color: var(--muted-foreground) }
.gap:enabled:hover { background: var(--free); color: var(--free-text) }
.gap.largest { border: 1px dashed var(--free-edge); background: var(--free); color: var(--free-text) }
.gap.largest b { font-weight: 400 }
.gap.largest span { font-size: 1rem; font-weight: 650 }

.block { flex-direction: column; align-items: stretch; justify-content: start; gap: 0; border-left: 3px solid var(--booked-edge); background: var(--booked); text-align: start }
.block:hover { box-shadow: 0 0 0 1px var(--booked-edge) }
.block > * { flex: none; overflow: hidden; text-overflow: ellipsis }
.block b { font-weight: 600 }

/* A short appointment or gap has room for only one line. */
.short .block { flex-direction: row; align-items: center; gap: 0.4rem }
.short .block > span { flex: 1; min-width: 0 }
.short .gap.largest { flex-direction: row; gap: 0.3rem }
.short .gap.largest span { font-size: inherit }
.tiny .block, .tiny .gap { font-size: 0.68rem; line-height: 1 }
