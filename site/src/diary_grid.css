.diaries {
  --head: 3.75rem;
  display: flex;
  min-width: 0;
  padding-bottom: 1rem;
  overflow-x: auto;
  border: 1px solid var(--border);
  border-radius: var(--radius);
  background: var(--card);
  font-variant-numeric: tabular-nums;
}

/* The tracks are equally tall and stand on the bottom, so they line up under any column's notice. */
.axis, .diary { display: flex; flex-direction: column; justify-content: end }

.axis { position: sticky; left: 0; z-index: 3; flex: none; width: 3.1rem; padding-top: var(--head); background: var(--card) }
.axis .track { position: relative }
.axis span { position: absolute; right: 0.45rem; translate: 0 -50%; color: var(--muted-foreground); font-size: 0.72rem }

.diary { flex: 1 0 12.5rem; min-width: 0; border-left: 1px solid var(--border) }
header { display: flex; align-items: center; gap: 0.5rem; height: var(--head); margin-bottom: auto; padding-inline: 0.6rem }
header > div { flex: 1; min-width: 0 }
h2 { margin: 0; overflow: hidden; font-size: 1.05rem; line-height: 1.2; text-overflow: ellipsis; white-space: nowrap }
.hours { display: block; min-height: 0; padding: 0; font-weight: 400; color: var(--muted-foreground); font-size: 0.78rem }

.other-hours { margin: 0 5px 0.6rem; font-size: 0.8rem }
.other-hours p { margin: 0 }
.other-hours button { min-height: 0; padding: 0; color: inherit; font-size: inherit; font-weight: 600; text-decoration: underline }
