@import "stet/look";

/* The build works out the page's colors from this one. */
@palette { color: #a23b62; gray: warm }

:root {
  --radius: 0.7rem;
  --font-heading: "Iowan Old Style", "Palatino Linotype", Palatino, Georgia, serif;

  /* Time has the same colors wherever it's drawn: booked, open to a move, and free. */
  --booked: light-dark(#f8e6eb, #45252f);
  --booked-edge: light-dark(#cf8aa1, #b06a82);
  --flexible: light-dark(#fdeecb, #4a3812);
  --flexible-edge: light-dark(#dc9a1c, #dca63d);
  --flexible-text: light-dark(#7a4d00, #f5cf83);
  --free: light-dark(#e3f4ea, #16352a);
  --free-edge: light-dark(#4ba37a, #4ba37a);
  --free-text: light-dark(#17603f, #93dcb8);
}

/* Signing in */
.sign-in { width: 100%; max-width: 24rem; margin-inline: auto }
.sign-in button { width: 100% }
.sign-in a { justify-self: center }
.signed-out { visibility: hidden }
.sign-in-again { width: 26rem; border: 0; background: none; box-shadow: none }
.sign-in-again[open] { display: grid; gap: 1rem }
.sign-in-again > .row { order: -1 }
.sign-in-again::backdrop { background: var(--background) }
fieldset[name=code] { display: contents }

/* Forms */
.form-card { max-width: 30rem }
.field-row { display: grid; grid-auto-flow: column; grid-auto-columns: 1fr; gap: 0.75rem }

/* Checkboxes that are drawn as a row of pills. The box itself lies unseen over its pill. */
.chips { display: flex; flex-flow: row wrap; gap: 0.375rem }
.chips label {
  position: relative;
  display: block;
  padding: 0.45rem 0.7rem;
  border: 1px solid var(--border);
  border-radius: 2rem;
  font-variant-numeric: tabular-nums;
}
.chips input { position: absolute; inset: 0; width: 100%; height: 100%; margin: 0; opacity: 0; cursor: pointer }
.chips label:hover { border-color: var(--primary) }
.chips label:has(:checked) { border-color: var(--primary); background: var(--primary); color: var(--primary-foreground) }
.chips label:has(:focus-visible) { outline: 2px solid var(--ring); outline-offset: 2px }

.note { margin: 0; padding: 0.6rem 0.8rem; border-radius: var(--radius) }
.note.free { background: var(--free); color: var(--free-text) }
.note.free > p { margin: 0 0 0.5rem }
.note.flexible { background: var(--flexible); color: var(--flexible-text) }

/* The board is wider than the other screens, so the bar on top always fills the window. */
.shell > header { padding-inline: clamp(1rem, 2.8vw, 2.5rem) }
main.flow:has(.board) { max-width: 100rem }
.board-header .fit-in { margin-inline-start: auto }
.board { display: grid; grid-template-columns: minmax(0, 1fr); align-items: start; gap: 1.5rem }
.moves h3 { margin-bottom: 0 }
.moves > hgroup p { font-size: 0.85rem }
.move-cards { display: grid; gap: 0.75rem }
.move-cards:empty { display: none }

/* On a wide screen the diaries stay in view while the moves scroll, to show each one's preview. */
@media (width >= 62rem) {
  .board { grid-template-columns: minmax(0, 1fr) 23rem }
  .moves { order: 1 }
  .diaries { position: sticky; top: 4rem }
}

/* On a narrow one the moves scroll sideways, so that the diaries aren't far below. */
@media (width < 62rem) {
  .move-cards { grid-auto-flow: column; grid-auto-columns: min(21rem, 88%); align-items: start; overflow-x: auto; scroll-snap-type: x proximity }
  .move-cards > * { scroll-snap-align: start }
}

/* An appointment that's over has its moves beneath it. */
.earlier > li { flex-wrap: wrap }
.earlier .history { padding-inline-start: 1rem; color: var(--muted-foreground); font-size: 0.85rem }

/* A client's offer */
.offer-dialog { width: 34rem }
.offer-dialog .part { margin-bottom: 0.4rem }
.chips.times { display: grid; grid-template-columns: repeat(4, 1fr); text-align: center }
