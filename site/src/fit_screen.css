.fitting { display: grid; grid-template-columns: minmax(0, 1fr); align-items: start; gap: 1.5rem }
.field-row { grid-auto-columns: minmax(0, 1fr) }
h2 { margin: 0; outline: none; scroll-margin-block: 5rem 100dvh }
.way-cards { display: grid; grid-template-columns: repeat(auto-fill, minmax(min(19rem, 100%), 1fr)); align-items: start; gap: 0.75rem }

@media (width >= 62rem) {
  .fitting { grid-template-columns: 23rem minmax(0, 1fr) }
  h2 { scroll-margin-block: 5rem 0 }
}
