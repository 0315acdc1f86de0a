.week { display: flex; flex-wrap: wrap; align-items: center; gap: 0.5rem }
input { width: auto }
@media (width >= 62rem) { .week { flex-wrap: nowrap; width: 40rem } }
nav { display: flex; flex: 1 1 22rem; align-items: center; gap: 2px }
nav a { display: grid; place-items: center; padding: 0.3rem; border-radius: var(--radius); color: inherit; text-decoration: none }
nav a:hover { background: var(--muted) }

.day { position: relative; flex: 1; font-size: 1.05rem; font-weight: 600; line-height: 1.25 }
.day small { color: inherit; font-size: 0.7rem; font-weight: 400 }
nav .day.today { color: var(--primary-text); box-shadow: inset 0 0 0 1px var(--primary) }
nav .day[aria-current] { background: var(--primary); color: var(--primary-foreground) }

.count {
  position: absolute;
  top: -0.4rem;
  right: -0.2rem;
  z-index: 1;
  min-width: 1.15rem;
  border-radius: 1rem;
  background: var(--flexible-edge);
  color: #2b1c00;
  font-size: 0.72rem;
  line-height: 1.15rem;
  text-align: center;
}
