.card { display: flex; flex-direction: column; gap: .75rem }
h3 small { margin-inline-start: .25rem; font: .9rem var(--font-sans) }

/* This fills the card, so that a cook can be dropped anywhere on it. */
.seats { flex: 1; align-content: start }
.seat { display: flex; flex: 1; align-items: center; gap: .25rem; min-width: 0 }
.name { flex: 1; margin-inline-start: .25rem }
