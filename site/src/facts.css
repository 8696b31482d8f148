.facts { display: flex; flex-wrap: wrap; gap: .25rem 1.25rem; margin: 0; padding: 0; color: var(--muted-foreground) }
.facts li { display: flex; align-items: center; gap: .4rem; margin: 0 }
