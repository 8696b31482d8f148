h3 small { margin-inline-start: .25rem; font: .9rem var(--font-sans) }
.standings :global(.place) { width: 1%; white-space: nowrap }
.standings :global(td.place) { font: 700 1.05rem var(--font-heading) }
.entrant { --pot-size: 2.75rem; display: flex; align-items: center; gap: .75rem; padding-block: .25rem; white-space: normal }
.byline { display: flex; flex-wrap: wrap; align-items: center; gap: .15rem .4rem }

@media (max-width: 30rem) {
  .standings { padding-inline: .75rem }
  .standings :global(:is(th, td)) { padding-inline: .25rem }
  .entrant { --pot-size: 2.1rem; gap: .4rem }
}
