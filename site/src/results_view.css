.celebration { padding-block: 2rem 0; overflow: hidden; text-align: center; background: radial-gradient(60% 90% at 50% 100%, #f2b6323d, transparent), var(--card) }
.celebration .eyebrow { max-width: none; color: var(--primary-text) }
h2 { font-size: clamp(1.4rem, 4vw, 2rem) }

/* The winner comes first for a screen reader, and stands in the middle. */
.podium { display: grid; grid-template-columns: repeat(3, minmax(0, 11rem)); justify-content: center; align-items: end; gap: .5rem; margin: 1.25rem 0 0; padding: 0; list-style: none }
.podium li { display: grid; justify-items: center; gap: .15rem; margin: 0; line-height: 1.25 }
.podium li:nth-child(1) { --metal: #f2c14e; --step: 7.5rem; --pot-size: 5.5rem }
.podium li:nth-child(2) { --metal: #cfd2d6; --step: 5.5rem; --pot-size: 4rem; order: -1 }
.podium li:nth-child(3) { --metal: #dda277; --step: 4rem; --pot-size: 4rem }
.dish { font-size: .875rem }
.step { display: grid; place-content: center; justify-items: center; gap: .25rem; width: 100%; height: var(--step); margin-top: .5rem; border-radius: var(--radius) var(--radius) 0 0; background: var(--metal); color: #33240d; font: 700 1.35rem var(--font-heading) }
.step :global(svg) { width: 1.75rem; height: 1.75rem }
.step small { color: inherit; font: .8rem var(--font-sans) }

/* A large number on a podium would be taken for a place. */
.podium :global(.pot text) { display: none }

.first-round { display: grid; grid-template-columns: repeat(auto-fit, minmax(min(100%, 28rem), 1fr)); align-items: start; gap: 1rem }
