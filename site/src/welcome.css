.welcome { display: grid; gap: 2rem 4rem; align-content: center; max-width: 64rem; min-height: 100dvh; margin-inline: auto; padding: 2rem 1.25rem }
h1 { font-size: clamp(2rem, 6vw, 3.5rem); line-height: 1.05 }
.pots { --pot-size: 4.25rem; display: flex; gap: .5rem }
.lead { font-size: 1.2rem; color: var(--muted-foreground) }

@media (min-width: 52rem) {
  .welcome { grid-template-columns: 1fr 24rem }
  .door { grid-area: 1 / 2 / 3; align-self: center }
}

.how { display: grid; gap: 1rem; margin: 0; padding: 0; counter-reset: step; color: var(--muted-foreground) }
.how li { display: grid; grid-template-columns: 2rem 1fr; column-gap: .75rem; margin: 0; counter-increment: step }
.how strong { color: var(--foreground) }

.how li::before {
  content: counter(step);
  grid-row: span 2;
  display: grid;
  place-items: center;
  height: 2rem;
  border-radius: 50%;
  background: var(--primary);
  color: var(--primary-foreground);
  font-weight: 700;
}
