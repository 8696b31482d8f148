.unplaced { display: grid; grid-template-columns: repeat(auto-fill, minmax(min(100%, 19rem), 1fr)); gap: .6rem; padding: 0; list-style: none }
.unplaced li { display: flex; align-items: center; gap: .6rem; margin: 0; padding: .6rem .75rem; border: 1px solid var(--border); border-radius: var(--radius) }
.unplaced button { flex: none }

.blank { padding: 1.25rem; border: 2px dashed var(--border); border-radius: var(--radius); color: var(--muted-foreground); text-align: center }
.placed { display: flex; flex: 1; align-items: center; gap: .4rem; min-width: 0; padding-block: .35rem }
.rank { flex: none; width: 2.5rem; font: 700 1.1rem var(--font-heading); white-space: nowrap }
.nudges { display: grid }

@media (max-width: 30rem) {
  .card { --pot-size: 2.5rem; padding-inline: .75rem }
  .rank { width: 1.9rem; font-size: .9rem }
}
