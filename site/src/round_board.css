.card { display: flex; flex-direction: column; gap: 1rem }
.pots { display: grid; grid-template-columns: repeat(auto-fit, minmax(5rem, 1fr)); gap: .75rem .5rem; padding: 0; list-style: none }
.pots li { --pot-size: 3.75rem; display: grid; align-content: start; justify-items: center; gap: .25rem; margin: 0 }
.cook { font-size: .85rem; line-height: 1.2; text-align: center }
.awaited { margin-top: auto; padding-top: .75rem; border-top: 1px solid var(--border); font-size: .9rem }
