.cookoffs { display: grid; grid-template-columns: repeat(auto-fill, minmax(min(100%, 22rem), 1fr)); gap: 1rem }
.cookoffs h2 { font-size: 1.35rem }
.card { position: relative }
.card:hover { border-color: var(--primary) }
.standing { margin-top: auto }

/* The title's link covers its whole card. */
h2 a { color: inherit; text-decoration: none }
h2 a::after { content: ""; position: absolute; inset: 0 }

.code-form { display: grid; grid-template-columns: minmax(0, 16rem) max-content; gap: .5rem; align-items: end }
