@import "stet/look";

/* The build works out the page's colors from this one. `stet doc PAGE-PARTS.look` has the other settings, and the classes. */
@palette { color: #b8321a; gray: warm }

:root {
  --radius: 12px;
  --font-size: 16px;
  --font-heading: Rockwell, "Roboto Slab", "Bitstream Charter", Georgia, serif;
}

/* People's own words can be long, with no space to break at. */
main { overflow-wrap: anywhere }
.brand { font-family: var(--font-heading); font-size: 1.25rem }
.account-link { display: flex; align-items: center; gap: .5rem; color: inherit; text-decoration: none }

.sign-in { width: 100%; max-width: 24rem; margin-inline: auto }
.signed-out { visibility: hidden }
.sign-in-again { width: 26rem; border: 0; background: none; box-shadow: none }
.sign-in-again[open] { display: grid; gap: 1rem }
.sign-in-again > .row { order: -1 }
.sign-in-again::backdrop { background: var(--background) }
fieldset[name=code] { display: contents }

h1 { font-size: clamp(1.6rem, 5vw, 2.25rem) }
h2 { font-family: var(--font-heading); font-size: 1.5rem }
h3 { font-size: 1.15rem }

.alert { max-width: none }
.heading { display: grid; gap: .4rem }
.heading > * { margin: 0 }
.eyebrow { color: var(--primary-text); font-size: .78rem; font-weight: 700; letter-spacing: .07em; text-transform: uppercase }

/* White text can be read on both of these. */
.table-a, .group-table_a { --table-color: #c23b1e }
.table-b, .group-table_b { --table-color: #1f7a6d }

.group-final { --table-color: #c98a12 }

/* A main column, and a narrow one that goes below it on a phone. */
.with-side { display: grid; grid-template-columns: minmax(0, 1fr); gap: 1.25rem; align-items: start }

@media (min-width: 56rem) {
  .with-side { grid-template-columns: minmax(0, 1fr) 20rem }
}

/* The two tables, side by side where there's room. Each has a checked cloth along its top. */
.tables { display: grid; grid-template-columns: repeat(auto-fit, minmax(min(100%, 17rem), 1fr)); gap: 1rem }

.cloth {
  --check: color-mix(in srgb, var(--table-color, #c98a12) 55%, transparent);
  padding-top: 2.5rem;
  background:
    repeating-linear-gradient(90deg, var(--check) 0 8px, transparent 8px 16px) top / 100% 24px no-repeat,
    repeating-linear-gradient(var(--check) 0 8px, transparent 8px 16px) top / 100% 24px no-repeat,
    var(--card);
}
