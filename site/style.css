@import "stet/look";

/* The build works out the page's colors from this one. */
@palette { color: #17568c; gray: cool }

:root {
  --font-heading: "Iowan Old Style", "Palatino Linotype", Palatino, Georgia, serif;
  --font-size: 15px;
  --radius: 0.6rem;
  --deep-water: #0e2f4d;
  --shallows: light-dark(#dcecf9, #16324b);

  /* Brass is for money that has been earned. */
  --brass: #e9b949;
  --brass-wash: light-dark(#fcefc7, #43350f);
  --brass-ink: light-dark(#6b4a00, #f6d684);
}

h1, h2 { font-family: var(--font-heading) }
h2 { font-size: 1.25rem }
.short-form { max-width: 28rem }
.pair { display: grid; grid-template-columns: repeat(auto-fit, minmax(8.5rem, 1fr)); gap: 0.75rem }
.with-aside { display: grid; grid-template-columns: minmax(0, 1fr); align-items: start; gap: 1.25rem }

@media (width >= 60rem) {
  .with-aside { grid-template-columns: minmax(0, 1fr) 23rem }
}

/* The figures share a row equally, but one that needs more room gets it, or a row of its own. */
.stats { display: flex; flex-wrap: wrap; margin-bottom: 1.75rem }
.stats > div { flex: 1; min-width: fit-content }

@media (width < 40rem) {
  .stats { column-gap: 1.1rem; margin-bottom: 1.25rem }
  .stats dt { font-size: 0.8rem }
  .stats dd { font-size: 1.35rem }

  /* A day needs all the width that it can get for its amount. */
  .calendar { padding-inline: 0.35rem }
}

.alert { max-width: none }

/* A note or a reason can be long, even in a table's cell. */
.prose { overflow-wrap: anywhere; white-space: normal }
td .prose { min-width: 8rem }

/* On a phone, a table's cell would otherwise break an amount between two digits. */
td.unbroken { min-width: max-content }

h2 .badge { font-family: var(--font-sans); vertical-align: middle }
.earned { color: var(--brass-ink); font-weight: 600; font-variant-numeric: tabular-nums }

/* A berth's name looks like the plate that's screwed to its pontoon. */
.plate {
  display: inline-block;
  min-width: 2.6em;
  margin-inline-end: 0.25em;
  padding: 0.1em 0.45em;
  border-radius: 0.3em;
  background: light-dark(var(--deep-water), #2b5c88);
  color: white;
  font-size: 0.85em;
  font-weight: 600;
  text-align: center;
  white-space: nowrap;
}

.sign-in { width: 100%; max-width: 24rem; margin-inline: auto }
.signed-out { visibility: hidden }
.sign-in-again { width: 26rem; border: 0; background: none; box-shadow: none }
.sign-in-again[open] { display: grid; gap: 1rem }
.sign-in-again > .row { order: -1 }
.sign-in-again::backdrop { background: var(--background) }
fieldset[name=code] { display: contents }
