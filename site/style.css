@import "stet/look";

/* The build works out the page's colors from this one. */
@palette { color: #17568c; gray: cool }

:root {
  --font-heading: "Iowan Old Style", "Palatino Linotype", Palatino, Georgia, serif;
  --radius: 0.6rem;
  --deep-water: #0e2f4d;
  --brass: #e9b949;
}

h1, h2 { font-family: var(--font-heading) }
.short-form { max-width: 28rem }

/* A berth's name looks like the plate that's screwed to its pontoon. */
.plate {
  display: inline-block;
  min-width: 2.6em;
  padding: 0.1em 0.45em;
  border-radius: 0.3em;
  background: light-dark(var(--deep-water), #2b5c88);
  color: white;
  font-size: 0.85em;
  font-weight: 600;
  text-align: center;
  white-space: nowrap;
}

.sign-in { width: 100%; max-width: 24rem; margin-inline: auto }
.signed-out { visibility: hidden }
.sign-in-again { width: 26rem; border: 0; background: none; box-shadow: none }
.sign-in-again[open] { display: grid; gap: 1rem }
.sign-in-again > .row { order: -1 }
.sign-in-again::backdrop { background: var(--background) }
fieldset[name=code] { display: contents }
