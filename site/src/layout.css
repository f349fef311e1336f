header, header nav { background: var(--deep-water) }
header { --muted-foreground: #b9cee2; --primary-text: white }

@media (width >= 48rem) {
  header nav a:is([aria-current], :hover) { background: rgb(255 255 255 / 14%) }
}

header nav a[aria-current] :global(svg) { color: var(--brass) }

/* A tablet has the whole bar on one row, with no room for icons or the person's name. */
@media (48rem <= width < 72rem) {
  header nav :global(svg), .account .wide-only { display: none }
}

@media (48rem <= width < 56rem) {
  header nav a { padding-inline: 0.35rem; font-size: 0.85rem }
}

.account { display: flex; align-items: center; gap: 0.5rem; color: inherit; text-decoration: none }
.brand { font-family: var(--font-heading); font-size: 1.15rem; min-width: 0 }
.brand span { overflow: hidden; text-overflow: ellipsis; white-space: nowrap }

.welcome { display: grid; grid-template-columns: 1fr 1fr; min-height: 100dvh; padding: 0 }

.pitch {
  display: grid;
  align-content: center;
  gap: 1rem;
  padding: clamp(1.5rem, 6vw, 5rem);
  background: linear-gradient(var(--deep-water) 40%, #17568c);
  color: white;
}

.pitch :global(svg) { width: min(100%, 28rem); height: auto }
.pitch h1 { margin: 0; font-size: clamp(2rem, 5vw, 3.5rem) }
.pitch p { margin: 0; max-width: 28rem; color: #d3e4f3; font-size: 1.15rem }
.entrance { place-self: center; width: min(24rem, 100% - 2rem); margin-block: 2rem }

@media (width < 48rem) {
  .welcome { grid-template: auto 1fr / 1fr }
  .entrance { align-self: start }
}
