.night {
  display: grid;
  grid-template-columns: minmax(0, 1fr);
  align-content: start;
  min-height: 6rem;
  padding: 0.4rem 0.55rem;
  overflow: hidden;
  border: 1px solid var(--border);
  border-radius: 0.45rem;
  color: inherit;
  text-decoration: none;
}

.night small { line-height: 1.35; white-space: nowrap }
small :global(svg) { display: inline; width: 0.95em; height: 0.95em; margin-inline-end: 0.3em }
.date { font-weight: 600 }
.night[aria-current] .date { text-decoration: underline 2px; text-underline-offset: 3px }
.recorded { border-color: transparent; background: var(--muted) }
.has-rebate { background: var(--brass-wash) }
.overdue { border: 1px dashed var(--warning) }
.night:hover { border-color: var(--primary) }
.vacated { color: var(--primary-text) }

@media (width < 40rem) {
  .night { justify-items: center; min-height: 4.5rem; padding: 0.25rem 0; text-align: center }
  .night small { font-size: 0.75rem }
  .night :global(.amount) { font-size: 0.62rem; font-weight: 500 }
  .calendar p { padding-inline: 0.65rem }
}

/* Screen readers still get the words. */
@media (width < 52rem) {
  .word { position: absolute; width: 1px; height: 1px; overflow: hidden; clip-path: inset(50%) }
}
