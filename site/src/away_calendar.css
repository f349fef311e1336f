.day {
  display: grid;
  grid-template-columns: minmax(0, 1fr);
  align-content: start;
  gap: 0.3rem;
  justify-items: center;
  min-height: 3.9rem;
  padding: 0.35rem 0.45rem;
  overflow: hidden;
  border: 1px solid var(--border);
  border-radius: 0.45rem;
  opacity: 1;
  text-align: center;
}

.day :global(small) { color: inherit; font-size: 0.75rem; font-weight: 600; line-height: 1.1 }
.day[aria-current] .date { font-weight: 700; text-decoration: underline 2px; text-underline-offset: 3px }
.free:hover { border-color: var(--primary) }
.free[aria-pressed=true] { border-color: var(--primary); background: var(--primary); color: var(--primary-foreground) }
.out-of-reach { border-color: transparent; color: var(--muted-foreground) }
.waiting { border: 1px dashed var(--primary-text); color: var(--primary-text) }
.accepted { border-color: transparent; background: var(--shallows); color: var(--primary-text) }
.no-rebate { border-color: transparent; background: var(--muted); color: var(--muted-foreground) }
.earned { border-color: transparent; background: var(--brass-wash); color: var(--brass-ink) }

@media (width < 40rem) {
  .day { min-height: 3.1rem; padding: 0.3rem 0 }
  .day :global(small) { font-size: 0.6rem }
}
