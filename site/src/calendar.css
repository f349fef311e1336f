.month { display: grid; grid-template-columns: repeat(7, minmax(0, 1fr)); gap: 4px }
.weekday { padding-block: 0.25rem; color: var(--muted-foreground); font-size: 0.8rem; text-align: center }
.heading { display: flex; align-items: center; gap: 0.25rem }
.heading h2 { margin: 0 auto 0 0 }

@media (width < 40rem) {
  .month { gap: 2px }
  .heading h2 { margin-inline-start: 0.65rem }
}
