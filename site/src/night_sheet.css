ol:empty { display: none }
.away { margin-top: -0.5rem }
.away a { color: inherit; text-decoration: none }
.away a:hover { text-decoration: underline }
.record { grid-template-columns: minmax(0, 1fr); gap: 0.5rem; max-width: none }
.record .row { flex-wrap: nowrap; align-items: start }
.record .row > div { flex: 0 1 12rem; min-width: 0 }
.record input { width: 100%; min-width: 0 }
article > p { margin-block: 0 }
p a { white-space: nowrap }
