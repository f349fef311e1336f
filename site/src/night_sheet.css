ol:empty { display: none }
.away { margin-top: -0.5rem }
.away a { color: inherit; text-decoration: none }
.away a:hover { text-decoration: underline }
h2 .badge { font-family: var(--font-sans); vertical-align: middle }
.record { gap: 0.5rem; max-width: none }
.record .row { align-items: start }
.record .row > div { flex: 0 1 12rem }
.record button { margin-top: 1.85rem }
