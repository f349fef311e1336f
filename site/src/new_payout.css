form { grid-template-columns: minmax(0, 1fr) }
.alert, ul { margin: 0 }
.alert a { white-space: nowrap }
li label { flex: 1; min-width: 0 }
li small { display: block }
