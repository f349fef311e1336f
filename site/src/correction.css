.overpaid p { margin: 0 }
