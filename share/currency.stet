// The currencies that a harbor can choose from. Each has a hundred cents to its unit.
pub table Currency | code: Str | label: Str {
  usd              | "USD"     | "US dollars"
  eur              | "EUR"     | "Euros"
  gbp              | "GBP"     | "Pounds sterling"
  cad              | "CAD"     | "Canadian dollars"
  aud              | "AUD"     | "Australian dollars"
  nzd              | "NZD"     | "New Zealand dollars"
  chf              | "CHF"     | "Swiss francs"
  dkk              | "DKK"     | "Danish kroner"
  nok              | "NOK"     | "Norwegian kroner"
  sek              | "SEK"     | "Swedish kronor"
}
