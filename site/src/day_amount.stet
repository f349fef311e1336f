// An amount on a calendar's day, which may be too narrow for it. The style sheet shows it whole,
// without its currency, or not at all.
import locale
import ../../share/currency { Currency }
import ../../share/rebate { Money }
import ./formats

pub view DayAmount(amount: Money, currency: Currency) {
  live figure = locale.number(amount, decimals: 2)
  live digits = max(3, "{amount.units}".size)

  // No font's comma or point is more than 0.6 of a digit wide.
  live width = F64(@digits) + 0.6 * F64(@figure.char_count() - @digits)

  <small class="earned amount" style.--figure-width="{@width}ch">
    <span class="with-currency">{formats.money(amount, currency)}</span>
    <span class="figure">{@figure}</span>
  </small>
}
