// A night at the harbor, drawn as slips with boats in them, and the sum that gives its rebate.
import icons { Icon }
import ../../share/currency { Currency }
import ../../share/rebate { Money, Tally }
import ./formats

// A longer pontoon is too much to count by eye, so it only gets its caption.
const max_slips = 60

pub view NightPicture(tally: Tally) {
  live at_dock = tally.visitors - tally.overflow()
  live elsewhere = tally.overflow() - tally.covered()

  <div class="water">
    <Pontoon kind="guest" label="Guest dock" slips={tally.terms.capacity} boats={@at_dock}/>
    <Pontoon kind="vacated" label="Vacated berths" slips={tally.vacated} boats={tally.covered()}/>
    if @elsewhere > 0 {
      <figure class="adrift">
        <figcaption>"Without a berth: {@elsewhere}"</figcaption>
        <Slips slips={@elsewhere} boats={@elsewhere}/>
      </figure>
    }
  </div>
}

view Pontoon(kind: Literal, label: Str, slips: Int, boats: Int) {
  <figure class={kind}>
    <figcaption>
      if slips == 0 { "{label}: none" } else { "{label}: {boats} of {slips} taken" }
    </figcaption>
    <Slips slips={slips} boats={boats}/>
  </figure>
}

view Slips(slips: Int, boats: Int) {
  if 0 < slips <= max_slips {
    <div class="slips" aria-hidden="true">
      for slip in 0..slips {
        <span class="slip">
          if slip < boats { <Icon name={icons.sailboat}/> }
        </span>
      }
    </div>
  }
}

pub view RebateSum(tally: Tally, currency: Currency) {
  <p class="sum">
    if tally.overflow() == 0 {
      "No rebate, since the guest dock has room for every visitor."
    } else if tally.vacated == 0 {
      "No rebate, since no berth is vacated."
    } else {
      "{tally.covered().with_noun("visitor", "visitors")} in vacated berths"
      " × {formats.money(tally.terms.rebate_per_boat(), currency)} = "
      <span class="earned">{formats.money(tally.rebate(), currency)}</span>
      {split_text(tally, currency)}
    }
  </p>
}

fn split_text(tally: Tally, currency: Currency) -> Text {
  if tally.vacated == 1 { return ", for the one owner who is away." }
  least = formats.money(tally.share(tally.vacated - 1), currency)
  extra = match tally.leftover_cents() {
    0 => ""
    1 => ", and a leftover cent for the earliest notice"
    cents => ", and a leftover cent for each of the {cents} earliest notices"
  }

  ". That's {least} each for {tally.vacated} owners{extra}."
}
