// What each recorded night has earned, and who gets what of it.
part of state

// All of a recorded night's absences are accepted, since none may be waiting when it's recorded.
fn State.tally_of(self, night: DayNumber) -> Tally? {
  entry = (try @nights.get(night)).entry
  Tally { terms: entry.terms, visitors: entry.visitors, vacated: @absences.count_under(night) }
}

// Whether anyone has earned anything, in any season.
fn State.has_any_rebate(self) -> Bool {
  claim result == any night: DayNumber { @tally_of(night) is some(tally) and tally.rebate() > 0 }

  @nights.all().keys().any(night => @tally_of(night) is some(tally) and tally.rebate() > 0)
}

// ## One owner's nights

// What an owner may know of a recorded night that they were away: how many others were, and how
// many of those handed in first, but not who they are.
pub data Earning { date: Date, berth: Text, tally: Tally, place: Size, is_corrected: Bool }

pub fn Earning.share(self) -> Money { @tally.share(@place) }

// Has one for each of the notice's nights that is recorded.
fn State.earnings_on(self, notice_id: Text) -> List<Earning> {
  claim every it in result { @stands_at(it.date, notice_id, it.tally, it.place) }
  claim result.all_distinct(it => it.date)
  claim @has_every_night(result, notice_id)

  keys = @absences.all_with_key(it => it.notice, notice_id).keys()
  var earnings = List<Earning>()
  for done, key in keys {
    invariant every it in earnings { @stands_at(it.date, notice_id, it.tally, it.place) }
    invariant earnings.all_distinct(it => it.date)
    invariant every night: DayNumber {
      earnings.any(it => it.date.day_number() == night)
        == (keys[..done].has((night, notice_id)) and @nights.row(night) is not none)
    }

    earnings.push(@earning_at(key) else continue)
  }

  prove every date: Date { Date.from_day_number(date.day_number()) == date }
  earnings
}

fn State.earning_at(self, key: AbsenceKey) -> Earning? {
  claim (result is none) == (@absences.row(key) is none or @nights.row(key.0) is none)
  claim if result is some(it) {
    it.date.day_number() == key.0 and @stands_at(it.date, key.1, it.tally, it.place)
  }

  tally = try @tally_of(key.0)
  Earning {
    date: Date.from_day_number(key.0),
    berth: (try @absences.get(key)).berth,
    tally,
    place: @place_of(key),
    is_corrected: @nights.get(key.0)?.replaced.is_empty() == false,
  }
}

// ## One night's owners

// One owner's part of a night's rebate.
pub data Portion { notice_id: Text, owner_id: Text, share: Money }

pub spec fn credited_to(owner_id: Text, portions: [Portion]) -> Int {
  portions.sum(it => if it.owner_id == owner_id { it.share.units } else { 0 })
}

// Has one for each owner who was away, or none at all if the night isn't recorded.
fn State.portions_on(self, date: Date) -> List<Portion> {
  claim if @tally_of(date.day_number()) is some(tally) {
    result.size == tally.vacated
      and result.sum(it => it.share.units) == tally.rebate().units
      and every place, it in result {
        @stands_at(date, it.notice_id, tally, place)
          and it.share == tally.share(place)
          and @absences.row((date.day_number(), it.notice_id))?.owner_id == it.owner_id
      }
  } else {
    result.is_empty()
  }

  shares = @tally_of(date.day_number())?.shares() else return []
  var portions = List<Portion>()
  for place, (notice_id, absence) in @queued_absences(date) {
    portions.push(Portion { notice_id, owner_id: absence.owner_id, share: shares[place] })
  }

  portions
}
