// What each recorded night has earned, and who gets what of it.
part of state

// All of a recorded night's absences are accepted, since none may be waiting when it's recorded.
fn State.tally_of(self, night: DayNumber) -> Tally? {
  entry = (try @nights.get(night)).entry
  Tally { terms: entry.terms, visitors: entry.visitors, vacated: @absences.count_under(night) }
}

// Whether anyone has earned anything, in any season.
fn State.has_any_rebate(self) -> Bool {
  claim result == any night: DayNumber { @tally_of(night) is some(tally) and tally.rebate() > 0 }

  @nights.all().keys().any(night => @tally_of(night) is some(tally) and tally.rebate() > 0)
}

// ## One owner's nights

// What an owner may know of a recorded night that they were away: how many others were, and how
// many of those handed in first, but not who they are.
pub data StatementLine {
  key date: Date,
  berth: Text,
  tally: Tally,
  place: Size,
  share: Money,
  is_corrected: Bool,
}

// Whether it has its night's tally, the notice's own place in that night, and that place's share.
pub spec fn State.is_line_of(self, line: StatementLine, notice_id: Text) -> Bool {
  @stands_at(line.date, notice_id, line.tally, line.place)
    and line.place < line.tally.vacated
    and line.share == line.tally.share(line.place)
}

// Has one for each of the notice's nights that is recorded.
fn State.lines_on(self, notice_id: Text) -> List<StatementLine> {
  claim every it in result { @is_line_of(it, notice_id) }
  claim result.all_distinct(it => it.date)
  claim @has_every_night(result, notice_id)

  keys = @absences.all_with_key(it => it.notice, notice_id).keys()
  var lines = List<StatementLine>()
  for done, key in keys {
    invariant every it in lines { @is_line_of(it, notice_id) }
    invariant lines.all_distinct(it => it.date)
    invariant every night: DayNumber {
      lines.any(it => it.date.day_number() == night)
        == (keys[..done].has((night, notice_id)) and @nights.row(night) is not none)
    }

    lines.push(@line_at(key) else continue)
  }

  prove every date: Date { Date.from_day_number(date.day_number()) == date }
  lines
}

fn State.line_at(self, key: AbsenceKey) -> StatementLine? {
  claim (result is none) == (@absences.row(key) is none or @nights.row(key.0) is none)
  claim if result is some(it) { it.date.day_number() == key.0 and @is_line_of(it, key.1) }

  tally = try @tally_of(key.0)
  (absence, place) = (try @absences.get(key), @place_of(key))
  StatementLine {
    date: Date.from_day_number(key.0),
    berth: absence.berth,
    tally,
    place,
    share: tally.share(place),
    is_corrected: @nights.get(key.0)?.replaced.is_empty() == false,
  }
}

// ## One night's owners

// One owner's part of a night's rebate.
pub data Portion { notice_id: Text, owner_id: Text, share: Money }

pub spec fn credited_to(owner_id: Text, portions: [Portion]) -> Int {
  portions.sum(it => if it.owner_id == owner_id { it.share.units } else { 0 })
}

// Has one for each owner who was away, or none at all if the night isn't recorded.
fn State.portions_on(self, date: Date) -> List<Portion> {
  claim if @tally_of(date.day_number()) is some(tally) {
    result.size == tally.vacated
      and result.sum(it => it.share.units) == tally.rebate().units
      and every place, it in result {
        @stands_at(date, it.notice_id, tally, place)
          and it.share == tally.share(place)
          and @absences.row((date.day_number(), it.notice_id))?.owner_id == it.owner_id
      }
  } else {
    result.is_empty()
  }

  shares = @tally_of(date.day_number())?.shares() else return []
  var portions = List<Portion>()
  for place, (notice_id, absence) in @queued_absences(date) {
    portions.push(Portion { notice_id, owner_id: absence.owner_id, share: shares[place] })
  }

  portions
}
