// How the saved rows have to agree with one another. A notice and its nights are saved apart, and
// every night of a recorded date counts as a vacated berth, so the money rests on this.
part of state

// What's true of all the rows, at a start and after every change.
pub spec fn State.is_valid(self) -> Bool {
  @all_nights_fit() and @has_no_self_accepted() and @has_no_waiting_recorded()
}

spec fn State.all_nights_fit(self) -> Bool {
  every key: AbsenceKey {
    if @absences.row(key) is some(absence) { agrees(key.0, absence, @notices.row(key.1)) }
  }
}

spec fn State.has_no_self_accepted(self) -> Bool {
  every id: Text { not is_self_accepted(@notices.row(id)) }
}

spec fn State.has_no_waiting_recorded(self) -> Bool {
  every key: AbsenceKey {
    if @absences.row(key) is some(absence) { absence.is_accepted or @nights.row(key.0) is none }
  }
}

// Most proofs only need to know that this is unchanged, and are much quicker for not looking
// inside.
spec fn agrees(night: DayNumber, absence: Absence, row: Private<Notice>?) -> Bool {
  opaque
  fits(night, absence, row)
}

pub proof fn new_state_is_valid() { claim State {}.is_valid() }

// These next two open the notice themselves. If they call `contents`, or any other function that
// opens it, the prover finds no proof that the guards below are enough for a start.

// A night is its notice's owner's, is one that it asked for and hasn't been struck. It's waiting
// for as long as the notice is, is accepted along with it, and can't be on one that was returned.
fn fits(night: DayNumber, absence: Absence, row: Private<Notice>?) -> Bool {
  stored = row else return false
  notice = stored.read(private_rows.read_as(stored.owner)) else return false
  Notice { request, decision, .. } = notice
  absence.owner_id == stored.owner
    and request.asks_for(night)
    and not notice.has_struck(Date.from_day_number(night))
    and match decision?.verdict {
      none => not absence.is_accepted
      some(:accepted) => absence.is_accepted
      some(:returned(_)) => false
    }
}

fn is_self_accepted(row: Private<Notice>?) -> Bool {
  stored = row else return false
  decision = stored.read(private_rows.read_as(stored.owner))?.decision else return false
  decision.verdict is :accepted and decision.signature.by == stored.owner
}

// ## The guards
// Each reads only the rows that changed and those that go with them.

fn nights_fit_notices(before: State, after: State) -> Bool {
  after.absences.all_changes(before.absences, (key, _, new_row) => {
    absence = new_row else return true
    fits(key.0, absence, after.notices.get(key.1))
  })
}

fn notices_fit_nights(before: State, after: State) -> Bool {
  after.notices.all_changes(before.notices, (id, _, new_row) => {
    nights = after.absences.all_with_key(it => it.notice, id).to_list()
    nights.all(((key, absence)) => fits(key.0, absence, new_row))
  })
}

fn none_self_accepted(before: State, after: State) -> Bool {
  after.notices.all_changes(before.notices, (_, _, new_row) => not is_self_accepted(new_row))
}

fn recorded_are_accepted(before: State, after: State) -> Bool {
  after.absences.all_changes(
    before.absences,
    (key, _, new_row) => new_row?.is_accepted != false or not after.nights.has(key.0),
  )
    and after.nights.all_changes(
      before.nights,
      (night, _, new_row) => new_row is none
        or after.absences.count_by(it => it.waiting, night) == 0,
    )
}

fn has_known_zone(before: State, after: State) -> Bool {
  settings = after.settings else return true
  before.settings?.time_zone == settings.time_zone or tzdata.load(settings.time_zone) is not none
}

// ## Lemmas

proof fn accepted_nights_fit(owner_id: Text, notice: Notice, decision: Decision) {
  spec decided = Private(owner_id, Notice { ..notice, decision })
  claim every night: DayNumber {
    every absence: Absence {
      if decision.verdict is :accepted and agrees(night, absence, Private(owner_id, notice)) {
        agrees(night, Absence { ..absence, is_accepted: true }, decided)
      }
    }
  }
}

proof fn other_nights_still_fit(owner_id: Text, notice: Notice, struck: Date, shorter: Notice) {
  require shorter.request == notice.request and shorter.decision == notice.decision
  require every date: Date {
    shorter.has_struck(date) == (notice.has_struck(date) or date == struck)
  }

  claim every night: DayNumber {
    every absence: Absence {
      if night != struck.day_number() and agrees(night, absence, Private(owner_id, notice)) {
        agrees(night, absence, Private(owner_id, shorter))
      }
    }
  }
}
