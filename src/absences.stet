// Who is away when, and for which berth and trip.
part of state

// Whether the night is on one of this owner's notices, waiting or accepted.
fn State.shares_in(self, owner_id: Text, night: DayNumber) -> Bool {
  claim result
    == any key: AbsenceKey { key.0 == night and @absences.row(key)?.owner_id == owner_id }

  @absences.find(it => it.owner, (owner_id, night)) is not none
}

fn State.other_owner_in(self, berth_name: Str, night: DayNumber, owner_id: Str) -> Text? {
  (_, absence) = try @absences.find(it => it.berth, (unicode.name_key(berth_name), night))
  if absence.owner_id == owner_id { none } else { absence.owner_id }
}

fn State.clash_in(self, berth_name: Str, owner_id: Text, now: Moment) -> (Date, Text)? {
  for (night, _) in @coming_absences(owner_id, now) {
    if not @nights.has(night) and @other_owner_in(berth_name, night, owner_id) is some(other_id) {
      return (Date.from_day_number(night), other_id)
    }
  }

  none
}

// ## For claims in other modules

pub spec fn State.absence_at(self, key: AbsenceKey) -> Absence? { @absences.row(key) }

// Whether this is a night that the owner's trip still has, waiting or accepted.
pub spec fn State.is_on_trip(self, key: AbsenceKey, owner_id: Text, trip_id: Text) -> Bool {
  @absences.row(key)?.owner_id == owner_id and @is_trips_notice(key.1, owner_id, trip_id)
}

pub spec fn State.is_trips_notice(self, id: Text, owner_id: Text, trip_id: Text) -> Bool {
  opaque
  @notices.row(id) is some(stored)
    and stored.owner == owner_id
    and (contents(stored).request.change?.trip_id else id) == trip_id
}
