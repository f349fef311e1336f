// A night's queue, which decides who gets its leftover cents. An owner's statement counts the
// notices ahead of theirs, and the harbormaster's table walks the whole night. Both are proved to
// give the place that's defined here.
part of state

// How many of the night's notices have an earlier id. The store counts no further than `1 << 50`.
spec fn State.place(self, key: AbsenceKey) -> Int { min(@ahead_of(key).size, 1 << 50) }

// Whether this night is on the notice, and is recorded.
pub spec fn State.has_counted(self, date: Date, notice_id: Text) -> Bool {
  @absences.row((date.day_number(), notice_id)) is not none
    and @nights.row(date.day_number()) is not none
}

pub spec fn State.has_every_night(self, lines: [StatementLine], notice_id: Text) -> Bool {
  every date: Date {
    if @has_counted(date, notice_id) {
      any it in lines { it.date == date }
    }
  }
}

// Whether this absence is on a recorded night, and has that night's tally and its own place in it.
pub spec fn State.stands_at(self, date: Date, notice_id: Text, tally: Tally, place: Int) -> Bool {
  key = (date.day_number(), notice_id)
  @absences.row(key) is not none and @tally_of(key.0) == tally and @place(key) == place
}

spec fn State.ahead_of(self, key: AbsenceKey) -> [AbsenceKey] {
  opaque

  claim result.all_distinct(it => it)
  claim every other: AbsenceKey { result.has(other) == @is_ahead(other, key) }

  @absences.contents().keys().filter(other => other.0 == key.0 and other.1 < key.1)
}

spec fn State.is_ahead(self, other: AbsenceKey, key: AbsenceKey) -> Bool {
  other.0 == key.0 and other.1 < key.1 and @absences.row(other) is not none
}

// This doesn't visit the rows, so a statement takes no longer in a full harbor.
fn State.place_of(self, key: AbsenceKey) -> Size {
  claim result == @place(key)

  ahead = @absences.all().under(key.0).before(key)
  spec rows = ahead.rows_left()
  prove every other: AbsenceKey { rows.has(other) == @is_ahead(other, key) }
  proof pigeonhole(rows.keys(), it => it, @ahead_of(key))
  proof pigeonhole(@ahead_of(key), it => it, rows.keys())
  ahead.count()
}

fn State.queue(self, night: DayNumber) -> List<AbsenceKey> {
  claim result.size == @absences.count_under(night)
  claim every key: AbsenceKey {
    result.has(key) == (key.0 == night and @absences.row(key) is not none)
  }

  claim every i in 0..result.size { @place(result[i]) == i }

  keys = @absences.keys_in(:under(night))
  prove every key: AbsenceKey {
    keys.has(key) == (key.0 == night and @absences.row(key) is not none)
  }

  prove every i in 0..keys.size {
    every j in 0..i { keys[j].1 < keys[i].1 }
  }

  prove every i in 0..keys.size { @place(keys[i]) == i } by { @place_is_index(night, keys, i) }
  keys
}

fn State.queued_absences(self, night: Date) -> List<(Text, Absence)> {
  spec day = night.day_number()
  claim result.size == @absences.count_under(day)
  claim every i, (notice_id, absence) in result {
    @absences.row((day, notice_id)) == absence and @place((day, notice_id)) == i
  }

  @queue(night.day_number()).map(key => (key.1, @absences.get(key) else panic("it's in the queue")))
}

proof fn State.place_is_index(self, night: DayNumber, keys: [AbsenceKey], index: Int) {
  require 0 <= index < keys.size <= 1 << 50
  require every key: AbsenceKey {
    keys.has(key) == (key.0 == night and @absences.row(key) is not none)
  }

  require every i in 0..keys.size {
    every j in 0..i { keys[j].1 < keys[i].1 }
  }

  claim @place(keys[index]) == index

  // The keys before this one are ahead of it.
  prove every i in 0..index { @is_ahead(keys[i], keys[index]) }

  // The rest aren't, so each list fits inside the other.
  prove every i in index..keys.size { not @is_ahead(keys[i], keys[index]) }

  pigeonhole(keys[..index], it => it, @ahead_of(keys[index]))
  pigeonhole(@ahead_of(keys[index]), it => it, keys[..index])
}
