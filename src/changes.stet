// The edits that mutations make to the private rows. They refuse nothing, so a mutation first gives
// its own refusals, and rules.stet stops one that has missed a case.
part of state

// The notice has no nights until they're added.
pub fn State.add_notice(edit self, id: Str, owner_id: Str, request: Request) -> OpenedNotice {
  claim if (old self).is_valid() { @is_valid() }
  claim @notices.differs_only_at(old @notices, id) and (old @notices).row(id) is none
  claim @notices.row(id) is some(stored)
    and stored.owner == owner_id
    and contents(stored).request.handed_in_at == request.handed_in_at
    and identical(contents(stored).request.change, request.change)
    and contents(stored).decision is none
    and contents(stored).struck.is_empty()
  claim @is_trips_notice(id, owner_id, request.change?.trip_id else id)

  notice = Notice { request }
  @notices.insert(id, Private(owner_id, notice))
  OpenedNotice { id, owner_id, notice }
}

pub fn State.add_absence(edit self, opened: OpenedNotice, night: DayNumber, berth: BerthName) {
  spec request = opened.notice.request
  claim if (old self).is_valid()
      and (old self).is_current(opened)
      and opened.notice == Notice { request }
      and request.asks_for(night)
      and @nights.row(night) is none {
    @is_valid()
  }

  @absences.insert((night, opened.id), Absence { owner_id: opened.owner_id, berth })
}

pub fn State.remove_absence(edit self, night: Date, notice_id: Str) {
  @absences.remove((night.day_number(), notice_id))
}

// Whether all that has happened to the absences is that some of this owner's have gone.
pub spec fn State.has_only_dropped(self, earlier: State, owner_id: Text) -> Bool {
  every key: AbsenceKey {
    @absences.row(key) == earlier.absences.row(key)
      or (@absences.row(key) is none and earlier.absences.row(key)?.owner_id == owner_id)
  }
}

// Whether each night that has gone is newly saved with this loss, and no other night is.
spec fn State.has_saved_losses(self, earlier: State, loss: Loss) -> Bool {
  every key: AbsenceKey {
    if earlier.absences.row(key) is not none and @absences.row(key) is none {
      earlier.losses.row(key) is none and @losses.row(key) == loss
    } else {
      @losses.row(key) == earlier.losses.row(key)
    }
  }
}

// Saves the decision, along with what it does to the notice's nights.
pub fn State.decide(edit self, opened: OpenedNotice, decision: Decision) {
  claim if (old self).is_valid()
      and (old self).is_current(opened)
      and opened.notice.decision is none
      and (decision.verdict is :returned(_) or decision.signature.by != opened.owner_id) {
    @is_valid()
  }

  // Just this notice's nights are accepted or go.
  claim @has_settled(old self, opened.id, decision.verdict)
  claim @has_saved_losses(old self, :returned)
  claim @notices.differs_only_at(old @notices, opened.id)
  claim @notices.row(opened.id) is some(stored)
    and stored.owner == opened.owner_id
    and contents(stored).request == opened.notice.request
    and contents(stored).decision == decision
    and contents(stored).struck == opened.notice.struck

  proof accepted_nights_fit(opened.owner_id, opened.notice, decision)
  @notices.put(opened.id, Private(opened.owner_id, Notice { ..opened.notice, decision }))
  @settle_nights(opened.id, decision.verdict)
}

pub fn State.strike(edit self, opened: OpenedNotice, night: Date, signature: Signature) {
  claim if (old self).is_valid() and (old self).is_current(opened) { @is_valid() }
  claim is_struck(night.day_number(), @notices.row(opened.id))
  claim @notices.differs_only_at(old @notices, opened.id)
  claim @notices.row(opened.id) is some(stored)
    and stored.owner == opened.owner_id
    and contents(stored).request == opened.notice.request
    and contents(stored).decision == opened.notice.decision
    and contents(stored).struck == opened.notice.struck + [Strike { night, signature }]

  proof time.epoch_day_round_trip(night)
  @remove_absence(night, opened.id)
  notice = Notice { ..opened.notice, struck: opened.notice.struck + [Strike { night, signature }] }
  proof other_nights_still_fit(opened.owner_id, opened.notice, night, notice)
  @notices.put(opened.id, Private(opened.owner_id, notice))
}

pub spec fn State.is_current(self, opened: OpenedNotice) -> Bool {
  @notices.row(opened.id) is some(stored)
    and identical(stored, Private(opened.owner_id, opened.notice))
}

fn State.settle_nights(edit self, notice_id: Str, verdict: Verdict) {
  spec earlier = old @absences
  claim @has_settled(old self, notice_id, verdict) and @has_saved_losses(old self, :returned)

  keys = @absences.all_with_key(it => it.notice, notice_id).keys()
  for done, key in keys {
    invariant @has_saved_losses(old self, :returned)
    invariant every other: AbsenceKey {
      @absences.row(other)
        == if keys[..done].has(other) {
          settled(earlier.row(other), verdict)
        } else {
          earlier.row(other)
        }
    }

    absence = @absences.get(key) else continue
    match verdict {
      :accepted => @absences.put(key, Absence { ..absence, is_accepted: true })
      :returned(_) => @take_night(key, :returned)
    }
  }
}

fn State.take_night(edit self, key: AbsenceKey, loss: Loss) {
  @absences.remove(key)
  @losses.insert(key, loss)
}

spec fn State.has_settled(self, earlier: State, notice_id: Text, verdict: Verdict) -> Bool {
  every key: AbsenceKey {
    was = earlier.absences.row(key)
    @absences.row(key) == if key.1 == notice_id { settled(was, verdict) } else { was }
  }
}

spec fn settled(row: Absence?, verdict: Verdict) -> Absence? {
  if verdict is :accepted and row is some(absence) {
    Absence { ..absence, is_accepted: true }
  } else {
    none
  }
}

// An owner's berth is empty when they're away, whichever berth that is by then.
pub fn State.move_berth(edit self, owner_id: Str, berth: Berth, now: Moment) {
  // No night comes or goes.
  claim every key: AbsenceKey {
    (@absences.row(key) is none) == ((old @absences).row(key) is none)
  }

  @berths.put(owner_id, berth)
  for key in @coming_absences(owner_id, now) {
    if @absences.get(key) is some(absence)
        and absence.owner_id == owner_id
        and not @nights.has(key.0) {
      @absences.put(key, Absence { ..absence, berth: berth.name })
    }
  }
}

// The berth's next owner may hand in the same nights, so the last one's have to go.
pub fn State.release_berth(edit self, owner_id: Str, signature: Signature) {
  spec tonight = (old self).today(signature.at).day_number()
  claim @berths.row(owner_id) is none and @has_only_dropped(old self, owner_id)
  claim every key: AbsenceKey {
    if key.0 < tonight or @nights.row(key.0) is not none {
      @absences.row(key) == (old @absences).row(key)
    }
  }

  claim @has_saved_losses(old self, :released(signature))

  @berths.remove(owner_id)
  for key in @coming_absences(owner_id, signature.at) {
    if not @nights.has(key.0) { @take_night(key, :released(signature)) }
  }
}

// An owner's absences from tonight on.
fn State.coming_absences(self, owner_id: Text, now: Moment) -> List<AbsenceKey> {
  claim every key in result {
    key.0 >= @today(now).day_number() and @absences.row(key)?.owner_id == owner_id
  }

  tonight = @today(now).day_number()
  keys = @absences.all_by(it => it.owner).under(owner_id).keys()
  prove every key in keys { @absences.row(key)?.owner_id == owner_id }
  keys.filter(key => key.0 >= tonight)
}

pub fn State.put_night(edit self, date: Date, take night: Night) {
  @nights.put(date.day_number(), night)
}
