// The edits that mutations make to the private rows. They refuse nothing, so a mutation first gives
// its own refusals, and rules.stet stops one that has missed a case.
part of state

pub fn State.put_notice(edit self, opened: OpenedNotice, take notice: Notice) {
  @notices.put(opened.id, Private(opened.owner_id, notice))
}

pub fn State.add_absence(edit self, night: Date, notice_id: Str, take absence: Absence) {
  @absences.insert((night.day_number(), notice_id), absence)
}

pub fn State.remove_absence(edit self, night: Date, notice_id: Str) {
  @absences.remove((night.day_number(), notice_id))
}

pub fn State.accept_absences(edit self, opened: OpenedNotice) {
  for key in @absences.all_with_key(it => it.notice, opened.id).keys() {
    absence = @absences.get(key) else continue
    @expect_open(key)
    if absence.owner_id != opened.owner_id { panic("a notice's nights are its owner's") }
    @absences.put(key, Absence { ..absence, is_accepted: true })
  }
}

pub fn State.remove_absences(edit self, opened: OpenedNotice) {
  for key in @absences.all_with_key(it => it.notice, opened.id).keys() {
    @expect_open(key)
    @absences.remove(key)
  }
}

// A notice that's being decided has no recorded night. A proof starts from any rows at all, so it
// only knows that if it's tested here.
fn State.expect_open(self, key: AbsenceKey) {
  if @nights.has(key.0) {
    panic("a night isn't recorded while a notice for it is waiting")
  }
}

// An owner's berth is empty when they're away, whichever berth that is by then.
pub fn State.move_berth(edit self, owner_id: Str, berth: Berth, now: Moment) {
  @berths.put(owner_id, berth)
  for key in @coming_absences(owner_id, now) {
    if @absences.get(key) is some(absence)
        and absence.owner_id == owner_id
        and not @nights.has(key.0) {
      @absences.put(key, Absence { ..absence, berth: berth.name })
    }
  }
}

// The berth's next owner may hand in the same nights, so the last one's have to go.
pub fn State.release_berth(edit self, owner_id: Str, now: Moment) {
  @berths.remove(owner_id)
  for key in @coming_absences(owner_id, now) {
    if not @nights.has(key.0) { @absences.remove(key) }
  }
}

// An owner's absences from tonight on.
fn State.coming_absences(self, owner_id: Text, now: Moment) -> List<AbsenceKey> {
  tonight = @today(now).day_number()
  @absences.all_by(it => it.owner).under(owner_id).keys().filter(key => key.0 >= tonight)
}

pub fn State.put_night(edit self, date: Date, take night: Night) {
  @nights.put(date.day_number(), night)
}
