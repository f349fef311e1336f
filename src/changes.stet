// The edits that mutations make to the private rows. They check nothing, so a mutation first gives
// its own refusals, and rules.stet stops one that has missed a case.
part of state

pub fn State.put_notice(edit self, opened: OpenedNotice, take notice: Notice) {
  @notices.put(opened.id, Private(opened.owner_id, notice))
}

pub fn State.add_absence(edit self, night: Date, notice_id: Str, take absence: Absence) {
  @absences.insert((night.day_number(), notice_id), absence)
}

pub fn State.remove_absence(edit self, night: Date, notice_id: Str) {
  @absences.remove((night.day_number(), notice_id))
}

pub fn State.accept_absences(edit self, opened: OpenedNotice) {
  for key in @absences.all_with_key(it => it.notice, opened.id).keys() {
    absence = @absences.get(key) else continue
    @expect_open(key)
    if absence.owner_id != opened.owner_id { panic("a notice's nights are its owner's") }
    @absences.put(key, Absence { ..absence, is_accepted: true })
  }
}

pub fn State.remove_absences(edit self, opened: OpenedNotice) {
  for key in @absences.all_with_key(it => it.notice, opened.id).keys() {
    @expect_open(key)
    @absences.remove(key)
  }
}

// This is for the nights of a notice that's being decided.
fn State.expect_open(self, key: AbsenceKey) {
  if @nights.has(key.0) {
    panic("a night isn't recorded while a notice for it is waiting")
  }
}

pub fn State.put_night(edit self, date: Date, take night: Night) {
  @nights.put(date.day_number(), night)
}
