// The rules that every change has to follow, whichever mutation, job or sign-up made it. If one is
// broken, nothing is saved. `stet prove` shows that no mutation breaks one that has a
// `proved require`, and state.tests shows that each one refuses a bad change.
part of state

pub State is saved_state.Stored {
  keeps_members = true
  keeps_jobs = true
  staff_role = Role.staff.rank()  // The lowest rank for an export that takes `Staff`.

  fn rules(before: State, after: State, edit tx: saved_state.Tx) {
    // A new table won't compile until it's listed here.
    State { settings, names, berths, notices, absences, nights } = after
    is_staff = tx.role >= Role.staff.rank()

    only_own_name = names.all_changes(before.names, (member_id, _, _) => member_id == tx.user_id)
    tx.guard_rule("only a harbormaster can set someone else's name", only_own_name or is_staff)

    office_sets_terms = is_staff or settings == before.settings
    kept_settings = tx.keeps_rule("only a harbormaster changes the settings", office_sets_terms)
    proved require kept_settings

    office_gives_berths = berths.all_changes(before.berths, (_, _, _) => is_staff)
    kept_berths = tx.keeps_rule("only a harbormaster gives out berths", office_gives_berths)
    proved require kept_berths

    notices_stay = notices.all_changes(before.notices, (_, old_row, new_row) => {
      keeps_request(old_row, new_row, tx)
    })

    kept_notices = tx.keeps_rule("a notice stays as its owner handed it in", notices_stay)
    proved require kept_notices

    decided_once = notices.all_changes(before.notices, (_, old_row, new_row) => {
      decision = decision_on(new_row)
      decision == decision_on(old_row)
        or (is_staff and decision_on(old_row) is none and decision?.by == tx.user_id)
    })

    kept_decisions = tx.keeps_rule("a harbormaster decides a notice, once", decided_once)
    proved require kept_decisions

    not_self_accepted = absences.all_changes(before.absences, (_, old_row, new_row) => {
      new_row?.is_accepted != true
        or old_row?.is_accepted == true
        or (is_staff and new_row?.owner_id != tx.user_id)
    })

    kept_acceptance =
      tx.keeps_rule("a harbormaster accepts nights, but not their own", not_self_accepted)
    proved require kept_acceptance

    only_own_nights = absences.all_new_values(
      before.absences,
      it => it.owner_id,
      id => id == tx.user_id,
    ) and absences.all_old_rows(before.absences, it => is_staff or it.owner_id == tx.user_id)
    kept_own_nights = tx.keeps_rule("no owner adds or withdraws another's nights", only_own_nights)
    proved require kept_own_nights

    no_queue_jumping = absences.all_changes(before.absences, (key, old_row, _) => {
      old_row is not none or (not before.notices.has(key.1) and notices.has(key.1))
    })

    kept_queue = tx.keeps_rule("a night only comes with a new notice", no_queue_jumping)
    proved require kept_queue

    today = before.today(tx.now).day_number()
    in_time = absences.all_changes(before.absences, (key, old_row, _) => {
      old_row is not none or (key.0 >= today)
    })

    kept_in_time = tx.keeps_rule("a night is handed in before it has passed", in_time)
    proved require kept_in_time

    own_berth = absences.all_new_values(
      before.absences,
      it => (it.owner_id, it.berth),
      ((owner_id, berth)) => berths.get(owner_id)?.name == berth,
    )
    kept_own_berth = tx.keeps_rule("a night is for its owner's berth", own_berth)
    proved require kept_own_berth

    stays_closed =
      absences.all_changes(before.absences, (key, _, _) => not before.nights.has(key.0))
    kept_closed = tx.keeps_rule("who was away can't change once a night is recorded", stays_closed)
    proved require kept_closed

    is_ready = nights.all_changes(before.nights, (night, old_row, _) => {
      old_row is not none or (night <= today and absences.count_by(it => it.waiting, night) == 0)
    })

    kept_ready = tx.keeps_rule("a night isn't recorded early, or while a notice waits", is_ready)
    proved require kept_ready

    is_signed = nights.all_changes(before.nights, (_, old_row, new_row) => {
      night = new_row else return false
      is_staff and night.entry.by == tx.user_id and night.replaced == (old_row?.entries() else [])
    })

    kept_entries = tx.keeps_rule("a harbormaster signs each entry, and none is lost", is_signed)
    proved require kept_entries
  }
}

fn contents(stored: Private<Notice>) -> Notice {
  stored.read(private_rows.read_as(stored.owner)) else panic("that's its owner")
}

fn decision_on(row: Private<Notice>?) -> Decision? { contents(try row).decision }

// A notice is added by its owner, with the true time, and is never reworded or removed. Only a
// harbormaster adds to it.
fn keeps_request(old_row: Private<Notice>?, new_row: Private<Notice>?, tx: saved_state.Tx) -> Bool {
  stored = new_row else return false
  request = contents(stored).request
  earlier = old_row else return stored.owner == tx.user_id and request.handed_in_at == tx.now
  tx.role >= Role.staff.rank()
    and stored.owner == earlier.owner
    and request == contents(earlier).request
}
