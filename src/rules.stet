// The rules that every change has to follow, whichever mutation, job or sign-up made it. If one is
// broken, nothing is saved. `stet prove` shows that no mutation breaks one that has a
// `proved require`, and state.tests shows that each one refuses a bad change.
part of state

pub State is saved_state.Stored {
  keeps_members = true
  keeps_jobs = true
  staff_role = Role.staff.rank()  // The lowest rank for an export that takes `Staff`.

  fn rules(before: State, after: State, edit tx: saved_state.Tx) {
    // A new table won't compile until it's listed here.
    State { settings, names, berths } = after
    is_staff = tx.role >= Role.staff.rank()

    only_own_name = names.all_changes(before.names, (member_id, _, _) => member_id == tx.user_id)
    tx.guard_rule("only a harbormaster can set someone else's name", only_own_name or is_staff)

    office_sets_terms = is_staff or settings == before.settings
    kept_settings = tx.keeps_rule("only a harbormaster changes the settings", office_sets_terms)
    proved require kept_settings

    office_gives_berths = berths.all_changes(before.berths, (_, _, _) => is_staff)
    kept_berths = tx.keeps_rule("only a harbormaster gives out berths", office_gives_berths)
    proved require kept_berths
  }
}
