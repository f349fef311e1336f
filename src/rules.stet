// The rules that every change has to follow, whichever mutation, job or sign-up made it. If one is
// broken, nothing is saved. `stet prove` shows that no mutation breaks one that has a
// `proved require`, and state.tests shows that each one refuses a bad change.
//
// Each section begins with its rules, and then has the checks that they call.
part of state

pub State is saved_state.Stored {
  keeps_members = true
  keeps_jobs = true
  staff_role = Role.staff.rank()  // The lowest rank for an export that takes `Staff`.

  fn rules(before: State, after: State, edit tx: saved_state.Tx) {
    // A new table won't compile until it's listed here, so that it isn't left without a rule.
    State {
      settings: _,
      names: _,
      berths: _,
      notices: _,
      absences: _,
      losses: _,
      nights: _,
      terms_changes: _,
      payouts: _,
    } = after

    author = Author { id: tx.user_id, is_staff: tx.role >= Role.staff.rank(), now: tx.now }
    people_rules(before, after, author, edit tx)
    settings_rules(before, after, author, edit tx)
    notice_rules(before, after, author, edit tx)
    absence_rules(before, after, author, edit tx)
    recording_rules(before, after, author, edit tx)
    own_night_rules(before, after, author, edit tx)
    payout_rules(before, after, author, edit tx)

    // No mutation runs into the invariants below.
    if not tx.skips_proof {
      proved require if before.is_valid() { after.is_valid() }
    }
  }

  // These also run when a new release starts, on all of the rows that it finds.
  fn invariants(before: State, after: State, edit checks: saved_state.Checks) {
    checks.guard_rule("a night agrees with its notice", nights_fit_notices(before, after))
    checks.guard_rule("a notice agrees with its nights", notices_fit_nights(before, after))
    checks.guard_rule("no notice is accepted by its owner", none_self_accepted(before, after))
    checks.guard_rule("only accepted nights are recorded", recorded_are_accepted(before, after))
    checks.guard_rule("the harbor's time zone is known", has_known_zone(before, after))

    // At a start every row is new. The search only finds the last line's proof with this step.
    prove every key: AbsenceKey {
      if checks.have_passed()
          and before.absences.row(key) is none
          and after.absences.row(key) is some(absence) {
        absence.is_accepted or after.nights.row(key.0) is none
      }
    }

    proved require if before.is_valid() and checks.have_passed() { after.is_valid() }
  }
}

// Who is making the change, and when.
data Author { id: Text, is_staff: Bool, now: Moment }

fn Author.has_signed(self, signature: Signature?) -> Bool {
  signature?.by == @id and signature?.at == @now
}

// ## Names and berths

fn people_rules(before: State, after: State, author: Author, edit tx: saved_state.Tx) {
  own_name = after.names.all_changes(before.names, (member_id, _, _) => member_id == author.id)
  tx.guard_rule("only a harbormaster can set someone else's name", own_name or author.is_staff)

  same_berths = after.berths.all_changes(before.berths, (_, _, _) => false)
  only_staff_give_berths =
    tx.keeps_rule("only a harbormaster gives out berths", same_berths or author.is_staff)
  proved require only_staff_give_berths
}

// ## Settings

fn settings_rules(before: State, after: State, author: Author, edit tx: saved_state.Tx) {
  same_settings = after.settings == before.settings
  only_staff_change_settings =
    tx.keeps_rule("only a harbormaster changes the settings", same_settings or author.is_staff)
  proved require only_staff_change_settings

  terms_are_kept = tx.keeps_rule(
    "a harbormaster signs each change of terms, and none is lost",
    terms_stay(before, after, author),
  )
  proved require terms_are_kept

  terms_are_not_backdated = tx.keeps_rule(
    "new terms apply from the night of the date on which they're saved",
    terms_begin_tonight(before, after, author),
  )
  proved require terms_are_not_backdated

  same_currency = after.settings?.currency == before.settings?.currency
  credit_keeps_currency = tx.keeps_rule(
    "credit that has been earned keeps its currency",
    same_currency or not before.has_any_rebate(),
  )
  proved require credit_keeps_currency

  payouts_keep_currency =
    tx.keeps_rule("a payout keeps its currency", same_currency or after.payouts.size() == 0)
  proved require payouts_keep_currency
}

fn terms_stay(before: State, after: State, author: Author) -> Bool {
  keeps_first = match (before.settings, after.settings) {
    (some(earlier), some(later)) =>
      later.first_terms == earlier.first_terms and later.first_signature == earlier.first_signature
    (some(_), none) => false
    (none, some(first)) => author.has_signed(first.first_signature)
    (none, none) => true
  }

  keeps_first
    and after.terms_changes.all_changes(before.terms_changes, (number, old_row, new_row) => {
      old_row is none
        and number == before.terms_changes.size()
        and author.is_staff
        and author.has_signed(new_row?.signature)
    })
}

// That's by the time zone that's saved with them.
fn terms_begin_tonight(before: State, after: State, author: Author) -> Bool {
  after.terms_changes.all_new_values(
    before.terms_changes,
    change => change.first_night,
    night => night == after.today(author.now).day_number(),
  )
}

// ## Notices

fn notice_rules(before: State, after: State, author: Author, edit tx: saved_state.Tx) {
  notices_are_kept =
    tx.keeps_rule("a notice stays as its owner handed it in", notices_stay(before, after, author))
  proved require notices_are_kept

  only_owners_add_to_trips =
    tx.keeps_rule("only its owner adds to a trip", joins_own_trip(before, after))
  proved require only_owners_add_to_trips

  // This is only guarded, since a proof knows nothing about the order of `new_id`'s ids.
  tx.guard_rule("a new notice goes to the back of the queue", joins_the_back(before, after))

  tx.guard_rule("an owner's notices in a year are limited", within_limit(before, after, author))

  decisions_are_final =
    tx.keeps_rule("a harbormaster decides a notice, once", decided_once(before, after, author))
  proved require decisions_are_final

  strikes_are_kept = tx.keeps_rule(
    "a harbormaster signs each strike, and none is lost",
    strikes_stay(before, after, author),
  )
  proved require strikes_are_kept
}

// A notice is added by its owner, with the true time, and is never reworded or removed. Only a
// harbormaster adds to it.
fn notices_stay(before: State, after: State, author: Author) -> Bool {
  after.notices.all_changes(before.notices, (_, old_row, new_row) => {
    stored = new_row else return false
    request = contents(stored).request
    earlier = old_row else return stored.owner == author.id and request.handed_in_at == author.now
    author.is_staff and stored.owner == earlier.owner and request == contents(earlier).request
  })
}

fn joins_own_trip(before: State, after: State) -> Bool {
  after.notices.all_changes(before.notices, (_, old_row, new_row) => {
    (none, some(stored)) = (old_row, new_row) else return true
    change = contents(stored).request.change else return true
    original = before.notices.get(change.trip_id) else return false
    original.owner == stored.owner and contents(original).request.change is none
  })
}

fn joins_the_back(before: State, after: State) -> Bool {
  after.notices.all_changes(before.notices, (id, old_row, _) => {
    old_row is not none or before.notices.all().after(id).count() == 0
  })
}

fn within_limit(before: State, after: State, author: Author) -> Bool {
  after.notices.all_new_values(
    before.notices,
    stored => stored.owner,
    owner_id => {
      owned = after.notices.all_with_key(it => it.owner, owner_id).values()
      owned.count(it => contents(it).is_within_a_year_of(author.now)) <= max_yearly_notices
    },
  )
}

fn decided_once(before: State, after: State, author: Author) -> Bool {
  after.notices.all_changes(before.notices, (_, old_row, new_row) => {
    (earlier, decision) = (decision_on(old_row), decision_on(new_row))
    is_signed = author.has_signed(decision?.signature)
    decision == earlier or (author.is_staff and earlier is none and is_signed)
  })
}

fn decision_on(row: Private<Notice>?) -> Decision? { contents(try row).decision }

fn strikes_stay(before: State, after: State, author: Author) -> Bool {
  after.notices.all_changes(before.notices, (_, old_row, new_row) => {
    (earlier, strikes) = (strikes_on(old_row), strikes_on(new_row))
    earlier.all(it => strikes.has(it))
      and strikes.all(
        it => earlier.has(it) or (author.is_staff and author.has_signed(it.signature))
      )
  })
}

fn strikes_on(row: Private<Notice>?) -> List<Strike> { contents(row else return []).struck }

// ## Absences

fn absence_rules(before: State, after: State, author: Author, edit tx: saved_state.Tx) {
  // The proof of this one rests on the stored rows being valid, which the invariants see to.
  is_fairly_accepted = accepted_by_another(before, after, author)
  tx.guard_rule("a harbormaster accepts nights, but not their own", is_fairly_accepted)
  if not tx.skips_proof {
    proved require if before.is_valid() { is_fairly_accepted }
  }

  others_nights_are_untouched = tx.keeps_rule(
    "no owner adds or withdraws another's nights",
    only_own_nights(before, after, author),
  )
  proved require others_nights_are_untouched

  nights_go_for_a_reason =
    tx.keeps_rule("no night is lost without a reason", withdrawn_or_taken(before, after, author))
  proved require nights_go_for_a_reason

  losses_are_kept = tx.keeps_rule(
    "a loss is saved as it happens, and for good",
    losses_are_true(before, after, author),
  )
  proved require losses_are_kept

  nights_are_for_own_berth =
    tx.keeps_rule("a night is for its owner's berth", only_own_berth(before, after))
  proved require nights_are_for_own_berth

  no_night_jumps_the_queue =
    tx.keeps_rule("a night only comes with a new notice", comes_with_new_notice(before, after))
  proved require no_night_jumps_the_queue

  no_night_comes_late =
    tx.keeps_rule("a night is handed in before it has passed", in_time(before, after, author))
  proved require no_night_comes_late
}

fn accepted_by_another(before: State, after: State, author: Author) -> Bool {
  after.absences.all_changes(before.absences, (_, old_row, new_row) => {
    new_row?.is_accepted != true
      or old_row?.is_accepted == true
      or (author.is_staff and new_row?.owner_id != author.id)
  })
}

fn only_own_nights(before: State, after: State, author: Author) -> Bool {
  after.absences.all_new_values(before.absences, it => it.owner_id, id => id == author.id)
    and after.absences.all_old_rows(
      before.absences,
      it => author.is_staff or it.owner_id == author.id,
    )
}

// Its owner withdrew it, or can see why it went: it's saved as a loss, or was struck.
fn withdrawn_or_taken(before: State, after: State, author: Author) -> Bool {
  after.absences.all_changes(before.absences, (key, old_row, new_row) => {
    absence = old_row else return true
    new_row is not none
      or absence.owner_id == author.id
      or after.losses.has(key)
      or is_struck(key.0, after.notices.get(key.1))
  })
}

fn is_struck(night: DayNumber, row: Private<Notice>?) -> Bool {
  contents(row else return false).has_struck(Date.from_day_number(night))
}

// A loss is of a night that this very change takes: its notice is returned, or the berth is
// released before it has passed. So one that its owner has withdrawn is never put down to a
// harbormaster.
fn losses_are_true(before: State, after: State, author: Author) -> Bool {
  today = before.today(author.now).day_number()
  after.losses.all_changes(before.losses, (key, old_row, new_row) => {
    (none, some(loss)) = (old_row, new_row) else return false
    absence = before.absences.get(key) else return false
    author.is_staff and not after.absences.has(key) and match loss {
      :returned => is_returned(after.notices.get(key.1))
      :released(signature) =>
        author.has_signed(signature) and key.0 >= today and not after.berths.has(absence.owner_id)
    }
  })
}

fn is_returned(row: Private<Notice>?) -> Bool { decision_on(row)?.verdict is some(:returned(_)) }

fn only_own_berth(before: State, after: State) -> Bool {
  after.absences.all_new_values(
    before.absences,
    it => (it.owner_id, it.berth),
    ((owner_id, berth)) => after.berths.get(owner_id)?.name == berth,
  )
}

// A night that was added to an old notice would take that notice's place in the queue.
fn comes_with_new_notice(before: State, after: State) -> Bool {
  after.absences.all_changes(before.absences, (key, old_row, _) => {
    old_row is not none or (not before.notices.has(key.1) and after.notices.has(key.1))
  })
}

fn in_time(before: State, after: State, author: Author) -> Bool {
  today = before.today(author.now).day_number()
  after.absences.all_changes(
    before.absences,
    (key, old_row, _) => old_row is not none or key.0 >= today,
  )
}

// ## Recorded nights

fn recording_rules(before: State, after: State, author: Author, edit tx: saved_state.Tx) {
  // The proof of this one rests on the stored rows being valid, which the invariants see to.
  is_closed = stays_closed(before, after)
  tx.guard_rule("who was away can't change once a night is recorded", is_closed)
  if not tx.skips_proof {
    proved require if before.is_valid() { is_closed }
  }

  no_night_closes_early = tx.keeps_rule(
    "a night isn't recorded early, or while a notice waits",
    recorded_when_ready(before, after, author),
  )
  proved require no_night_closes_early

  entries_are_kept = tx.keeps_rule(
    "a harbormaster signs each entry, and none is lost",
    entries_stay(before, after, author),
  )
  proved require entries_are_kept

  entries_have_right_terms = tx.keeps_rule(
    "a night is recorded with its date's terms, and corrected with its own or today's",
    entries_have_terms(before, after),
  )
  proved require entries_have_right_terms
}

fn stays_closed(before: State, after: State) -> Bool {
  after.absences.all_changes(before.absences, (key, _, _) => not before.nights.has(key.0))
}

fn recorded_when_ready(before: State, after: State, author: Author) -> Bool {
  clock = before.clock(author.now)
  today = clock.date.day_number()
  after.nights.all_changes(before.nights, (night, old_row, _) => {
    has_begun = night < today or (night == today and clock.time.hour >= 17)
    old_row is not none or (has_begun and after.absences.count_by(it => it.waiting, night) == 0)
  })
}

fn entries_stay(before: State, after: State, author: Author) -> Bool {
  after.nights.all_changes(before.nights, (_, old_row, new_row) => {
    night = new_row else return false
    author.is_staff
      and author.has_signed(night.entry.signature)
      and night.replaced == (old_row?.entries() else [])
  })
}

// No date has terms until the harbor is set up, so no night can be recorded before then.
fn entries_have_terms(before: State, after: State) -> Bool {
  after.nights.all_changes(before.nights, (night, old_row, new_row) => {
    terms = new_row?.entry.terms else return true
    earlier = old_row else return before.terms_on(night) == terms
    earlier.entry.terms == terms or before.current_terms() == terms
  })
}

// ## A harbormaster's own nights

fn own_night_rules(before: State, after: State, author: Author, edit tx: saved_state.Tx) {
  entries_are_impartial = tx.keeps_rule(
    "nobody records or corrects a night that they share in",
    entered_by_another(before, after, author),
  )
  proved require entries_are_impartial

  strikes_are_impartial = tx.keeps_rule(
    "nobody strikes another owner from a night that they share in",
    struck_by_another(before, after, author),
  )
  proved require strikes_are_impartial
}

fn entered_by_another(before: State, after: State, author: Author) -> Bool {
  after.nights.all_changes(before.nights, (night, _, _) => not after.shares_in(author.id, night))
}

fn struck_by_another(before: State, after: State, author: Author) -> Bool {
  after.notices.all_changes(before.notices, (_, old_row, new_row) => {
    earlier = strikes_on(old_row)
    new_row?.owner == author.id or strikes_on(new_row).all(it => {
      earlier.has(it) or not before.shares_in(author.id, it.night.day_number())
    })
  })
}

// ## Payouts

fn payout_rules(before: State, after: State, author: Author, edit tx: saved_state.Tx) {
  payouts_are_kept = tx.keeps_rule(
    "a harbormaster signs each payout, and none is changed or lost",
    payouts_stay(before, after, author),
  )
  proved require payouts_are_kept

  cancellations_are_final =
    tx.keeps_rule("a harbormaster cancels a payment, once", canceled_once(before, after, author))
  proved require cancellations_are_final

  last_nights_are_in_order = tx.keeps_rule(
    "a payout's last night has passed, and isn't before the previous one's",
    payouts_move_on(before, after, author),
  )
  proved require last_nights_are_in_order

  payments_are_due =
    tx.keeps_rule("a payout pays someone, and each just what's due", pays_dues(before, after))
  proved require payments_are_due

  payments_are_impartial = tx.keeps_rule(
    "nobody makes or cancels a payment to themselves",
    paid_by_another(before, after, author),
  )
  proved require payments_are_impartial
}

fn payouts_stay(before: State, after: State, author: Author) -> Bool {
  after.payouts.all_changes(before.payouts, (number, old_row, new_row) => {
    payout = new_row else return false
    if old_row is some(earlier) { return is_as_made(payout, earlier) }
    number == before.payouts.size() + 1 and author.is_staff and author.has_signed(payout.signature)
  })
}

// Whether they differ in nothing but cancellations.
fn is_as_made(payout: Payout, earlier: Payout) -> Bool {
  Payout { ..payout, payments: earlier.payments } == earlier
    and earlier.payments.all((id, _) => payout.payments.has(id))
    and payout.payments.all((id, it) => {
      earlier.payments.get(id) is some(was)
        and Payment { ..it, cancellation: was.cancellation } == was
    })
}

fn canceled_once(before: State, after: State, author: Author) -> Bool {
  after.payouts.all_changes(before.payouts, (_, old_row, new_row) => {
    payout = new_row else return true
    payout.payments.all((id, it) => {
      was = old_row?.payments.get(id) else return it.cancellation is none
      is_signed = author.is_staff and author.has_signed(it.cancellation?.signature)
      it.cancellation == was.cancellation or (was.cancellation is none and is_signed)
    })
  })
}

fn payouts_move_on(before: State, after: State, author: Author) -> Bool {
  after.payouts.all_new_values(
    before.payouts,
    payout => payout.last_night,
    night => (before.paid_through() else night) <= night < before.today(author.now).day_number(),
  )
}

fn pays_dues(before: State, after: State) -> Bool {
  after.payouts.all_changes(before.payouts, (_, old_row, new_row) => {
    (none, some(payout)) = (old_row, new_row) else return true
    dues = before.dues(payout.last_night)
    not payout.payments.is_empty() and payout.payments.all((id, it) => dues.get(id) == it.amount)
  })
}

fn paid_by_another(before: State, after: State, author: Author) -> Bool {
  after.payouts.all_changes(before.payouts, (_, old_row, new_row) => {
    new_row?.payments.get(author.id) == old_row?.payments.get(author.id)
  })
}
