// The harbor's terms over time.
part of state

// The terms that were saved last. They're none until the harbor is set up.
pub fn State.current_terms(self) -> Terms? {
  settings = try @settings
  @terms_changes.get(@terms_changes.size() - 1)?.terms else settings.first_terms
}

// The terms that a night is first recorded with: the last that were saved on or before its date, or
// else the harbor's first.
pub fn State.terms_on(self, night: DayNumber) -> Terms? {
  claim if @settings is some(settings) {
    (result == settings.first_terms and @has_none_for(night, 0))
      or any number in 0..@terms_changes.size() {
        @terms_changes.row(number) is some(change)
          and change.first_night <= night
          and result == change.terms
          and @has_none_for(night, number + 1)
      }
  } else {
    result is none
  }

  settings = try @settings
  for number in reverse 0..@terms_changes.size() {
    change = @terms_changes.get(number) else panic("the changes are numbered without a gap")
    if change.first_night <= night { return change.terms }
  }

  settings.first_terms
}

// Whether every change from this one on begins after the night.
spec fn State.has_none_for(self, night: DayNumber, first: Int) -> Bool {
  every number in first..@terms_changes.size() {
    @terms_changes.row(number) is some(change) and change.first_night > night
  }
}

pub fn State.change_terms(edit self, terms: Terms, signature: Signature) {
  require @settings is not none

  // New terms are for tonight and every later night, and never reach back to an earlier one.
  spec tonight = (old self).today(signature.at).day_number()
  claim every night: DayNumber {
    if (old self).terms_on(night) returns earlier and @terms_on(night) returns later {
      later == if night < tonight { earlier } else { some(terms) }
    }
  }

  first_night = @today(signature.at).day_number()
  @terms_changes.insert(@terms_changes.size(), TermsChange { terms, first_night, signature })
}
