// The harbor's terms over time.
part of state

// The terms that were saved last. They're none until the harbor is set up.
pub fn State.current_terms(self) -> Terms? {
  settings = try @settings
  @terms_changes.get(@terms_changes.size() - 1)?.terms else settings.first_terms
}

pub fn State.change_terms(edit self, terms: Terms, signature: Signature) {
  first_night = @today(signature.at).day_number()
  @terms_changes.insert(@terms_changes.size(), TermsChange { terms, first_night, signature })
}
