// How the rows that earlier versions saved are read. old_data.tests starts on such rows.
part of state

// A strike was just its night.
pub Strike is store.Row {
  version = 2
  fn upgrade(take night: Date) -> Strike { Strike { night, signature: none } }
}

// A decision and an entry had their signature as two loose fields.
data DecisionV1 { verdict: Verdict, by: Text, at: Moment }
data EntryV1 { visitors: Boats, terms: Terms, by: Text, at: Moment }

pub DecisionV1 is store.Row
pub EntryV1 is store.Row

pub Decision is store.Row {
  version = 2
  fn upgrade(take old: DecisionV1) -> Decision {
    Decision { verdict: old.verdict, signature: Signature { by: old.by, at: old.at } }
  }
}

pub Entry is store.Row {
  version = 2
  fn upgrade(take old: EntryV1) -> Entry {
    Entry {
      visitors: old.visitors,
      terms: old.terms,
      signature: Signature { by: old.by, at: old.at },
    }
  }
}
