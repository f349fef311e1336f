// Who may see what. Queries and mutations get their rows from these functions, and don't test the
// user themselves. One that takes `Staff` can only be called for a harbormaster.
part of state

// ## Berths

pub fn State.own_berth(self, user: User) -> Berth? { @berths.get(user.id) }

pub fn State.berth_of(self, _staff: Staff, owner_id: Str) -> Berth? { @berths.get(owner_id) }

// Returns the id of the berth's owner. "a1" is the same berth as "A1".
pub fn State.holder_of(self, _staff: Staff, berth_name: Str) -> Text? {
  @berths.find(it => it.name, unicode.name_key(berth_name))?.0
}
