// The harbormaster says who has which berth.
import calls { Edit, Seen }
import server/backend { Staff, Tx }
import ../share/wording
import ./account
import ./roles { Role }
import ./state { BerthName, BoatName, database, Signature, State }

pub data Berth { name: BerthName, boat: BoatName }

pub fn shown(saved: state.Berth?) -> Berth? {
  saved.map(berth => Berth { name: berth.name, boat: berth.boat })
}

// Someone who has an account. `berth` is none until they're given one.
pub data Resident { key id: Text, name: Text, email: Text, is_staff: Bool, berth: Berth? }

// A berth as the harbormaster saw it when they chose to release it.
pub data Tenancy { owner_id: Text, berth: Berth? }

// Someone whose account is disabled is only listed for as long as they hold a berth.
export query residents(staff: Staff) -> List<Resident> {
  db = database.state()
  database.members().list().items.filter_map(member => {
    berth = shown(db.berth_of(staff, member.id))
    if member.disabled and berth is none { return none }
    Resident {
      id: member.id,
      name: account.name_of(db, member.id),
      email: member.name,
      is_staff: member.role >= Role.staff.rank(),
      berth,
    }
  })
}

// Gives someone a berth, or changes the one that they have.
export mutation assign(
  staff: Staff,
  edit db: State,
  edit tx: Tx,
  owner_id: Text,
  change: Edit<Berth?>,
) -> Berth? {
  if tx.members.get(owner_id) is none { fail calls.not_found("That person has no account.") }
  berth =
    change.over(shown(db.berth_of(staff, owner_id))) else fail calls.invalid("Name the berth.")
  if db.holder_of(staff, berth.name) is some(holder_id) and holder_id != owner_id {
    fail calls.invalid("Berth {berth.name} is already {account.name_of(db, holder_id)}'s.")
  }

  if db.first_clash(staff, owner_id, berth.name, tx.now) is some((night, other_id)) {
    (owner, other) = (account.name_of(db, owner_id), account.name_of(db, other_id))
    fail calls.invalid(
      "Berth {berth.name} is still {other}'s on {wording.day(night)}, when {owner} is away too. Move {owner} after that night."
    )
  }

  db.move_berth(owner_id, state.Berth { name: berth.name, boat: berth.boat }, tx.now)
  berth
}

export mutation release(staff: Staff, edit db: State, edit tx: Tx, seen: Seen<Tenancy>) {
  owner_id = seen.value.owner_id
  seen.check_unchanged(Tenancy { owner_id, berth: shown(db.berth_of(staff, owner_id)) })
  db.release_berth(owner_id, Signature { by: tx.user_id, at: tx.now })
}
