// These tests break each rule in rules.stet on purpose. The mutations never do, so nothing else
// would notice if a rule were weakened or removed.

const terms = Terms { capacity: 6, fee: 40.00, owners_percent: 50 }
const petrel = Berth { name: "A1", boat: "Petrel" }

// Ann has berth A1.
fn sample_state() -> State {
  var sample = State {}
  sample.berths.insert("ann", petrel)
  sample
}

// Returns the rule that this edit breaks, or "" if it's allowed. Hal is the harbormaster.
fn broken_rule(user_id: Str, make_edit: fn(edit State)) -> Text {
  before = sample_state()
  role = if user_id == "hal" { Role.staff } else { Role.member }
  var after = copy before, tx = saved_state.fake_tx(user_id, Moment.epoch(), role.rank())
  make_edit(edit after)
  saved_state.run_rules(before, after, edit tx)
  if tx.broken_rule is some(rule) { "{rule.text()}" } else { "" }
}

test "only a harbormaster can set someone else's name" {
  expect broken_rule(each("ann", "hal"), db => db.names.put("ann", "Ann")) == ""
  expect broken_rule("bo", db => db.names.put("ann", "Ann")).contains("someone else's name")
}

test "only a harbormaster gives out berths" {
  expect broken_rule("hal", db => db.berths.remove("ann")) == ""
  expect broken_rule("ann", db => db.berths.remove("ann")).contains("gives out berths")
  tern = Berth { name: "A2", boat: "Tern" }
  expect broken_rule("bo", db => db.berths.put("bo", tern)).contains("gives out berths")
}

test "only a harbormaster changes the settings" {
  settings = Settings { name: "Gull Cove", time_zone: "UTC", currency: :usd, terms }
  expect broken_rule("hal", db => db.settings = settings) == ""
  expect broken_rule("ann", db => db.settings = settings).contains("changes the settings")
}
