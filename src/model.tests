// Plays random weeks against the server and against a paper ledger, which is written from SPEC.md
// and NOTES.md and shares no code with it. They have to refuse the same steps, and agree on every
// credit.
import calls { Seen }
import random
import server/scenarios { TestClient, kill, start, wait }
import ../share/rebate { Boats, Terms }
import ./berths { owner }
import ./harbor { march, open_office, set_terms }
import ./main { play }
import ./nights { record_visitors }
import ./notices { away }
import ./decisions
import ./credits

// Days are days of March.
data Slip { id: Text, owner: Int, days: List<Int>, is_answered: Bool = false }
data Ledger { today: Int = 1, slips: List<Slip> = [], visitors: Map<Int, Int> = Map() }

// The guest dock takes one boat. 35% of $33.33 is $11.6655, so a boat earns $11.66.
const terms = Terms { capacity: 1, fee: 33.33, owners_percent: 35 }
const cents_per_boat = 1166

fn Ledger.cents_for(self, owner: Int) -> Int {
  var cents = 0
  for day, visitors in @visitors {
    sharers = @slips.filter(slip => slip.is_answered and slip.days.has(day))
    boats = (visitors - 1).clamp(0, sharers.size)
    for cent in 0..(boats * cents_per_boat) {
      if sharers[cent % sharers.size].owner == owner { cents += 1 }
    }
  }

  cents
}

data World { office: TestClient, owners: List<TestClient>, ledger: Ledger = Ledger {} }

fn World.hand_in(edit self, owner: Int, first: Int, last: Int) {
  days = march(first).through(march(last)).map(date => Int(date.day))
  is_allowed = days.all(day => {
    day >= @ledger.today
      and not @ledger.visitors.has(day)
      and not @ledger.slips.any(slip => slip.owner == owner and slip.days.has(day))
  })

  if is_allowed {
    @ledger.slips.push(Slip { id: away(@owners[owner], first, last), owner, days })
  } else {
    expect away(@owners[owner], first, last) fails e and e.kind is :invalid
  }
}

fn World.withdraw(edit self, index: Int, day: Int) {
  slip = copy @ledger.slips[index]
  call = Server.notices.withdraw(slip.id, [march(day)])
  if slip.days.has(day) and @ledger.visitors.has(day) {
    expect @owners[slip.owner].send(call) fails e and e.kind is :invalid
  } else {
    @owners[slip.owner].send(call)
    @ledger.slips[index].days.retain(other => other != day)
  }
}

fn World.answer(edit self, index: Int, accepts: Bool) {
  slip = copy @ledger.slips[index]
  notice = @owners[slip.owner].send(Server.notices.mine()).first_where(it => it.id == slip.id)
  seen = Seen.of(notice else panic("an owner sees all of their notices"))
  call = if accepts {
    Server.decisions.accept(seen)
  } else {
    Server.decisions.send_back(seen, "No.")
  }

  if slip.is_answered or slip.days.is_empty() {
    expect @office.send(call) fails e and e.kind is :invalid
  } else {
    @office.send(call)
    @ledger.slips[index].is_answered = true
    if not accepts { @ledger.slips[index].days.clear() }
  }
}

fn World.record(edit self, day: Int, visitors: Boats) {
  is_waiting = @ledger.slips.any(slip => not slip.is_answered and slip.days.has(day))
  if day > @ledger.today or @ledger.visitors.has(day) or is_waiting {
    expect record_visitors(@office, day, visitors) fails e and e.kind is :invalid
  } else {
    record_visitors(@office, day, visitors)
    @ledger.visitors[day] = visitors
  }
}

fn World.take_step(edit self, edit rng: random.Rng) {
  day = max(1, @ledger.today - 1 + rng.below(3))
  count = @ledger.slips.size
  match rng.below(10) {
    0..=3 => @hand_in(rng.below(@owners.size), day, day + rng.below(4))
    4 if count > 0 => @withdraw(rng.below(count), day)
    5..=8 if count > 0 => @answer(max(0, count - 1 - rng.below(3)), accepts: rng.below(6) > 0)
    9 => @record(day, Boats(rng.below(6)))
    else => {}
  }
}

// The harbormaster catches up on the notices, so that most nights get recorded.
fn World.end_day(edit self, visitors: Boats) {
  for index in reverse 0..@ledger.slips.size { @answer(index, accepts: true) }
  @record(@ledger.today, visitors)
  wait(24h)
  @ledger.today += 1
}

test "the server agrees with a paper ledger" with scenarios {
  set_time_limit(3m)
  seed = each(0..10)
  play(() => {
    office = open_office()
    set_terms(office, terms)
    names = ["Ann", "Bo", "Cy", "Di"]
    var world = World { office, owners: names.map(name => owner(office, name, name)) }
    var rng = random.new(u64(seed))
    for _ in 0..7 {
      for _ in 0..12 { world.take_step(edit rng) }
      world.end_day(Boats(2 + rng.below(4)))
    }

    kill()
    start([])
    expected = List.filled_by(names.size, index => world.ledger.cents_for(index))
    expect expected.sum() > 0  // A week in which nobody earned would show little.
    expect world.owners.map(it => it.send(Server.credits.mine(2027)).credit.units) == expected
    totals = office.send(Server.credits.season(2027))
    expect totals.owners.map(it => it.credit.units) == expected
    expect totals.rebates.units == expected.sum()
  })
}
