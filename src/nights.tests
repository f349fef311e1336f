import clock { Clock }
import tasks
import server/scenarios { kill, move_clock, power_loss, start, wait }
import ../share/rebate { Fee }
import ./credits
import ./decisions
import ./main { play }
import ./notices
import ./helpers/calendar { february_28, march, wait_until }
import ./helpers/harbors { open_office }
import ./helpers/readings { days_away, shares_on }
import ./helpers/steps {
  accept_all, as_seen, away, correct_visitors, give_berth, owner, record_visitors, set_fee,
  set_terms, usual_terms, version_of,
}
import ./helpers/users { invited, signed_in }

with scenarios

test "leftover cents follow the order of handing in, and not of accepting, names or first nights" {
  play(() => {
    office = open_office()
    (ann, bo, cy) =
      (owner(office, "Ann", "A1"), owner(office, "Bo", "A2"), owner(office, "Cy", "A3"))
    _ = away(cy, 2, 2)
    kill()
    start([])
    _ = (away(ann, 1, 2), away(bo, 1, 3))
    for waiting in office.send(Server.decisions.waiting()).reversed() {
      office.send(Server.decisions.accept(as_seen(waiting.notice)))
    }

    wait_until(2, 17)
    record_visitors(office, 2, 8)
    expect shares_on(office, 2) == ["Cy 13.34", "Ann 13.33", "Bo 13.33"]
  })
}

test "a notice doesn't jump the queue when the clock is set back" {
  play(() => {
    office = open_office()
    owners = ["Di", "Cy", "Bo", "Ann"].map(name => owner(office, name, name))
    _ = away(owners[0], 1, 1)
    move_clock(-1h)
    _ = away(owners[1], 1, 1)
    kill()
    move_clock(-1h)
    start([])
    _ = away(owners[2], 1, 1)
    power_loss()
    move_clock(-1h)
    start([])
    _ = away(owners[3], 1, 1)

    waiting = office.send(Server.decisions.waiting())
    expect waiting.map(it => it.owner) == ["Di", "Cy", "Bo", "Ann"]
    times = waiting.map(it => it.notice.handed_in_at)
    expect times.reversed() == times.sorted()  // By the clock, they came in the other order.

    accept_all(office)
    set_terms(office, Terms { ..usual_terms, fee: 40.06 })
    wait_until(1, 17)
    record_visitors(office, 1, 7)
    expect shares_on(office, 1) == ["Di 5.01", "Cy 5.01", "Bo 5.01", "Ann 5.00"]
    expect owners.map(it => it.send(Server.credits.mine(2027)).credit) == [5.01, 5.01, 5.01, 5.00]
  })
}

test "notices with the very same time keep the order in which they came" {
  play(() => {
    office = open_office()
    names: List<Text> = ["Fay", "Ann", "Ed", "Bo", "Di", "Cy"]
    owners = names.map(name => owner(office, name, name))
    instant = Clock.now()
    for client in owners {
      move_clock(instant - Clock.now())
      _ = away(client, 1, 1)
    }

    waiting = office.send(Server.decisions.waiting())
    expect waiting.all(it => it.notice.handed_in_at == waiting[0].notice.handed_in_at)
    expect waiting.map(it => it.owner) == names
    accept_all(office)
    wait_until(1, 17)
    record_visitors(office, 1, 7)
    expect owners.map(it => it.send(Server.credits.mine(2027)).credit)
      == [3.34, 3.34, 3.33, 3.33, 3.33, 3.33]
  })
}

test "owners who hand in at once get a place each, which a restart doesn't change" {
  play(() => {
    simulate(only: [], () => {
      office = open_office()
      owners = ["Ann", "Bo", "Cy"].map(name => owner(office, name, name))
      _ = tasks.map_index(3, i => away(owners[i], 1, 1))
      queue = office.send(Server.decisions.waiting()).map(it => it.owner)
      expect queue.sorted() == ["Ann", "Bo", "Cy"]
      accept_all(office)
      move_clock(8h)
      record_visitors(office, 1, 7)
      kill()
      start([])

      expect shares_on(office, 1) == ["{queue[0]} 6.67", "{queue[1]} 6.67", "{queue[2]} 6.66"]
      for client in owners {
        statement = client.send(Server.credits.mine(2027))
        expect statement.credit == if statement.owner == queue[2] { 6.66 } else { 6.67 }
      }
    })
  })
}

test "a night that's withdrawn and handed in again goes to the back of the queue" {
  play(() => {
    office = open_office()
    (ann, bo, cy) =
      (owner(office, "Ann", "A1"), owner(office, "Bo", "A2"), owner(office, "Cy", "A3"))
    (anns, _, _) = (away(ann, 1, 2), away(bo, 1, 1), away(cy, 1, 1))
    ann.send(Server.notices.withdraw(anns, [march(1)]))
    _ = away(ann, 1, 1)
    accept_all(office)
    wait_until(1, 17)
    record_visitors(office, 1, 7)
    expect shares_on(office, 1) == ["Bo 6.67", "Cy 6.67", "Ann 6.66"]
  })
}

test "a recorded night can't be added or withdrawn, but the notice's other nights can" {
  play(() => {
    office = open_office()
    (ann, bo) = (owner(office, "Ann", "A1"), owner(office, "Bo", "A2"))
    id = away(ann, 1, 3)
    accept_all(office)
    wait_until(1, 17)
    record_visitors(office, 1, each(0, 9))

    closed = "March 1 is closed, since its visitors have been recorded."
    expect away(bo, 1, 2) fails e and e.message == closed
    expect ann.send(Server.notices.withdraw(id, [march(2), march(1)])) fails e
      and e.message == closed
    expect days_away(ann) == [[1, 2, 3]] and days_away(bo).is_empty()

    // March 2 has passed, but it hasn't been recorded.
    wait(48h)
    ann.send(Server.notices.withdraw(id, [march(2)]))
    expect days_away(ann) == [[1, 3]]
  })
}

test "a night isn't recorded without terms, early, past a waiting notice, twice or by an owner" {
  play(() => {
    wait_until(1, 17)
    office = signed_in("admin")
    expect record_visitors(office, 1, 9) fails e and e.message.ends_with("in Settings.")
    set_terms(office, usual_terms)
    expect record_visitors(office, 2, 9) fails e and e.message == "March 2 hasn't come yet."

    ann = owner(office, "Ann", "A1")
    _ = away(ann, 1, 1)
    expect record_visitors(office, 1, 9) fails e and e.message.starts_with("First accept or return")
    accept_all(office)
    expect record_visitors(ann, 1, 99) fails e and e.kind is :forbidden
    record_visitors(office, 1, 9)
    expect record_visitors(office, 1, 2) fails e
      and e.message == "Admin has already recorded March 1."
    expect shares_on(office, 1) == ["Ann 20.00"]
  })
}

test "tonight can't be recorded before 17:00 at the harbor, so an owner can still hand it in" {
  play(() => {
    office = signed_in("admin")
    set_terms(office, usual_terms, time_zone: "Europe/Oslo")
    ann = owner(office, "Ann", "A1")
    wait_until(1, 15)
    wait(59m)
    expect record_visitors(office, 1, 7) fails e
      and e.message == "March 1 can't be recorded before 17:00."
    office.send(Server.nights.record(february_28, 7))
    _ = away(ann, 1, 1)
    accept_all(office)

    wait_until(1, 16)
    record_visitors(office, 1, 7)
    expect shares_on(office, 1) == ["Ann 20.00"]
  })
}

test "when an owner withdraws a night as it's recorded, they get a share only if they were refused" {
  play(() => {
    simulate(only: [], () => {
      office = open_office()
      (ann, bo) = (owner(office, "Ann", "A1"), owner(office, "Bo", "A2"))
      (id, _) = (away(ann, 1, 1), away(bo, 1, 1))
      accept_all(office)
      move_clock(8h)
      replies = tasks.map_index(2, i => match i {
        0 => ann.post_call(Server.notices.withdraw(id, [march(1)]))
        else => office.post_call(Server.nights.record(march(1), 7))
      })

      was_withdrawn = replies[0].status() == 200
      expected: List<Text> = if was_withdrawn { ["Bo 20.00"] } else { ["Ann 10.00", "Bo 10.00"] }
      expect shares_on(office, 1) == expected
    })
  })
}

test "new terms leave a recorded night alone, until a correction asks for them" {
  play(() => {
    office = open_office()
    (ann, bo) = (owner(office, "Ann", "A1"), owner(office, "Bo", "A2"))
    _ = (away(ann, 1, 1), away(bo, 1, 1))
    accept_all(office)
    wait_until(1, 17)
    record_visitors(office, 1, 7)
    set_terms(office, Terms { capacity: 2, fee: 90.00, owners_percent: 100 })
    expect shares_on(office, 1) == ["Ann 10.00", "Bo 10.00"]

    first_version = version_of(office, march(1))
    correct_visitors(office, 1, 8)
    expect shares_on(office, 1) == ["Ann 20.00", "Bo 20.00"]
    expect office.send(Server.nights.correct(first_version, 0)) fails e
      and e.code == "changed_elsewhere"
    correct_visitors(office, 1, 3, uses_current_terms: true)
    expect shares_on(office, 1) == ["Ann 45.00", "Bo 45.00"]
    expect office.send(Server.nights.sheet(march(1))).entries.map(it => it.visitors) == [7, 8, 3]
    expect correct_visitors(office, 2, 3) fails e and e.message == "March 2 isn't recorded yet."
  })
}

test "a harbormaster who is away can't strike another owner, or record or correct the night" {
  play(() => {
    (office, (hal, _)) = (open_office(), invited("Hal", :staff))
    give_berth(office, "Hal", "H1")
    (_, anns) = (away(hal, 1, 1), away(owner(office, "Ann", "A1"), 1, 1))
    accept_all(office)
    wait_until(1, 17)
    while_open = "You've handed in this night yourself, so another harbormaster has to record it or strike anyone else from it. Or you can withdraw your own night."
    expect hal.send(Server.decisions.strike(anns, march(1))) fails e and e.message == while_open
    expect record_visitors(hal, 1, 7) fails e and e.message == while_open
    record_visitors(office, 1, 7)
    expect shares_on(office, 1) == ["Hal 10.00", "Ann 10.00"]

    expect correct_visitors(hal, 1, 8) fails e
      and e.message == "You share in this night, so another harbormaster has to correct it."
    correct_visitors(office, 1, 8)
    expect shares_on(office, 1) == ["Hal 20.00", "Ann 20.00"]
  })
}

test "an administrator can't record their own night either" {
  play(() => {
    (office, (hal, _)) = (open_office(), invited("Hal", :staff))
    give_berth(office, "admin", "H1")
    _ = away(office, 1, 1)
    accept_all(hal)
    wait_until(1, 17)
    expect record_visitors(office, 1, 7) fails e and e.kind is :forbidden
    record_visitors(hal, 1, 7)
    expect shares_on(office, 1) == ["Admin 20.00"]
  })
}

test "of a harbormaster's notice and their recording of that night, sent at once, one is saved" {
  play(() => {
    simulate(only: [], () => {
      (office, (hal, _)) = (open_office(), invited("Hal", :staff))
      give_berth(office, "Hal", "H1")
      move_clock(8h)
      replies = tasks.map_index(2, i => match i {
        0 => hal.post_call(Server.notices.hand_in(march(1), march(1), ""))
        else => hal.post_call(Server.nights.record(march(1), 7))
      })

      night = office.send(Server.nights.sheet(march(1)))
      if night.tally is none {
        expect replies[1].contains("another harbormaster has to") and night.away.size == 1
      } else {
        expect replies[0].contains("March 1 is closed") and night.away.is_empty()
      }
    })
  })
}

test "a night that's recorded late has the terms of its own date, until a correction asks for today's" {
  play(() => {
    office = open_office()
    ann = owner(office, "Ann", "A1")
    _ = away(ann, 1, 3)
    accept_all(office)
    for (day, hour, fee) in [(2, 10, 60), (2, 20, 50), (4, 9, 80)] {
      wait_until(day, hour)
      set_fee(office, Fee(Money.units(fee * 100)))
    }

    for day in 1..=3 { record_visitors(office, day, 7) }
    expect [1, 2, 3].flat_map(day => shares_on(office, day))
      == ["Ann 20.00", "Ann 25.00", "Ann 25.00"]
    expect ann.send(Server.credits.mine(2027)).credit == 70.00
    office.send(Server.nights.record(february_28, 7))
    expect office.send(Server.nights.sheet(february_28)).tally?.terms == usual_terms

    correct_visitors(office, 1, 7, uses_current_terms: true)
    expect shares_on(office, 1) == ["Ann 40.00"]
    expect ann.send(Server.credits.mine(2027)).credit == 90.00
  })
}
