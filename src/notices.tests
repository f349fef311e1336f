import tasks
import server/scenarios { anonymous, kill, start, wait }
import ./main { play }
import ./helpers/calendar { in_march, march }
import ./helpers/harbors { open_office }
import ./helpers/readings { days_away }
import ./helpers/steps { away, change_to, owner }
import ./helpers/users { joined, signed_in }

with scenarios

test "a notice has each night from its first to its last" {
  play(() => {
    ann = owner(open_office(), "Ann", "A1")
    _ = (away(ann, 5, 7), away(ann, 1, 1))
    expect days_away(ann) == [[1], [5, 6, 7]]
  })
}

test "a notice is refused whole, with the reason" {
  play(() => {
    ann = owner(open_office(), "Ann", "A1")
    _ = away(ann, 5, 7)
    expect away(ann, 3, 5) fails e and e.message == "You've already handed in March 5."
    expect away(ann, 9, 8) fails e and e.message == "The last night can't be before the first."
    for first in [Date.of(2027, 2, 28) else never, Date.of(0, 1, 1) else never] {
      expect ann.send(Server.notices.hand_in(first, march(2), "")) fails e
        and e.message.ends_with("has already passed.")
    }

    expect days_away(ann) == [[5, 6, 7]]
  })
}

test "a notice can reach a year ahead, and no further" {
  play(() => {
    ann = owner(open_office(), "Ann", "A1")
    for last in [Date.of(2028, 3, 1) else never, Date.of(9999, 12, 31) else never] {
      expect ann.send(Server.notices.hand_in(march(1), last, "")) fails e
        and e.message == "You can hand in nights up to a year ahead."
    }

    _ = ann.send(Server.notices.hand_in(march(1), Date.of(2028, 2, 29) else never, ""))
    expect days_away(ann)[0].size == 366
  })
}

test "an owner who hands in and withdraws over and over is stopped for a year, and nobody else is" {
  set_time_limit(3m)
  play(() => {
    office = open_office()
    (ann, bo) = (owner(office, "Ann", "A1"), owner(office, "Bo", "A2"))
    id = away(ann, 10, 12)
    change_to(ann, id, in_march(10, 13))
    for _ in 0..1998 {
      ann.send(Server.notices.withdraw(away(ann, 5, 5), [march(5)]))
    }

    expect away(ann, 5, 5) fails e
      and e.message == "You've handed in 2,000 notices within a year, which is the most allowed."
    expect change_to(ann, id, in_march(10, 14)) fails e and e.message.contains("2,000 notices")
    change_to(ann, id, in_march(10, 11))
    _ = away(bo, 5, 5)

    kill()
    wait(24h * 366)
    start([])
    tonight = Date { year: 2028, month: 3, day: 1 }
    _ = signed_in("Ann").send(Server.notices.hand_in(tonight, tonight, ""))
  })
}

test "nobody hands in nights without a berth" {
  play(() => {
    expect away(anonymous(), 1, 2) fails e and e.kind is :signed_out
    expect away(joined("Mal"), 1, 2) fails e
      and e.message == "The harbormaster hasn't given you a berth."
  })
}

test "an owner withdraws some nights or all, and can hand them in again" {
  play(() => {
    ann = owner(open_office(), "Ann", "A1")
    id = away(ann, 5, 7)
    ann.send(Server.notices.withdraw(id, [march(6)]))
    _ = away(ann, 6, 6)
    expect days_away(ann) == [[5, 7], [6]]

    // A screen that's out of date still has March 6 on the first notice.
    ann.send(Server.notices.withdraw(id, [march(5), march(6), march(7)]))
    expect days_away(ann) == [[], [6]]
    expect ann.send(Server.notices.mine())[0].standing is :withdrawn
  })
}

test "an owner can't withdraw someone else's nights" {
  play(() => {
    office = open_office()
    (ann, bo) = (owner(office, "Ann", "A1"), owner(office, "Bo", "A2"))
    id = away(ann, 5, 5)
    expect bo.send(Server.notices.withdraw(id, [march(5)])) fails e and e.kind is :not_found
    expect days_away(ann) == [[5]] and days_away(bo).is_empty()
  })
}

test "of three overlapping notices that are sent at once, one is saved" {
  play(() => {
    simulate(only: [], () => {
      ann = owner(open_office(), "Ann", "A1")
      replies = tasks.map_index(3, i => {
        ann.post_call(Server.notices.hand_in(march(1 + i), march(5), ""))
      })

      expect replies.count(reply => reply.status() == 200) == 1 and days_away(ann).size == 1
    })
  })
}

test "a notice is saved once, even if the server crashes or its disk fails" {
  play(() => {
    ann = owner(open_office(), "Ann", "A1")
    same_call = ann.with_header("idempotency-key", "first-notice")
    _ = simulate(() => same_call.post_call(Server.notices.hand_in(march(1), march(2), "")))
    _ = away(same_call, 1, 2)
    kill()
    start([])
    expect days_away(ann) == [[1, 2]]
  })
}
