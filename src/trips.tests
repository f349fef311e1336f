import calls { Edit }
import tasks
import server/scenarios { anonymous, kill, start }
import ./berths
import ./credits
import ./decisions
import ./main { play }
import ./notices
import ./helpers/calendar { february_28, in_march, march, wait_until }
import ./helpers/harbors { Start, accepted_trip }
import ./helpers/readings { asked, days, days_away, listed, shares_on }
import ./helpers/steps {
  accept_all, away, change_to, oldest_waiting, owner, record_visitors, release_berth, return_oldest,
  tenancy_of, trip_of,
}

with scenarios

test "a trip that's moved keeps its accepted nights, and only the gained ones wait" {
  play(() => {
    Start { office, ann, id, .. } = accepted_trip()
    change_to(ann, id, in_march(12, 17))
    expect listed(ann) == ["12 to 17: accepted 12 13 14, waiting 15 16 17"]
    expect asked(office) == ["Ann 15 16 17"]
    accept_all(office)
    kill()
    start([])
    expect listed(ann) == ["12 to 17: accepted 12 13 14 15 16 17"]
    expect days(trip_of(ann, id).withdrawn) == "10 11"
  })
}

test "returning gained nights takes away no accepted one, and they can be gained again" {
  play(() => {
    Start { office, ann, id, .. } = accepted_trip()
    change_to(ann, id, in_march(12, 17))
    return_oldest(office, "Dredging")
    expect listed(ann) == ["12 to 14: accepted 12 13 14"] and trip_of(ann, id).standing is :accepted
    expect trip_of(ann, id).returns.map(it => "{days(it.nights)}: {it.reason}")
      == ["15 16 17: Dredging"]

    change_to(ann, id, in_march(12, 15))
    expect trip_of(ann, id).returns.map(it => days(it.nights)) == ["16 17"]
    change_to(ann, id, in_march(12, 17))
    expect trip_of(ann, id).returns.is_empty() and asked(office) == ["Ann 15", "Ann 16 17"]
  })
}

test "a trip whose returned nights were gained again and withdrawn is just withdrawn" {
  play(() => {
    Start { office, ann, id, .. } = accepted_trip()
    change_to(ann, id, in_march(10, 15))
    return_oldest(office, "Dredging")
    change_to(ann, id, in_march(15, 16))
    ann.send(Server.notices.withdraw(id, [march(15), march(16)]))
    trip = trip_of(ann, id)
    expect trip.standing is :withdrawn and trip.dates == in_march(15, 16)
    expect trip.withdrawn.is_empty() and trip.returns.is_empty()
  })
}

test "a shorter trip needs no answer, and one that grows at both ends needs one" {
  play(() => {
    Start { office, ann, id, .. } = accepted_trip()
    for _ in 0..2 {
      change_to(ann, id, in_march(11, 13))
      expect listed(ann) == ["11 to 13: accepted 11 12 13"] and asked(office).is_empty()
    }

    change_to(ann, id, in_march(9, 15))
    expect listed(ann) == ["9 to 15: accepted 11 12 13, waiting 9 10 14 15"]
    expect asked(office) == ["Ann 9 10 14 15"] and trip_of(ann, id).withdrawn.is_empty()
  })
}

test "a trip that's made longer while its owner is away earns as one" {
  play(() => {
    Start { office, ann, id, .. } = accepted_trip()
    for day in 10..=16 {
      if day == 13 {
        wait_until(13, 9)
        expect ann.send(Server.credits.mine(2027)).credit == 60.00
        change_to(ann, id, in_march(10, 16))
        accept_all(office)
      }

      wait_until(day, 17)
      record_visitors(office, day, 7)
    }

    expect listed(ann) == ["10 to 16: accepted 10 11 12 13 14 15 16"]
    expect trip_of(ann, id).shares.sum(it => it.amount) == 140.00
    expect ann.send(Server.credits.mine(2027)).credit == 140.00
  })
}

test "a night that's off the trip stays off, even if another trip has it" {
  play(() => {
    Start { ann, id, .. } = accepted_trip()
    ann.send(Server.notices.withdraw(id, [march(12)]))
    change_to(ann, id, in_march(10, 16))
    expect listed(ann) == ["10 to 16: accepted 10 11 13 14, waiting 15 16"]

    _ = away(ann, 12, 12)
    change_to(ann, id, in_march(12, 17))
    expect listed(ann) == ["12 to 12: waiting 12", "13 to 17: accepted 13 14, waiting 15 16 17"]
    change_to(ann, id, in_march(14, 17))
    expect days_away(ann) == [[12], [14, 15, 16, 17]]
  })
}

test "a change is refused whole, with the reason" {
  play(() => {
    Start { office, ann, id, .. } = accepted_trip()
    _ = away(ann, 20, 22)
    (long_ago, far_off) = (Date.of(0, 1, 1) else never, Date.of(9999, 12, 31) else never)
    for (wanted, why) in [
      (in_march(12, 20), "March 20 is on another of your trips."),
      (in_march(14, 12), "The last night can't be before the first."),
      (Dates { first: february_28, last: march(12) }, "February 28 has already passed."),
      (Dates { first: long_ago, last: march(12) }, "January 1 has already passed."),
      (Dates { first: march(23), last: far_off }, "You can hand in nights up to a year ahead."),
    ] {
      expect change_to(ann, id, wanted) fails e and e.message == why
      expect listed(ann) == ["10 to 14: accepted 10 11 12 13 14", "20 to 22: waiting 20 21 22"]
      expect asked(office) == ["Ann 20 21 22"]
    }
  })
}

test "a trip can reach a year ahead, and no further" {
  play(() => {
    ann = accepted_trip().ann
    id = away(ann, 20, 22)
    expect change_to(ann, id, Dates {
      first: march(20),
      last: Date.of(2028, 3, 1) else never,
    }) fails e and e.message == "You can hand in nights up to a year ahead."

    wanted = Dates { first: march(20), last: Date.of(2028, 2, 29) else never }
    change_to(ann, id, wanted)
    expect trip_of(ann, id).dates == wanted and trip_of(ann, id).waiting.size == 347
  })
}

test "only its owner can change a trip" {
  play(() => {
    Start { office, ann, bo, id } = accepted_trip()
    call = Server.notices.change_dates(id, Edit.of(in_march(10, 14), in_march(12, each(13, 17))))
    for other in [bo, office] { expect other.send(call) fails e and e.kind is :not_found }
    expect anonymous().send(call) fails e and e.kind is :signed_out
    expect listed(ann) == ["10 to 14: accepted 10 11 12 13 14"]
  })
}

test "a trip can move to other dates altogether before it's answered" {
  play(() => {
    Start { office, bo, .. } = accepted_trip()
    change_to(bo, away(bo, 3, 4), in_march(6, 7))
    expect listed(bo) == ["6 to 7: waiting 6 7"] and asked(office) == ["Bo 6 7"]
    wait_until(3, 17)
    record_visitors(office, 3, 7)
    expect shares_on(office, 3).is_empty() and office.send(Server.credits.season(2027)).rebates == 0
  })
}

test "an owner withdraws from all of a trip's notices at once" {
  play(() => {
    Start { office, ann, id, .. } = accepted_trip()
    change_to(ann, id, in_march(10, 16))
    ann.send(Server.notices.withdraw(id, [march(10), march(16)]))
    expect listed(ann) == ["11 to 15: accepted 11 12 13 14, waiting 15"]
    ann.send(Server.notices.withdraw(id, march(11).through(march(15))))
    expect trip_of(ann, id).standing is :withdrawn and asked(office).is_empty()
    expect change_to(ann, id, in_march(20, 21)) fails e
      and e.message == "This trip has no nights left."
  })
}

test "a change neither withdraws nor gains a night that's recorded" {
  play(() => {
    Start { office, ann, bo, id } = accepted_trip()
    bos = away(bo, 11, 12)
    wait_until(10, 17)
    record_visitors(office, 10, 7)
    for (client, trip_id, wanted) in [(ann, id, in_march(12, 17)), (bo, bos, in_march(10, 11))] {
      expect change_to(client, trip_id, wanted) fails e
        and e.message == "March 10 is closed, since its visitors have been recorded."
    }

    expect listed(ann) == ["10 to 14: accepted 10 11 12 13 14"] and asked(office) == ["Bo 11 12"]

    // A night that has passed can still go, until it's recorded.
    wait_until(12, 9)
    change_to(bo, bos, in_march(12, 13))
    expect listed(bo) == ["12 to 13: waiting 12 13"]
  })
}

test "a gained night earns nothing unless it's accepted, and then goes to the back of the queue" {
  play(() => {
    Start { office, ann, bo, id } = accepted_trip()
    _ = (away(bo, 14, 16), away(owner(office, "Cy", "A3"), 14, 16))
    accept_all(office)
    change_to(ann, id, in_march(14, 15))
    accept_all(office)
    change_to(ann, id, in_march(14, 16))
    wait_until(16, 17)
    expect record_visitors(office, 16, 7) fails e
      and e.message.starts_with("First accept or return")
    return_oldest(office, "No.")
    for day in 14..=16 { record_visitors(office, day, 7) }
    expect shares_on(office, 14) == ["Ann 6.67", "Bo 6.67", "Cy 6.66"]
    expect shares_on(office, 15) == ["Bo 6.67", "Cy 6.67", "Ann 6.66"]
    expect shares_on(office, 16) == ["Bo 10.00", "Cy 10.00"]
  })
}

test "an owner whose berth was released can only shorten a trip" {
  play(() => {
    Start { office, ann, id, .. } = accepted_trip()
    wait_until(13, 9)
    release_berth(office, "Ann")
    expect change_to(ann, id, in_march(11, 13)) fails e and e.kind is :forbidden
    expect listed(ann) == ["10 to 12: accepted 10 11 12"]
    change_to(ann, id, in_march(11, 12))
    expect listed(ann) == ["11 to 12: accepted 11 12"]
  })
}

test "of two changes that are sent at once, one is saved" {
  play(() => {
    simulate(only: [], () => {
      Start { ann, id, .. } = accepted_trip()
      wanted = [in_march(13, 16), in_march(8, 11)]
      replies = tasks.map_index(2, i => {
        ann.post_call(Server.notices.change_dates(id, Edit.of(in_march(10, 14), wanted[i])))
      })

      if replies[0].status() == 200 {
        expect listed(ann) == ["13 to 16: accepted 13 14, waiting 15 16"]
        expect replies[1].contains("changed_elsewhere")
      } else {
        expect listed(ann) == ["8 to 11: accepted 10 11, waiting 8 9"]
        expect replies[0].contains("changed_elsewhere") and replies[1].status() == 200
      }
    })
  })
}

test "an acceptance that crosses a change never covers a night that the desk didn't show" {
  play(() => {
    simulate(only: [], () => {
      Start { office, bo, .. } = accepted_trip()
      (id, seen) = (away(bo, 3, 4), oldest_waiting(office))
      replies = tasks.map_index(2, i => match i {
        0 => office.post_call(Server.decisions.accept(seen))
        else =>
          bo.post_call(Server.notices.change_dates(id, Edit.of(in_march(3, 4), in_march(4, 5))))
      })

      if replies[0].status() == 200 {
        expect listed(bo) == ["4 to 5: accepted 4, waiting 5"]
      } else {
        expect listed(bo) == ["4 to 5: waiting 4 5"]
      }
    })
  })
}

test "a night that's withdrawn as the berth is released is put down to whoever was first" {
  play(() => {
    simulate(only: [], () => {
      Start { office, ann, id, .. } = accepted_trip()
      seen = tenancy_of(office, "Ann")
      _ = tasks.map_index(2, i => match i {
        0 => office.send(Server.berths.release(seen))
        else => ann.send(Server.notices.withdraw(id, [march(14)]))
      })

      trip = trip_of(ann, id)
      shown = "{trip.releases.map(it => days(it.nights)).join(", ")} / {days(trip.withdrawn)}"
      expect shown is "10 11 12 13 / 14" | "10 11 12 13 14 / "
    })
  })
}

test "a change is saved whole or not at all, even if the server crashes or its disk fails" {
  play(() => {
    Start { office, ann, id, .. } = accepted_trip()
    same_call = ann.with_header("idempotency-key", "new-dates")
    call = Server.notices.change_dates(id, Edit.of(in_march(10, 14), in_march(12, 17)))
    reply = simulate(() => same_call.post_call(call))
    kill()
    start([])
    changed: List<Text> = ["12 to 17: accepted 12 13 14, waiting 15 16 17"]
    expect listed(ann) == changed
      or (reply.end != :status(200) and listed(ann) == ["10 to 14: accepted 10 11 12 13 14"])
    _ = same_call.send(call)
    expect listed(ann) == changed and asked(office) == ["Ann 15 16 17"]
  })
}
