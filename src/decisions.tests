import tasks
import server/scenarios
import ./main { play }
import ./helpers/calendar { march, wait_until }
import ./helpers/harbors { open_office }
import ./helpers/readings { days, days_away, shares_on }
import ./helpers/steps {
  accept_all, away, give_berth, oldest_waiting, owner, record_visitors, release_berth,
  return_oldest, set_terms, usual_terms,
}
import ./helpers/users { invited }

with scenarios

test "notices wait in the order that they came, until they're accepted or returned" {
  play(() => {
    office = open_office()
    (ann, bo) = (owner(office, "Ann", "A1"), owner(office, "Bo", "A2"))
    _ = (away(bo, 8, 9), away(ann, 2, 3))
    expect office.send(Server.decisions.waiting()).map(it => it.owner) == ["Bo", "Ann"]

    return_oldest(office, "We're dredging.")
    office.send(Server.decisions.accept(oldest_waiting(office)))
    expect office.send(Server.decisions.waiting()).is_empty()
    expect ann.send(Server.notices.mine())[0].standing is :accepted and days_away(ann) == [[2, 3]]
    returned = bo.send(Server.notices.mine())[0]
    expect returned.standing is :returned
      and returned.returns.map(it => it.reason) == ["We're dredging."]

    // A returned notice frees its nights.
    _ = away(bo, 8, 9)
    expect days_away(bo) == [[], [8, 9]]
  })
}

test "a notice isn't decided from a screen that's out of date" {
  play(() => {
    office = open_office()
    ann = owner(office, "Ann", "A1")
    id = away(ann, 2, 3)
    seen = oldest_waiting(office)
    ann.send(Server.notices.withdraw(id, [march(2)]))
    expect office.send(Server.decisions.accept(seen)) fails e and e.code == "changed_elsewhere"
    ann.send(Server.notices.withdraw(id, [march(3)]))
    expect office.send(Server.decisions.send_back(seen, "No.")) fails e
      and e.message == "This notice has been withdrawn."
    expect office.send(Server.decisions.waiting()).is_empty()
  })
}

test "when one harbormaster accepts as another returns, one of them decides" {
  play(() => {
    simulate(only: [], () => {
      (office, (hal, _)) = (open_office(), invited("Hal", :staff))
      ann = owner(office, "Ann", "A1")
      _ = away(ann, 2, 3)
      seen = oldest_waiting(office)
      replies = tasks.map_index(2, i => match i {
        0 => office.post_call(Server.decisions.accept(seen))
        else => hal.post_call(Server.decisions.send_back(seen, "No."))
      })

      if replies[0].status() == 200 {
        expect replies[1].contains("Admin has already answered") and days_away(ann) == [[2, 3]]
      } else {
        expect replies[0].contains("Hal has already answered") and days_away(ann) == [[]]
      }
    })
  })
}

test "nobody accepts their own notice, and an owner decides nothing" {
  play(() => {
    (office, (hal, _)) = (open_office(), invited("Hal", :staff))
    give_berth(office, "Hal", "A1")
    _ = away(hal, 2, 3)
    (seen, bo) = (oldest_waiting(hal), owner(office, "Bo", "A2"))
    expect not hal.send(Server.decisions.waiting())[0].may_accept
    expect hal.send(Server.decisions.accept(seen)) fails e
      and e.message == "Another harbormaster has to accept your own notice."
    expect bo.send(Server.decisions.accept(seen)) fails e and e.kind is :forbidden
    expect bo.send(Server.decisions.send_back(seen, "No.")) fails e and e.kind is :forbidden
    office.send(Server.decisions.accept(seen))
  })
}

test "a boat that's found in its berth loses that night, and keeps the others" {
  play(() => {
    office = open_office()
    (ann, bo) = (owner(office, "Ann", "A1"), owner(office, "Bo", "A2"))
    (anns, bos) = (away(ann, 1, 2), away(bo, 1, 1))
    striking = Server.decisions.strike(anns, march(1))
    expect office.send(striking) fails e and e.message == "First accept or return the notice."
    accept_all(office)
    expect bo.send(striking) fails e and e.kind is :forbidden
    office.send(striking)
    expect office.send(striking) fails e and e.message == "That night is no longer on the notice."
    expect days_away(ann) == [[2]]
    expect ann.send(Server.notices.mine())[0].struck.map(it => it.night) == [march(1)]

    wait_until(1, 17)
    record_visitors(office, 1, 7)
    expect office.send(Server.decisions.strike(bos, march(1))) fails e
      and e.message.starts_with("March 1 is closed")
    expect shares_on(office, 1) == ["Bo 20.00"]
  })
}

test "an answer that comes after a release isn't told that the owner withdrew" {
  play(() => {
    office = open_office()
    _ = away(owner(office, "Ann", "A1"), 2, 3)
    seen = oldest_waiting(office)
    release_berth(office, "Ann")
    expect office.send(Server.decisions.accept(seen)) fails e
      and e.message == "This notice has been lost with the berth."
  })
}

test "the desk lists released nights by date, even if a later release took an earlier one" {
  play(() => {
    office = open_office()
    _ = away(owner(office, "Ann", "A1"), 1, 4)
    wait_until(3, 9)
    release_berth(office, "Ann")
    give_berth(office, "Ann", "A1")
    set_terms(office, usual_terms, time_zone: "Pacific/Honolulu")  // It's March 2 there.
    release_berth(office, "Ann")
    expect office.send(Server.decisions.waiting()).map(it => days(it.notice.released)) == ["2 3 4"]
  })
}
