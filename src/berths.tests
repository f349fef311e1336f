import server/scenarios { TestClient, wait }
import ./main { play }
import ./nights
import ./notices
import ./helpers/calendar { march, wait_until }
import ./helpers/harbors { open_office }
import ./helpers/readings { days_away, shares_on }
import ./helpers/steps {
  accept_all, away, move_berth, owner, record_visitors, release_berth, set_terms, tenancy_of,
  usual_terms,
}
import ./helpers/users { id_of, joined, signed_in }

with scenarios

test "a berth has one owner, however its name is typed" {
  play(() => {
    office = signed_in("admin")
    _ = (owner(office, "Ann", "A1"), joined("Bo"))
    same_berth = Edit<Berth?>.of(none, Berth { name: each("A1", "a1", " A1 "), boat: "Tern" })
    expect office.send(Server.berths.assign(id_of(office, "Bo"), same_berth)) fails e
      and e.message.ends_with("is already Ann's.")
  })
}

test "a berth can't be given to nobody, or taken by an owner" {
  play(() => {
    (office, ann) = (signed_in("admin"), joined("Ann"))
    change = Edit<Berth?>.of(none, Berth { name: "A1", boat: "Tern" })
    expect office.send(Server.berths.assign("nobody", change)) fails e and e.kind is :not_found
    expect ann.send(Server.berths.assign(id_of(office, "Ann"), change)) fails e
      and e.kind is :forbidden
  })
}

test "an owner can't move or release a berth, even their own" {
  play(() => {
    office = signed_in("admin")
    (ann, bo) = (owner(office, "Ann", "A1"), owner(office, "Bo", "A2"))
    (owner_id, berth) = (id_of(office, "Ann"), Berth { name: "A1", boat: "Ann's Boat" })
    move = Edit<Berth?>.of(berth, Berth { ..berth, name: "B2" })
    for member in [copy ann, bo] {
      expect member.send(Server.berths.assign(owner_id, move)) fails e and e.kind is :forbidden
      expect member.send(Server.berths.release(tenancy_of(office, "Ann"))) fails e
        and e.kind is :forbidden
    }

    expect ann.send(Server.notices.my_berth()) == berth
  })
}

fn vacated_on(office: TestClient, day: Int) -> List<Text> {
  office.send(Server.nights.sheet(march(day))).away.map(it => "{it.owner} {it.berth}")
}

test "an owner's coming nights move with them to another berth" {
  play(() => {
    office = open_office()
    _ = away(owner(office, "Ann", "A1"), 1, 2)
    wait(24h)
    move_berth(office, "Ann", "A1", "B2")
    _ = away(owner(office, "Bo", "A1"), 2, 2)
    expect vacated_on(office, 1) == ["Ann A1"] and vacated_on(office, 2) == ["Ann B2", "Bo A1"]
  })
}

test "a berth that changes hands isn't counted twice, and its last owner keeps what they earned" {
  play(() => {
    office = open_office()
    ann = owner(office, "Ann", "A1")
    _ = away(ann, 1, 4)
    accept_all(office)
    wait_until(2, 17)
    record_visitors(office, 2, 7)
    release_berth(office, "Ann")
    _ = away(owner(office, "Bo", "A1"), 3, 3)

    expect days_away(ann) == [[1, 2]] and vacated_on(office, 3) == ["Bo A1"]
    expect shares_on(office, 2) == ["Ann 20.00"]
    expect away(ann, 5, 5) fails e and e.kind is :forbidden
  })
}

test "a berth isn't counted twice when the harbor's date goes back" {
  play(() => {
    office = open_office()
    (ann, bo) = (owner(office, "Ann", "A1"), owner(office, "Bo", "A2"))
    _ = (away(ann, 1, 1), away(bo, 1, 1))
    wait(16h)
    release_berth(office, "Ann")

    // It's March 1 again, and Ann's night in A1 is still on her notice.
    set_terms(office, usual_terms, time_zone: "America/New_York")
    expect move_berth(office, "Bo", "A2", "a1") fails e
      and e.kind is :invalid
      and e.message
        == "Berth a1 is still Ann's on March 1, when Bo is away too. Move Bo after that night."
    expect away(owner(office, "Cy", "A1"), 1, 2) fails e
      and e.kind is :invalid
      and e.message == "Berth A1 wasn't yours yet on March 1."
    expect vacated_on(office, 1) == ["Ann A1", "Bo A2"]
  })
}
