// The harbormaster's desk, with the notices to answer and tonight's sheet.
import clock { Clock }
import test_tabs { css }
import server/scenarios { becomes_true, move_clock, wait }
import ../berths { Berth }
import ../decisions
import ../main { play }
import ../notices
import ../helpers/calendar { in_march, march, wait_until }
import ../helpers/harbors { Start, accepted_trip, busy_week, open_office }
import ../helpers/readings { days_away, drawn_boats, listed, shares_on }
import ../helpers/steps {
  accept_all, away, change_to, give_berth, move_berth, owner, record_visitors, release_berth,
  set_terms, usual_terms,
}
import ../helpers/users { invited, joined, signed_in }

with scenarios, test_tabs

test "a new harbor's desk says what to do first" {
  play(() => {
    tab = signed_in("admin").open_tab("/")
    expect tab.texts(css(".alert a")) == ["Set up the harbor", "invite them by email"]
    _ = (open_office(), joined("Ann"))
    tab.reload()
    expect tab.texts(css(".alert")) == ["1 person has an account but no berth. Give out berths"]
  })
}

test "an owner who opens one of the office's addresses is turned away" {
  play(() => {
    tab = owner(open_office(), "Ann", "A1").open_tab("/desk")
    expect tab.is_visible("Go to the start") and not tab.is_visible("Notices to answer")
    tab.click("Go to the start")
    expect tab.address() == "/nights"
  })
}

test "the desk leads to a night that hasn't been recorded, and then stops asking" {
  play(() => {
    desk = busy_week().office.open_tab("/")
    expect desk.texts(css(".alert"))
      == ["Owners were away on 1 night that you haven't recorded. Record Thu, Mar 4"]
    desk.click("Record Thu, Mar 4")
    desk.type("Visiting boats", "0")
    desk.click("Record the night")
    desk.click("Desk")
    expect desk.count(css(".alert")) == 0
  })
}

// ## Notices to answer

test "the harbormaster accepts one notice and returns another, and the owners see it" {
  play(() => {
    office = open_office()
    (ann, bo) = (owner(office, "Ann", "A1"), owner(office, "Bo", "A2"))
    _ = (away(bo, 8, 9), away(ann, 2, 2))
    (desk, anns, bos) = (office.open_tab("/"), ann.open_tab("/"), bo.open_tab("/"))
    expect desk.texts(css(".waiting li p")) == ["A2 Bo", "Mar 8 – Mar 9", "A1 Ann", "Mar 2"]

    desk.click("Accept Ann, Mar 2")
    desk.click("Return Bo, Mar 8 – Mar 9")
    desk.type("Tell them why", "We're dredging.")
    desk.click("Return it")
    expect desk.is_visible("None is waiting.")
    expect becomes_true(15s, () => anns.is_visible("Accepted"))
    expect becomes_true(15s, () => bos.is_visible("The harbormaster says: We're dredging."))
  })
}

test "a waiting notice names the berths that its nights are for, after its owner has moved" {
  play(() => {
    office = open_office()
    ann = owner(office, "Ann", "A1")
    _ = (away(ann, 1, 1), away(ann, 2, 3), away(ann, 4, 4))
    wait(48h)
    move_berth(office, "Ann", "A1", "B2")
    expect office.open_tab("/").texts(css(".waiting li p:first-child"))
      == ["A1 Ann", "A1 B2 Ann", "B2 Ann"]
  })
}

test "Accept is stopped once if the owner has changed the notice since it was shown" {
  play(() => {
    office = open_office()
    ann = owner(office, "Ann", "A1")
    id = away(ann, 2, 4)
    desk = office.open_tab("/")
    ann.send(Server.notices.withdraw(id, [march(3)]))
    expect becomes_true(15s, () => desk.is_visible("Withdrawn: Mar 3"))
    desk.click("Accept Ann, Mar 2 – Mar 4")
    expect desk.has_text(css("body"), "has changed since")
    expect ann.send(Server.notices.mine())[0].standing is :waiting
    desk.click("Accept Ann, Mar 2 – Mar 4")
    expect ann.send(Server.notices.mine())[0].standing is :accepted
  })
}

test "the desk asks about just the nights that a trip gains, with its earlier dates and its note" {
  play(() => {
    office = open_office()
    ann = owner(office, "Ann", "A1")
    id = ann.send(Server.notices.hand_in(march(11), march(13), "Off to the islands"))
    accept_all(office)
    change_to(ann, id, in_march(9, 15))
    desk = office.open_tab("/")
    expect desk.texts(css(".waiting p, .waiting small"))[..5] == [
      "A1 Ann",
      "Mar 9 – Mar 10, Mar 14 – Mar 15",
      "New nights for a trip that was Mar 11 – Mar 13",
      "4 nights",
      "“Off to the islands”",
    ]
    expect not desk.has_text(css(".waiting"), "Withdrawn")

    desk.click("Accept Ann, Mar 9 – Mar 10, Mar 14 – Mar 15")
    expect desk.is_visible("None is waiting.")
    expect listed(ann) == ["9 to 15: accepted 9 10 11 12 13 14 15"]
  })
}

test "the desk doesn't say that an owner withdrew the nights that a release took" {
  play(() => {
    Start { office, bo, .. } = accepted_trip()
    bo.send(Server.notices.withdraw(away(bo, 1, 5), [march(5)]))
    wait_until(3, 9)
    release_berth(office, "Bo")
    expect office.open_tab("/").texts(css(".waiting small"))[..3]
      == ["2 nights", "Withdrawn: Mar 5", "Berth released: Mar 3 – Mar 4"]
  })
}

// ## Tonight

test "the harbormaster sees tonight's shares as they type, and records once nobody is waiting" {
  play(() => {
    office = open_office()
    (ann, bo, cy) =
      (owner(office, "Ann", "A1"), owner(office, "Bo", "A2"), owner(office, "Cy", "B1"))
    _ = (away(bo, 1, 1), away(cy, 1, 1), away(ann, 1, 2))
    wait_until(1, 17)
    desk = office.open_tab("/")
    desk.click("Accept Ann, Mar 1 – Mar 2")
    desk.click("Accept Cy, Mar 1")
    desk.type("Visiting boats", "8")
    expect desk.texts(css(".away .share")) == ["$20.00", "$20.00"]
    expect desk.is_disabled("Record the night")

    desk.click("Accept Bo, Mar 1")
    expect desk.texts(css(".away a, .away .share"))
      == ["Bo", "$13.34", "Cy", "$13.33", "Ann", "$13.33"]
    expect drawn_boats(desk) == ["6 of 6", "2 of 3", "0 of 0"]
    desk.click("Record the night")
    expect desk.is_visible("Recorded") and not desk.is_visible("Boat is in")
    expect shares_on(office, 1) == ["Bo 13.34", "Cy 13.33", "Ann 13.33"]
  })
}

test "a slip in the count is explained, and a boat that's in is struck from the night" {
  play(() => {
    office = open_office()
    _ = away(owner(office, "Ann", "A1"), 1, 2)
    accept_all(office)
    wait_until(1, 17)
    desk = office.open_tab("/")
    desk.type("Visiting boats", "-3")
    desk.click("Record the night")
    expect desk.is_visible("Enter a number of boats from 0 to 999.")

    desk.click("Ann's boat is in")
    desk.click("Strike this night")
    desk.type("Visiting boats", "9")
    expect desk.is_visible("No rebate, since no berth is vacated.")
    expect drawn_boats(desk) == ["6 of 6", "0 of 0", "3 of 3"]

    desk.visit("/logbook/2027-03-02")
    expect desk.texts(css(".away a")) == ["Ann"] and not desk.is_visible("Record the night")
  })
}

test "a harbormaster who is away is told that the night is for someone else to record or correct" {
  play(() => {
    (office, (hal, _)) = (open_office(), invited("Hal", :staff))
    give_berth(office, "Hal", "H1")
    _ = (away(hal, 1, 1), away(owner(office, "Ann", "A1"), 1, 1))
    accept_all(office)
    wait_until(1, 17)
    desk = hal.open_tab("/")
    expect desk.has_text(css(".own-night"), "another harbormaster has to record it or strike")
    expect desk.has_text(css(".own-night"), "Or you can withdraw your own night.")
    expect desk.is_visible("Hal's boat is in") and not desk.is_visible("Ann's boat is in")
    expect not desk.is_visible("Record the night")

    record_visitors(office, 1, 7)
    expect becomes_true(15s, () => desk.is_visible("Recorded"))
    expect desk.texts(css(".own-night"))
      == ["You share in this night, so another harbormaster has to correct it."]
    expect not desk.is_visible("Correct")
  })
}

test "a harbormaster who withdraws their waiting night can then strike another owner, and record it" {
  play(() => {
    (office, (hal, _)) = (open_office(), invited("Hal", :staff))
    give_berth(office, "Hal", "H1")
    ann = owner(office, "Ann", "A1")
    anns = away(ann, 1, 1)
    accept_all(office)
    _ = away(hal, 1, 1)
    wait_until(1, 17)
    expect hal.send(Server.decisions.strike(anns, march(1))) fails e and e.kind is :forbidden

    desk = hal.open_tab("/")
    expect not desk.is_visible("Ann's boat is in")
    desk.click("Go to your notices")
    desk.click("Withdraw from Mar 1")
    desk.click("Tick all")
    desk.click("Withdraw 1 night")
    desk.click("Desk")
    desk.click("Ann's boat is in")
    desk.click("Strike this night")
    expect ann.open_tab("/").is_visible("Hal struck Mar 1 on Mar 1, 2027, 5:00 PM")
    desk.type("Visiting boats", "7")
    desk.click("Record the night")
    expect desk.is_visible("Recorded") and days_away(ann) == [[]]
  })
}

test "a desk that's left open moves on to the new night, without the last one's count" {
  play(() => {
    office = open_office()
    wait(14h + 50m)
    desk = office.open_tab("/")
    desk.type("Visiting boats", "9")
    wait(20m)
    expect desk.is_visible("Tuesday, March 2, 2027") and not desk.is_visible("Visiting boats")
    move_clock(17h)
    wait(20m)
    expect desk.value("Visiting boats") == ""
  })
}

test "until 17:00 the desk points to last night, and then it offers tonight's form by itself" {
  play(() => {
    office = signed_in("admin")
    set_terms(office, usual_terms, time_zone: "Europe/Oslo")
    ann = owner(office, "Ann", "A1")
    wait_until(1, 15)
    wait(59m)
    (desk, other_tab) = (office.open_tab("/"), office.open_tab("/"))
    too_early = "Tonight can't be recorded before 17:00, by the harbor's clock."
    expect desk.texts(css(".daytime"))
      == ["{too_early} Last night isn't recorded yet. Go to Sun, Feb 28"]

    other_tab.click("Go to Sun, Feb 28")
    other_tab.type("Visiting boats", "7")
    other_tab.click("Record the night")
    _ = away(ann, 1, 1)
    accept_all(office)
    wait(march(1).start_of_day() + 16h - 1s - Clock.now())
    expect desk.texts(css(".daytime")) == [too_early] and not desk.is_visible("Visiting boats")

    wait(2s)
    desk.type("Visiting boats", "7")
    desk.click("Record the night")
    expect shares_on(office, 1) == ["Ann 20.00"]
  })
}
