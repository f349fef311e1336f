// What a harbormaster sees and does on the page. `busy_week` has the figures that these expect.
import clock { Clock }
import test_tabs { css }
import server/scenarios { becomes_true, move_clock, start, wait }
import ../share/rebate { Terms }
import ./decisions
import ./main { play }
import ./notices
import ./helpers/calendar { in_march, march, wait_until }
import ./helpers/harbors { Cast, busy_week, open_office, paid_week }
import ./helpers/readings { days_away, drawn_boats, listed, shares_on, table_rows }
import ./helpers/steps {
  accept_all, away, change_to, correct_visitors, give_berth, move_berth, owner, pay,
  record_visitors, set_fee, set_terms, usual_terms,
}
import ./helpers/users { invited, joined, signed_in }

with scenarios, test_tabs

test "a new harbor's desk says what to do first" {
  play(() => {
    tab = signed_in("admin").open_tab("/")
    expect tab.texts(css(".alert a")) == ["Set up the harbor", "invite them by email"]
    _ = (open_office(), joined("Ann"))
    tab.reload()
    expect tab.texts(css(".alert")) == ["1 person has an account but no berth. Give out berths"]
  })
}

test "the harbormaster accepts one notice and returns another, and the owners see it" {
  play(() => {
    office = open_office()
    (ann, bo) = (owner(office, "Ann", "A1"), owner(office, "Bo", "A2"))
    _ = (away(bo, 8, 9), away(ann, 2, 2))
    (desk, anns, bos) = (office.open_tab("/"), ann.open_tab("/"), bo.open_tab("/"))
    expect desk.texts(css(".waiting li p")) == ["A2 Bo", "Mar 8 – Mar 9", "A1 Ann", "Mar 2"]

    desk.click("Accept Ann, Mar 2")
    desk.click("Return Bo, Mar 8 – Mar 9")
    desk.type("Tell them why", "We're dredging.")
    desk.click("Return it")
    expect desk.is_visible("None is waiting.")
    expect becomes_true(15s, () => anns.is_visible("Accepted"))
    expect becomes_true(15s, () => bos.is_visible("The harbormaster says: We're dredging."))
  })
}

test "a waiting notice names the berths that its nights are for, after its owner has moved" {
  play(() => {
    office = open_office()
    ann = owner(office, "Ann", "A1")
    _ = (away(ann, 1, 1), away(ann, 2, 3), away(ann, 4, 4))
    wait(48h)
    move_berth(office, "Ann", "A1", "B2")
    expect office.open_tab("/").texts(css(".waiting li p:first-child"))
      == ["A1 Ann", "A1 B2 Ann", "B2 Ann"]
  })
}

test "Accept is stopped once if the owner has changed the notice since it was shown" {
  play(() => {
    office = open_office()
    ann = owner(office, "Ann", "A1")
    id = away(ann, 2, 4)
    desk = office.open_tab("/")
    ann.send(Server.notices.withdraw(id, [march(3)]))
    expect becomes_true(15s, () => desk.is_visible("Withdrawn: Mar 3"))
    desk.click("Accept Ann, Mar 2 – Mar 4")
    expect desk.has_text(css("body"), "has changed since")
    expect ann.send(Server.notices.mine())[0].standing is :waiting
    desk.click("Accept Ann, Mar 2 – Mar 4")
    expect ann.send(Server.notices.mine())[0].standing is :accepted
  })
}

test "the desk asks about just the nights that a trip gains, with its earlier dates and its note" {
  play(() => {
    office = open_office()
    ann = owner(office, "Ann", "A1")
    id = ann.send(Server.notices.hand_in(march(11), march(13), "Off to the islands"))
    accept_all(office)
    change_to(ann, id, in_march(9, 15))
    desk = office.open_tab("/")
    expect desk.texts(css(".waiting p, .waiting small"))[..5] == [
      "A1 Ann",
      "Mar 9 – Mar 10, Mar 14 – Mar 15",
      "New nights for a trip that was Mar 11 – Mar 13",
      "4 nights",
      "“Off to the islands”",
    ]
    expect not desk.has_text(css(".waiting"), "Withdrawn")

    desk.click("Accept Ann, Mar 9 – Mar 10, Mar 14 – Mar 15")
    expect desk.is_visible("None is waiting.")
    expect listed(ann) == ["9 to 15: accepted 9 10 11 12 13 14 15"]
  })
}

test "an owner who opens one of the office's addresses is turned away" {
  play(() => {
    tab = owner(open_office(), "Ann", "A1").open_tab("/desk")
    expect tab.is_visible("Go to the start") and not tab.is_visible("Notices to answer")
    tab.click("Go to the start")
    expect tab.address() == "/nights"
  })
}

test "the harbormaster sees tonight's shares as they type, and records once nobody is waiting" {
  play(() => {
    office = open_office()
    (ann, bo, cy) =
      (owner(office, "Ann", "A1"), owner(office, "Bo", "A2"), owner(office, "Cy", "B1"))
    _ = (away(bo, 1, 1), away(cy, 1, 1), away(ann, 1, 2))
    wait_until(1, 17)
    desk = office.open_tab("/")
    desk.click("Accept Ann, Mar 1 – Mar 2")
    desk.click("Accept Cy, Mar 1")
    desk.type("Visiting boats", "8")
    expect desk.texts(css(".away .share")) == ["$20.00", "$20.00"]
    expect desk.is_disabled("Record the night")

    desk.click("Accept Bo, Mar 1")
    expect desk.texts(css(".away a, .away .share"))
      == ["Bo", "$13.34", "Cy", "$13.33", "Ann", "$13.33"]
    expect drawn_boats(desk) == ["6 of 6", "2 of 3", "0 of 0"]
    desk.click("Record the night")
    expect desk.is_visible("Recorded") and not desk.is_visible("Boat is in")
    expect shares_on(office, 1) == ["Bo 13.34", "Cy 13.33", "Ann 13.33"]
  })
}

test "a slip in the count is explained, and a boat that's in is struck from the night" {
  play(() => {
    office = open_office()
    _ = away(owner(office, "Ann", "A1"), 1, 2)
    accept_all(office)
    wait_until(1, 17)
    desk = office.open_tab("/")
    desk.type("Visiting boats", "-3")
    desk.click("Record the night")
    expect desk.is_visible("Enter a number of boats from 0 to 999.")

    desk.click("Ann's boat is in")
    desk.click("Strike this night")
    desk.type("Visiting boats", "9")
    expect desk.is_visible("No rebate, since no berth is vacated.")
    expect drawn_boats(desk) == ["6 of 6", "0 of 0", "3 of 3"]

    desk.visit("/logbook/2027-03-02")
    expect desk.texts(css(".away a")) == ["Ann"] and not desk.is_visible("Record the night")
  })
}

test "a harbormaster who is away is told that the night is for someone else to record or correct" {
  play(() => {
    (office, (hal, _)) = (open_office(), invited("Hal", :staff))
    give_berth(office, "Hal", "H1")
    _ = (away(hal, 1, 1), away(owner(office, "Ann", "A1"), 1, 1))
    accept_all(office)
    wait_until(1, 17)
    desk = hal.open_tab("/")
    expect desk.has_text(css(".own-night"), "another harbormaster has to record it or strike")
    expect desk.has_text(css(".own-night"), "Or you can withdraw your own night.")
    expect desk.is_visible("Hal's boat is in") and not desk.is_visible("Ann's boat is in")
    expect not desk.is_visible("Record the night")

    record_visitors(office, 1, 7)
    expect becomes_true(15s, () => desk.is_visible("Recorded"))
    expect desk.texts(css(".own-night"))
      == ["You share in this night, so another harbormaster has to correct it."]
    expect not desk.is_visible("Correct")
  })
}

test "a harbormaster who withdraws their waiting night can then strike another owner, and record it" {
  play(() => {
    (office, (hal, _)) = (open_office(), invited("Hal", :staff))
    give_berth(office, "Hal", "H1")
    ann = owner(office, "Ann", "A1")
    anns = away(ann, 1, 1)
    accept_all(office)
    _ = away(hal, 1, 1)
    wait_until(1, 17)
    expect hal.send(Server.decisions.strike(anns, march(1))) fails e and e.kind is :forbidden

    desk = hal.open_tab("/")
    expect not desk.is_visible("Ann's boat is in")
    desk.click("Go to your notices")
    desk.click("Withdraw from Mar 1")
    desk.click("Tick all")
    desk.click("Withdraw 1 night")
    desk.click("Desk")
    desk.click("Ann's boat is in")
    desk.click("Strike this night")
    expect ann.open_tab("/").is_visible("Hal struck Mar 1 on Mar 1, 2027, 5:00 PM")
    desk.type("Visiting boats", "7")
    desk.click("Record the night")
    expect desk.is_visible("Recorded") and days_away(ann) == [[]]
  })
}

test "an unrecorded night's sheet shows and previews the terms of its own date" {
  play(() => {
    office = open_office()
    _ = away(owner(office, "Ann", "A1"), 1, 3)
    accept_all(office)
    wait_until(2, 10)
    set_fee(office, 60.00)
    wait_until(2, 20)
    set_fee(office, 50.00)
    wait_until(4, 9)
    set_fee(office, 80.00)
    tab = office.open_tab("/")
    expect tab.texts(css(".terms")) == ["This night has room for 6, and 50% of $80.00."]
    for (day, fee, share) in [
      (1, "$40.00", "$20.00"), (2, "$50.00", "$25.00"), (3, "$50.00", "$25.00"),
    ] {
      tab.visit("/logbook/{march(day)}")
      expect tab.texts(css(".terms")) == ["This night has room for 6, and 50% of {fee}."]
      tab.type("Visiting boats", "7")
      expect tab.texts(css(".away .share")) == [share]
      tab.click("Record the night")
      expect tab.is_visible("Recorded") and tab.texts(css(".away .share")) == [share]
    }
  })
}

test "a correction changes the shares, keeps the first entry, and is shown to the owner" {
  play(() => {
    Cast { office, ann, .. } = busy_week()
    tab = office.open_tab("/logbook/2027-03-02")
    tab.click("Correct")
    tab.type("Visiting boats", "7")
    tab.click("Save the correction")
    expect tab.texts(css(".entries strong")) == ["7 visiting boats", "12 visiting boats"]
    expect tab.texts(css(".away .share")) == ["$10.00", "$10.00"]

    set_terms(office, Terms { capacity: 6, fee: 50.00, owners_percent: 50 })
    tab.reload()
    tab.click("Correct")
    tab.click("Use today's terms")
    tab.click("Save the correction")
    expect tab.texts(css(".away .share")) == ["$12.50", "$12.50"]

    anns = ann.open_tab("/credit")
    expect anns.texts(css(".stats .earned")) == ["$19.17"] and anns.count(css("td .badge")) == 1
  })
}

test "a correction isn't given terms that were changed after the harbormaster read them" {
  play(() => {
    office = busy_week().office
    set_terms(office, Terms { capacity: 6, fee: 50.00, owners_percent: 50 })
    tab = office.open_tab("/logbook/2027-03-02")
    tab.click("Correct")
    tab.click("Use today's terms")
    expect tab.has_text(css("dialog"), "Today's are room for 6, and 50% of $50.00.")
    tab.set_network(:late_request(5s))
    tab.click("Save the correction")
    set_terms(office, Terms { capacity: 6, fee: 900.00, owners_percent: 50 })
    wait(20s)
    expect shares_on(office, 2) == ["Ann 20.00", "Bo 20.00"]

    // They can go ahead once they've seen the new ones.
    tab.set_network(:ok)
    expect tab.has_text(css("dialog"), "Today's are room for 6, and 50% of $900.00.")
    tab.click("Save the correction")
    expect shares_on(office, 2) == ["Ann 450.00", "Bo 450.00"]
  })
}

test "a correction is stopped once if the night is corrected under its open form" {
  play(() => {
    office = busy_week().office
    tab = office.open_tab("/logbook/2027-03-02")
    tab.click("Correct")
    tab.type("Visiting boats", "7")
    correct_visitors(office, 2, 6)
    expect becomes_true(15s, () => tab.count(css(".entries p")) == 2)
    tab.click("Save the correction")
    expect tab.has_text(css("dialog"), "has changed since")
    expect shares_on(office, 2) == ["Ann 0.00", "Bo 0.00"]
    tab.click("Save the correction")
    expect shares_on(office, 2) == ["Ann 10.00", "Bo 10.00"]
  })
}

test "a correction's form first says whom it would leave overpaid, and by how much" {
  play(() => {
    office = paid_week().office
    set_fee(office, 30.00)
    tab = office.open_tab("/logbook/2027-03-02")
    tab.click("Correct")
    expect tab.value("Visiting boats") == "12" and tab.count(css(".overpaid")) == 0
    tab.click("Use today's terms")
    expect tab.texts(css(".overpaid p"))
      == ["Ann will be overpaid by $5.00.", "Bo will be overpaid by $5.00."]
    tab.click("Use today's terms")
    tab.type("Visiting boats", "7")
    expect tab.texts(css(".overpaid p"))
      == ["Ann will be overpaid by $10.00.", "Bo will be overpaid by $10.00."]
    expect shares_on(office, 2) == ["Ann 20.00", "Bo 20.00"]
    tab.click("Save the correction")
    expect shares_on(office, 2) == ["Ann 10.00", "Bo 10.00"] and tab.count(css("dialog")) == 0

    // Ann's later credit covers what she would lose, and Cy hasn't been paid.
    record_visitors(office, 4, 7)
    tab.visit("/logbook/2027-03-01")
    tab.click("Correct")
    tab.type("Visiting boats", "6")
    expect tab.texts(css(".overpaid p")) == ["Bo will be overpaid by $16.66."]
  })
}

test "a correction that a payout overtakes isn't saved until its warning has been shown" {
  play(() => {
    office = busy_week().office
    tab = office.open_tab("/logbook/2027-03-02")
    tab.click("Correct")
    tab.type("Visiting boats", "7")
    expect tab.count(css(".overpaid")) == 0
    tab.set_network(:late_request(5s))
    tab.click("Save the correction")
    _ = pay(office, march(4), without: ["Bo"])
    wait(20s)
    expect shares_on(office, 2) == ["Ann 20.00", "Bo 20.00"]

    tab.set_network(:ok)
    expect tab.texts(css(".overpaid p")) == ["Ann will be overpaid by $10.00."]
    tab.click("Save the correction")
    expect shares_on(office, 2) == ["Ann 10.00", "Bo 10.00"]
  })
}

test "the logbook shows each night of the month, and what they add up to" {
  play(() => {
    Cast { office, bo, .. } = busy_week()
    _ = away(bo, 6, 7)
    tab = office.open_tab("/logbook")
    expect tab.texts(css(".stats dd")) == ["25", "2", "$60.00"]
    expect tab.texts(css(".night > *"))[..24].join(", ")
      == "1, 7 visitors, 3 away, $20.00, 2, 12 visitors, 2 away, $40.00, 3, 6 visitors, 1 away, "
        + "4, To record, 1 away, 5, 1 away, 6, 1 away, 1 waiting, 7, 1 waiting, 8, 9, 10"

    tab.click("Next month")
    expect tab.is_visible("April 2027") and tab.texts(css(".stats dd")) == ["0", "0", "$0.00"]
  })
}

test "the desk leads to a night that hasn't been recorded, and then stops asking" {
  play(() => {
    desk = busy_week().office.open_tab("/")
    expect desk.texts(css(".alert"))
      == ["Owners were away on 1 night that you haven't recorded. Record Thu, Mar 4"]
    desk.click("Record Thu, Mar 4")
    desk.type("Visiting boats", "0")
    desk.click("Record the night")
    desk.click("Desk")
    expect desk.count(css(".alert")) == 0
  })
}

test "the credits are listed largest first, and each leads to its owner's nights" {
  play(() => {
    tab = busy_week().office.open_tab("/credits")
    expect tab.texts(css(".stats dd")) == ["$60.00", "25", "3"]
    expect table_rows(tab, columns: 5) == [
      "Ann | A1 | 3 | 2 | $26.67",
      "Bo | A2 | 2 | 2 | $26.66",
      "Cy | B1 | 1 | 1 | $6.67",
      "Di | B2 | 0 | 0 | $0.00",
    ]
    expect tab.attribute("Download CSV", "href") == "/downloads/credits/2027"

    tab.click("Cy")
    expect tab.texts(css("h1, .stats .earned, tbody button"))
      == ["Cy's credit", "$6.67", "Mon, Mar 1"]
  })
}

test "a desk that's left open moves on to the new night, without the last one's count" {
  play(() => {
    office = open_office()
    wait(14h + 50m)
    desk = office.open_tab("/")
    desk.type("Visiting boats", "9")
    wait(20m)
    expect desk.is_visible("Tuesday, March 2, 2027") and not desk.is_visible("Visiting boats")
    move_clock(17h)
    wait(20m)
    expect desk.value("Visiting boats") == ""
  })
}

test "until 17:00 the desk points to last night, and then it offers tonight's form by itself" {
  play(() => {
    office = signed_in("admin")
    set_terms(office, usual_terms, time_zone: "Europe/Oslo")
    ann = owner(office, "Ann", "A1")
    wait_until(1, 15)
    wait(59m)
    (desk, other_tab) = (office.open_tab("/"), office.open_tab("/"))
    too_early = "Tonight can't be recorded before 17:00, by the harbor's clock."
    expect desk.texts(css(".daytime"))
      == ["{too_early} Last night isn't recorded yet. Go to Sun, Feb 28"]

    other_tab.click("Go to Sun, Feb 28")
    other_tab.type("Visiting boats", "7")
    other_tab.click("Record the night")
    _ = away(ann, 1, 1)
    accept_all(office)
    wait(march(1).start_of_day() + 16h - 1s - Clock.now())
    expect desk.texts(css(".daytime")) == [too_early] and not desk.is_visible("Visiting boats")

    wait(2s)
    desk.type("Visiting boats", "7")
    desk.click("Record the night")
    expect shares_on(office, 1) == ["Ann 20.00"]
  })
}
