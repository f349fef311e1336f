// An owner's calendar and list of trips. `busy_week` and `accepted_trip` have the figures.
import test_tabs { BrowserTab, css }
import server/scenarios { kill, start, wait }
import ../berths { Berth }
import ../decisions
import ../main { play }
import ../nights
import ../notices
import ../helpers/calendar { in_march, march, wait_until }
import ../helpers/harbors { Cast, Start, accepted_trip, busy_week, open_office }
import ../helpers/readings { asked, days_away, list_texts, listed }
import ../helpers/steps {
  accept_all, away, change_to, give_berth, owner, record_visitors, release_berth, return_oldest,
}
import ../helpers/users { invited, joined }

with scenarios, test_tabs

test "a newcomer is told that they need a berth" {
  play(() => {
    tab = joined("Mal").open_tab("/")
    expect tab.is_visible("You don't have a berth here") and not tab.is_visible("Hand in")
    expect tab.texts(css("header nav a")) == ["My nights", "My credit"]
  })
}

// ## The calendar, and handing in

fn type_nights(tab: BrowserTab, first: Str, last: Str) {
  tab.type("First night", first)
  tab.type("Last night", last)
}

test "an owner picks nights on the calendar, across a month's end, and hands them in" {
  play(() => {
    ann = owner(open_office(), "Ann", "A1")
    tab = ann.open_tab("/")
    tab.click("Wed, Mar 31")
    tab.click("Tue, Mar 30")  // An earlier night starts over.
    expect tab.is_visible("Hand in 1 night")
    tab.click("Next month")
    tab.click("Fri, Apr 2")
    expect tab.value("First night") == "2027-03-30" and tab.value("Last night") == "2027-04-02"
    expect tab.count(css(".day[aria-pressed=true]")) == 2
    tab.type("Note for the harbormaster (optional)", "Off to the islands")
    tab.click("Hand in 4 nights")

    expect tab.texts(css(".day.waiting .date")) == ["1", "2"] and tab.value("First night") == ""
    expect days_away(ann) == [[30, 31, 1, 2]]
    expect ann.send(Server.notices.mine())[0].remark == "Off to the islands"
  })
}

test "nights that can't be handed in are explained, and what was typed stays" {
  play(() => {
    wait_until(1, 17)
    office = open_office()
    tab = owner(office, "Ann", "A1").open_tab("/")
    type_nights(tab, "2027-02-27", "2027-03-02")
    tab.click("Hand in 4 nights")
    expect tab.is_visible("February 27 has already passed.")

    type_nights(tab, "2027-03-01", "2027-03-02")
    record_visitors(office, 1, 3)
    tab.click("Hand in 2 nights")
    expect tab.is_visible("March 1 is closed, since its visitors have been recorded.")
    expect tab.value("Last night") == "2027-03-02" and tab.is_disabled("Mon, Mar 1")
  })
}

test "a notice is handed in once, whatever the network does" {
  play(() => {
    ann = owner(open_office(), "Ann", "A1")
    tab = ann.open_tab("/")
    type_nights(tab, "2027-03-04", "2027-03-05")
    tab.set_network(each(:lost_request(1), :lost_reply(1), :repeat(5s)))
    tab.click("Hand in 2 nights")
    wait(45s)
    expect days_away(ann) == [[4, 5]] and tab.value("First night") == ""
  })
}

test "the calendar shows what became of each night, under the right weekday" {
  play(() => {
    ann = busy_week().ann
    _ = away(ann, 9, 9)
    tab = ann.open_tab("/")
    expect tab.texts(css(".day small"))[..10]
      == ["$6.67", "$20.00", "No rebate", "Away", "Away", "Away", "", "", "Waiting", ""]
    expect tab.texts(css(".day[aria-current] .date")) == ["5"]

    // March begins on a Monday, so one blank comes between the seven headings and its first day.
    expect tab.texts(css(".weekday"))[..2] == ["Sun", "Mon"]
    expect tab.texts(css(".month > :nth-child(9) .date")) == ["1"]
  })
}

test "the calendar offers nights as far ahead as the server takes them" {
  play(() => {
    tab = owner(open_office(), "Ann", "A1").open_tab("/")
    for _ in 0..11 { tab.click("Next month") }
    expect not tab.is_disabled("Tue, Feb 29")
    tab.click("Next month")
    expect tab.is_disabled("Wed, Mar 1")
  })
}

// ## Withdrawing

test "an owner who comes home early withdraws the nights that are still open" {
  play(() => {
    ann = busy_week().ann
    tab = ann.open_tab("/")
    tab.click("Withdraw from Mar 1 – Mar 6")
    expect tab.texts(css(".choices label")) == ["Thu, Mar 4", "Fri, Mar 5", "Sat, Mar 6"]
    tab.click("Tick all")
    tab.press_in("Thu, Mar 4", "enter")
    expect days_away(ann) == [[1, 2, 3, 4, 5, 6]]
    tab.click(css(".choices label", text: "Thu, Mar 4"))
    tab.click("Withdraw 2 nights")
    expect tab.is_visible("Withdrawn: Mar 5 – Mar 6") and days_away(ann) == [[1, 2, 3, 4]]
  })
}

test "an owner is told if a night was recorded while their withdrawal was on its way" {
  play(() => {
    office = open_office()
    ann = owner(office, "Ann", "A1")
    _ = away(ann, 1, 2)
    accept_all(office)
    wait_until(1, 17)
    tab = ann.open_tab("/")
    tab.click("Withdraw from Mar 1 – Mar 2")
    tab.click("Tick all")
    tab.set_network(:late_request(2s))
    tab.click("Withdraw 2 nights")
    record_visitors(office, 1, 7)
    wait(10s)
    expect tab.is_visible("March 1 is closed, since its visitors have been recorded.")
    expect tab.is_visible("Withdraw 1 night") and days_away(ann) == [[1, 2]]
  })
}

// ## Changing dates

fn type_dates(tab: BrowserTab, first: Str, last: Str) {
  tab.type("New first night", first)
  tab.type("New last night", last)
}

test "an owner moves a trip, and her list and her calendar say which nights are waiting" {
  play(() => {
    Start { office, ann, .. } = accepted_trip()
    tab = ann.open_tab("/")
    tab.click("Change dates of Mar 10 – Mar 14")
    expect (tab.value("New first night"), tab.value("New last night"))
      == ("2027-03-10", "2027-03-14")
    type_dates(tab, "2027-03-12", "2027-03-17")
    tab.click("Save")
    expect not tab.is_visible("Save")
    expect list_texts(tab) == [
      "Mar 12 – Mar 17",
      "Accepted",
      "Waiting: Mar 15 – Mar 17",
      "6 nights",
      "Withdrawn: Mar 10 – Mar 11",
    ]
    expect tab.texts(css(".day.accepted .date")) == ["12", "13", "14"]
    expect tab.texts(css(".day.waiting .date")) == ["15", "16", "17"]

    accept_all(office)
    tab.reload()
    expect list_texts(tab)
      == ["Mar 12 – Mar 17", "Accepted", "6 nights", "Withdrawn: Mar 10 – Mar 11"]
    tab.click("Change dates of Mar 12 – Mar 17")
    tab.click("Save")
    expect not tab.is_visible("Save") and asked(office).is_empty()
    expect listed(ann) == ["12 to 17: accepted 12 13 14 15 16 17"]
  })
}

test "a trip whose nights are all recorded can be made longer, and shows all that it has earned" {
  play(() => {
    Start { office, ann, .. } = accepted_trip()
    wait_until(14, 17)
    for day in 10..=14 { record_visitors(office, day, 7) }
    tab = ann.open_tab("/")
    tab.click("Past and withdrawn notices (1)")
    tab.click("Change dates of Mar 10 – Mar 14")
    tab.type("New last night", "2027-03-16")
    tab.click("Save")
    accept_all(office)
    wait_until(15, 17)
    record_visitors(office, 15, 7)
    tab.reload()
    expect list_texts(tab) == ["Mar 10 – Mar 16", "Accepted", "7 nights", "$120.00"]
  })
}

test "dates that are refused are explained, and what was typed stays" {
  play(() => {
    ann = accepted_trip().ann
    _ = away(ann, 20, 22)
    tab = ann.open_tab("/")
    tab.click("Change dates of Mar 10 – Mar 14")
    for (first, last, why) in [
      ("2027-03-12", "2027-03-20", "March 20 is on another of your trips."),
      ("2027-03-14", "2027-03-12", "The last night can't be before the first."),
      ("2027-02-28", "2027-03-12", "February 28 has already passed."),
    ] {
      type_dates(tab, first, last)
      tab.click("Save")
      expect tab.has_text(css("dialog"), why) and tab.value("New first night") == first
    }

    tab.click("Cancel")
    expect tab.texts(css(".current strong")) == ["Mar 10 – Mar 14", "Mar 20 – Mar 22"]
  })
}

test "nights that are returned under an open form aren't asked for again unseen" {
  play(() => {
    Start { office, ann, id, .. } = accepted_trip()
    change_to(ann, id, in_march(10, 17))
    tab = ann.open_tab("/")
    tab.click("Change dates of Mar 10 – Mar 17")
    tab.type("New first night", "2027-03-11")
    tab.set_network(:late_request(2s))
    tab.click("Save")
    return_oldest(office, "Dredging")
    wait(10s)
    tab.set_network(:ok)
    expect listed(ann) == ["10 to 14: accepted 10 11 12 13 14"]
    expect tab.value("New last night") == "2027-03-14"
    tab.click("Save")
    expect listed(ann) == ["11 to 14: accepted 11 12 13 14"]
  })
}

test "dates are changed once, whatever the network does" {
  play(() => {
    Start { office, ann, .. } = accepted_trip()
    tab = ann.open_tab("/")
    tab.click("Change dates of Mar 10 – Mar 14")
    type_dates(tab, "2027-03-12", "2027-03-17")
    tab.set_network(each(:lost_request(1), :lost_reply(1), :repeat(5s)))
    tab.click("Save")
    wait(45s)
    expect asked(office) == ["Ann 15 16 17"] and not tab.is_visible("Save")
  })
}

// ## What the list says became of a trip

test "an owner reads each notice's answer, and what it has earned" {
  play(() => {
    Cast { office, ann, bo, di, .. } = busy_week()
    id = ann.send(Server.notices.mine())[0].id
    office.send(Server.decisions.strike(id, march(4)))
    ann.send(Server.notices.withdraw(id, [march(6)]))
    tab = ann.open_tab("/")
    expect tab.texts(css(".current strong, .current .badge, .current small, .current .earned")) == [
      "Mar 1 – Mar 5",
      "Accepted",
      "4 nights",
      "Withdrawn: Mar 6",
      "The harbormaster found your berth in use: Mar 4",
      "Admin struck Mar 4 on Mar 5, 2027, 9:00 AM",
      "$26.67",
    ]

    // All of Bo's nights are recorded, so there's nothing to withdraw.
    bos = bo.open_tab("/")
    bos.click("Past and withdrawn notices (1)")
    expect bos.is_visible("You have no nights coming up.")
    expect bos.texts(css(".list button")) == ["Change dates"]

    dis = di.open_tab("/")
    dis.click("Past and withdrawn notices (1)")
    expect dis.is_visible("Returned")
    expect dis.is_visible("The harbormaster says: We're dredging by your berth.")
    expect dis.count(css(".list button")) == 0
  })
}

test "tonight's returned notice stays in view, and a waiting one isn't counted as yet to record" {
  play(() => {
    office = open_office()
    ann = owner(office, "Ann", "A1")
    _ = (away(ann, 1, 1), away(ann, 4, 5))
    return_oldest(office, "Too late.")
    tab = ann.open_tab("/")
    expect tab.texts(css(".current .badge")) == ["Returned", "Waiting"]
    expect tab.texts(css(".stats dd")) == ["$0.00", "0 of 0", "0 nights"]
  })
}

test "an owner sees which nights were returned, and why" {
  play(() => {
    Start { office, ann, id, .. } = accepted_trip()
    change_to(ann, id, in_march(12, 17))
    return_oldest(office, "Dredging")
    tab = ann.open_tab("/")
    expect list_texts(tab) == [
      "Mar 12 – Mar 14",
      "Accepted",
      "3 nights",
      "Withdrawn: Mar 10 – Mar 11",
      "Returned: Mar 15 – Mar 17",
      "The harbormaster says: Dredging",
    ]

    // Moved altogether and returned, it has no nights left to change.
    change_to(ann, id, in_march(15, 18))
    return_oldest(office, "Still dredging")
    tab.reload()
    expect list_texts(tab) == [
      "Mar 15 – Mar 18",
      "Returned",
      "Withdrawn: Mar 10 – Mar 14",
      "The harbormaster says: Still dredging",
    ]
    expect tab.count(css(".list button")) == 0
  })
}

test "a return covers just the gained nights that it answered" {
  play(() => {
    Start { office, ann, id, .. } = accepted_trip()
    for last in [20, 16] { change_to(ann, id, in_march(10, last)) }
    return_oldest(office, "Dredging")
    tab = ann.open_tab("/")
    expect list_texts(tab) == [
      "Mar 10 – Mar 14",
      "Accepted",
      "5 nights",
      "Withdrawn: Mar 17 – Mar 20",
      "Returned: Mar 15 – Mar 16",
      "The harbormaster says: Dredging",
    ]

    change_to(ann, id, in_march(10, 16))
    accept_all(office)
    tab.reload()
    expect list_texts(tab)
      == ["Mar 10 – Mar 16", "Accepted", "7 nights", "Withdrawn: Mar 17 – Mar 20"]
  })
}

test "a first notice that was cut and then returned is listed by the nights that were returned" {
  play(() => {
    Start { office, bo, .. } = accepted_trip()
    change_to(bo, away(bo, 3, 20), in_march(6, 7))
    return_oldest(office, "Dredging")
    expect list_texts(bo.open_tab("/")) == [
      "Mar 6 – Mar 7",
      "Returned",
      "Withdrawn: Mar 3 – Mar 5, Mar 8 – Mar 20",
      "The harbormaster says: Dredging",
    ]
  })
}

test "a trip that's moved after a return and then withdrawn isn't marked as returned" {
  play(() => {
    Start { office, ann, id, .. } = accepted_trip()
    change_to(ann, id, in_march(10, 15))
    return_oldest(office, "Dredging")
    change_to(ann, id, in_march(20, 21))
    ann.send(Server.notices.withdraw(id, [march(20), march(21)]))
    expect list_texts(ann.open_tab("/")) == [
      "Mar 20 – Mar 21",
      "Withdrawn",
      "Withdrawn: Mar 10 – Mar 14, Mar 20 – Mar 21",
      "Returned: Mar 15",
      "The harbormaster says: Dredging",
    ]
  })
}

test "an owner sees which nights a release cost her, and whose it was, until they've passed" {
  play(() => {
    Start { office, ann, id, .. } = accepted_trip()
    ann.send(Server.notices.withdraw(id, [march(14)]))
    hal = invited("Hal", :staff).0
    release_berth(hal, "Ann")
    give_berth(hal, "Ann", "A1")
    released: List<Text> = [
      "Mar 10 – Mar 13",
      "Berth released",
      "Withdrawn: Mar 14",
      "You lost Mar 10 – Mar 13 when Hal released your berth on Mar 1, 2027, 9:00 AM",
    ]
    tab = ann.open_tab("/")
    expect list_texts(tab) == released
    kill()
    start([])
    tab.reload()
    expect list_texts(tab) == released

    again = away(ann, 10, 13)
    tab.reload()
    expect list_texts(tab) == released + ["Mar 10 – Mar 13", "Waiting", "4 nights"]
    expect asked(office) == ["Ann 10 11 12 13"]
    ann.send(Server.notices.withdraw(again, march(10).through(march(13))))
    tab.close()
    wait_until(14, 23)
    later = ann.open_tab("/")
    expect list_texts(later) == released
    wait_until(15, 1)
    expect later.is_visible("Past and withdrawn notices (2)")
  })
}

test "a release partway through a trip is told once, and until its nights are gained again" {
  play(() => {
    Start { office, ann, id, .. } = accepted_trip()
    change_to(ann, id, in_march(10, 16))
    wait_until(12, 9)
    release_berth(office, "Ann")
    when = "when Admin released your berth on Mar 12, 2027, 9:00 AM"
    expect list_texts(ann.open_tab("/"))
      == ["Mar 10 – Mar 11", "Accepted", "2 nights", "You lost Mar 12 – Mar 16 {when}"]

    give_berth(office, "Ann", "A1")
    change_to(ann, id, in_march(10, 14))
    expect list_texts(ann.open_tab("/")).last() == "You lost Mar 15 – Mar 16 {when}"
    change_to(ann, id, in_march(10, 16))
    expect list_texts(ann.open_tab("/")).last() == "7 nights"
  })
}

test "a trip that had nights returned and then lost the rest is marked as released" {
  play(() => {
    Start { office, ann, id, .. } = accepted_trip()
    change_to(ann, id, in_march(10, 16))
    return_oldest(office, "Dredging")
    release_berth(invited("Hal", :staff).0, "Ann")
    tab = ann.open_tab("/")
    expect list_texts(tab) == [
      "Mar 10 – Mar 14",
      "Berth released",
      "Returned: Mar 15 – Mar 16",
      "The harbormaster says: Dredging",
      "You lost Mar 10 – Mar 14 when Hal released your berth on Mar 1, 2027, 9:00 AM",
    ]
    expect tab.count(css(".list button")) == 0
  })
}

test "two releases are told in the order that they happened" {
  play(() => {
    (Start { office, ann, id, .. }, (hal, _)) = (accepted_trip(), invited("Hal", :staff))
    wait_until(12, 9)
    release_berth(hal, "Ann")
    give_berth(office, "Ann", "A1")
    change_to(ann, id, in_march(10, 13))
    accept_all(office)
    wait_until(13, 9)
    release_berth(office, "Ann")
    expect list_texts(ann.open_tab("/")) == [
      "Mar 10 – Mar 12",
      "Accepted",
      "3 nights",
      "You lost Mar 14 when Hal released your berth on Mar 12, 2027, 9:00 AM",
      "You lost Mar 13 when Admin released your berth on Mar 13, 2027, 9:00 AM",
    ]
  })
}

test "a night that's struck, gained again and struck again shows both strikes" {
  play(() => {
    Start { office, ann, id, .. } = accepted_trip()
    office.send(Server.decisions.strike(id, march(14)))
    wait(1h)
    change_to(ann, id, in_march(10, 14))
    expect asked(office) == ["Ann 14"]
    accept_all(office)
    notice_id = office.send(Server.nights.sheet(march(14))).away[0].notice_id
    office.send(Server.decisions.strike(notice_id, march(14)))
    expect list_texts(ann.open_tab("/")) == [
      "Mar 10 – Mar 13",
      "Accepted",
      "4 nights",
      "The harbormaster found your berth in use: Mar 14",
      "Admin struck Mar 14 on Mar 1, 2027, 9:00 AM",
      "Admin struck Mar 14 on Mar 1, 2027, 10:00 AM",
    ]
  })
}
