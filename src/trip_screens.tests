// Changing a trip's dates on the page.
import test_tabs { BrowserTab, css }
import server/scenarios { kill, start, wait }
import ./decisions
import ./main { play }
import ./nights
import ./notices
import ./helpers/calendar { in_march, march, wait_until }
import ./helpers/harbors { Start, accepted_trip }
import ./helpers/readings { asked, list_texts, listed }
import ./helpers/steps {
  accept_all, away, change_to, give_berth, record_visitors, release_berth, return_oldest,
}
import ./helpers/users { invited }

with scenarios, test_tabs

fn type_dates(tab: BrowserTab, first: Str, last: Str) {
  tab.type("New first night", first)
  tab.type("New last night", last)
}

test "an owner moves a trip, and her list and her calendar say which nights are waiting" {
  play(() => {
    Start { office, ann, .. } = accepted_trip()
    tab = ann.open_tab("/")
    tab.click("Change dates of Mar 10 – Mar 14")
    expect (tab.value("New first night"), tab.value("New last night"))
      == ("2027-03-10", "2027-03-14")
    type_dates(tab, "2027-03-12", "2027-03-17")
    tab.click("Save")
    expect not tab.is_visible("Save")
    expect list_texts(tab) == [
      "Mar 12 – Mar 17",
      "Accepted",
      "Waiting: Mar 15 – Mar 17",
      "6 nights",
      "Withdrawn: Mar 10 – Mar 11",
    ]
    expect tab.texts(css(".day.accepted .date")) == ["12", "13", "14"]
    expect tab.texts(css(".day.waiting .date")) == ["15", "16", "17"]

    accept_all(office)
    tab.reload()
    expect list_texts(tab)
      == ["Mar 12 – Mar 17", "Accepted", "6 nights", "Withdrawn: Mar 10 – Mar 11"]
    tab.click("Change dates of Mar 12 – Mar 17")
    tab.click("Save")
    expect not tab.is_visible("Save") and asked(office).is_empty()
    expect listed(ann) == ["12 to 17: accepted 12 13 14 15 16 17"]
  })
}

test "an owner sees which nights were returned, and why" {
  play(() => {
    Start { office, ann, id, .. } = accepted_trip()
    change_to(ann, id, in_march(12, 17))
    return_oldest(office, "Dredging")
    tab = ann.open_tab("/")
    expect list_texts(tab) == [
      "Mar 12 – Mar 14",
      "Accepted",
      "3 nights",
      "Withdrawn: Mar 10 – Mar 11",
      "Returned: Mar 15 – Mar 17",
      "The harbormaster says: Dredging",
    ]

    // Moved altogether and returned, it has no nights left to change.
    change_to(ann, id, in_march(15, 18))
    return_oldest(office, "Still dredging")
    tab.reload()
    expect list_texts(tab) == [
      "Mar 15 – Mar 18",
      "Returned",
      "Withdrawn: Mar 10 – Mar 14",
      "The harbormaster says: Still dredging",
    ]
    expect tab.count(css(".list button")) == 0
  })
}

test "a return covers just the gained nights that it answered" {
  play(() => {
    Start { office, ann, id, .. } = accepted_trip()
    for last in [20, 16] { change_to(ann, id, in_march(10, last)) }
    return_oldest(office, "Dredging")
    tab = ann.open_tab("/")
    expect list_texts(tab) == [
      "Mar 10 – Mar 14",
      "Accepted",
      "5 nights",
      "Withdrawn: Mar 17 – Mar 20",
      "Returned: Mar 15 – Mar 16",
      "The harbormaster says: Dredging",
    ]

    change_to(ann, id, in_march(10, 16))
    accept_all(office)
    tab.reload()
    expect list_texts(tab)
      == ["Mar 10 – Mar 16", "Accepted", "7 nights", "Withdrawn: Mar 17 – Mar 20"]
  })
}

test "a first notice that was cut and then returned is listed by the nights that were returned" {
  play(() => {
    Start { office, bo, .. } = accepted_trip()
    change_to(bo, away(bo, 3, 20), in_march(6, 7))
    return_oldest(office, "Dredging")
    expect list_texts(bo.open_tab("/")) == [
      "Mar 6 – Mar 7",
      "Returned",
      "Withdrawn: Mar 3 – Mar 5, Mar 8 – Mar 20",
      "The harbormaster says: Dredging",
    ]
  })
}

test "a trip that's moved after a return and then withdrawn isn't marked as returned" {
  play(() => {
    Start { office, ann, id, .. } = accepted_trip()
    change_to(ann, id, in_march(10, 15))
    return_oldest(office, "Dredging")
    change_to(ann, id, in_march(20, 21))
    ann.send(Server.notices.withdraw(id, [march(20), march(21)]))
    expect list_texts(ann.open_tab("/")) == [
      "Mar 20 – Mar 21",
      "Withdrawn",
      "Withdrawn: Mar 10 – Mar 14, Mar 20 – Mar 21",
      "Returned: Mar 15",
      "The harbormaster says: Dredging",
    ]
  })
}

test "an owner sees which nights a release cost her, and whose it was, until they've passed" {
  play(() => {
    Start { office, ann, id, .. } = accepted_trip()
    ann.send(Server.notices.withdraw(id, [march(14)]))
    hal = invited("Hal", :staff).0
    release_berth(hal, "Ann")
    give_berth(hal, "Ann", "A1")
    released: List<Text> = [
      "Mar 10 – Mar 13",
      "Berth released",
      "Withdrawn: Mar 14",
      "You lost Mar 10 – Mar 13 when Hal released your berth on Mar 1, 2027, 9:00 AM",
    ]
    tab = ann.open_tab("/")
    expect list_texts(tab) == released
    kill()
    start([])
    tab.reload()
    expect list_texts(tab) == released

    again = away(ann, 10, 13)
    tab.reload()
    expect list_texts(tab) == released + ["Mar 10 – Mar 13", "Waiting", "4 nights"]
    expect asked(office) == ["Ann 10 11 12 13"]
    ann.send(Server.notices.withdraw(again, march(10).through(march(13))))
    tab.close()
    wait_until(14, 23)
    later = ann.open_tab("/")
    expect list_texts(later) == released
    wait_until(15, 1)
    expect later.is_visible("Past and withdrawn notices (2)")
  })
}

test "a release partway through a trip is told once, and until its nights are gained again" {
  play(() => {
    Start { office, ann, id, .. } = accepted_trip()
    change_to(ann, id, in_march(10, 16))
    wait_until(12, 9)
    release_berth(office, "Ann")
    when = "when Admin released your berth on Mar 12, 2027, 9:00 AM"
    expect list_texts(ann.open_tab("/"))
      == ["Mar 10 – Mar 11", "Accepted", "2 nights", "You lost Mar 12 – Mar 16 {when}"]

    give_berth(office, "Ann", "A1")
    change_to(ann, id, in_march(10, 14))
    expect list_texts(ann.open_tab("/")).last() == "You lost Mar 15 – Mar 16 {when}"
    change_to(ann, id, in_march(10, 16))
    expect list_texts(ann.open_tab("/")).last() == "7 nights"
  })
}

test "the desk doesn't say that an owner withdrew the nights that a release took" {
  play(() => {
    Start { office, bo, .. } = accepted_trip()
    bo.send(Server.notices.withdraw(away(bo, 1, 5), [march(5)]))
    wait_until(3, 9)
    release_berth(office, "Bo")
    expect office.open_tab("/").texts(css(".waiting small"))[..3]
      == ["2 nights", "Withdrawn: Mar 5", "Berth released: Mar 3 – Mar 4"]
  })
}

test "a trip whose nights are all recorded can be made longer, and shows all that it has earned" {
  play(() => {
    Start { office, ann, .. } = accepted_trip()
    wait_until(14, 17)
    for day in 10..=14 { record_visitors(office, day, 7) }
    tab = ann.open_tab("/")
    tab.click("Past and withdrawn notices (1)")
    tab.click("Change dates of Mar 10 – Mar 14")
    tab.type("New last night", "2027-03-16")
    tab.click("Save")
    accept_all(office)
    wait_until(15, 17)
    record_visitors(office, 15, 7)
    tab.reload()
    expect list_texts(tab) == ["Mar 10 – Mar 16", "Accepted", "7 nights", "$120.00"]
  })
}

test "a night that's struck, gained again and struck again shows both strikes" {
  play(() => {
    Start { office, ann, id, .. } = accepted_trip()
    office.send(Server.decisions.strike(id, march(14)))
    wait(1h)
    change_to(ann, id, in_march(10, 14))
    expect asked(office) == ["Ann 14"]
    accept_all(office)
    notice_id = office.send(Server.nights.sheet(march(14))).away[0].notice_id
    office.send(Server.decisions.strike(notice_id, march(14)))
    expect list_texts(ann.open_tab("/")) == [
      "Mar 10 – Mar 13",
      "Accepted",
      "4 nights",
      "The harbormaster found your berth in use: Mar 14",
      "Admin struck Mar 14 on Mar 1, 2027, 9:00 AM",
      "Admin struck Mar 14 on Mar 1, 2027, 10:00 AM",
    ]
  })
}

test "dates that are refused are explained, and what was typed stays" {
  play(() => {
    ann = accepted_trip().ann
    _ = away(ann, 20, 22)
    tab = ann.open_tab("/")
    tab.click("Change dates of Mar 10 – Mar 14")
    for (first, last, why) in [
      ("2027-03-12", "2027-03-20", "March 20 is on another of your trips."),
      ("2027-03-14", "2027-03-12", "The last night can't be before the first."),
      ("2027-02-28", "2027-03-12", "February 28 has already passed."),
    ] {
      type_dates(tab, first, last)
      tab.click("Save")
      expect tab.has_text(css("dialog"), why) and tab.value("New first night") == first
    }

    tab.click("Cancel")
    expect tab.texts(css(".current strong")) == ["Mar 10 – Mar 14", "Mar 20 – Mar 22"]
  })
}

test "nights that are returned under an open form aren't asked for again unseen" {
  play(() => {
    Start { office, ann, id, .. } = accepted_trip()
    change_to(ann, id, in_march(10, 17))
    tab = ann.open_tab("/")
    tab.click("Change dates of Mar 10 – Mar 17")
    tab.type("New first night", "2027-03-11")
    tab.set_network(:late_request(2s))
    tab.click("Save")
    return_oldest(office, "Dredging")
    wait(10s)
    tab.set_network(:ok)
    expect listed(ann) == ["10 to 14: accepted 10 11 12 13 14"]
    expect tab.value("New last night") == "2027-03-14"
    tab.click("Save")
    expect listed(ann) == ["11 to 14: accepted 11 12 13 14"]
  })
}

test "dates are changed once, whatever the network does" {
  play(() => {
    Start { office, ann, .. } = accepted_trip()
    tab = ann.open_tab("/")
    tab.click("Change dates of Mar 10 – Mar 14")
    type_dates(tab, "2027-03-12", "2027-03-17")
    tab.set_network(each(:lost_request(1), :lost_reply(1), :repeat(5s)))
    tab.click("Save")
    wait(45s)
    expect asked(office) == ["Ann 15 16 17"] and not tab.is_visible("Save")
  })
}
