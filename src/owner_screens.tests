// What an owner sees and does on the page. `busy_week` has the figures that these expect.
import test_tabs { BrowserTab, css }
import server/scenarios { wait }
import ./decisions
import ./main { play }
import ./notices
import ./helpers/calendar { march, wait_until }
import ./helpers/harbors { Cast, busy_week, open_office }
import ./helpers/readings { days_away, drawn_boats, table_rows }
import ./helpers/steps { accept_all, away, owner, record_visitors, return_oldest }
import ./helpers/users { joined }

with scenarios, test_tabs

test "a newcomer is told that they need a berth" {
  play(() => {
    tab = joined("Mal").open_tab("/")
    expect tab.is_visible("You don't have a berth here") and not tab.is_visible("Hand in")
    expect tab.texts(css("header nav a")) == ["My nights", "My credit"]
  })
}

test "an owner picks nights on the calendar, across a month's end, and hands them in" {
  play(() => {
    ann = owner(open_office(), "Ann", "A1")
    tab = ann.open_tab("/")
    tab.click("Wed, Mar 31")
    tab.click("Tue, Mar 30")  // An earlier night starts over.
    expect tab.is_visible("Hand in 1 night")
    tab.click("Next month")
    tab.click("Fri, Apr 2")
    expect tab.value("First night") == "2027-03-30" and tab.value("Last night") == "2027-04-02"
    expect tab.count(css(".day[aria-pressed=true]")) == 2
    tab.type("Note for the harbormaster (optional)", "Off to the islands")
    tab.click("Hand in 4 nights")

    expect tab.texts(css(".day.waiting .date")) == ["1", "2"] and tab.value("First night") == ""
    expect days_away(ann) == [[30, 31, 1, 2]]
    expect ann.send(Server.notices.mine())[0].remark == "Off to the islands"
  })
}

fn type_nights(tab: BrowserTab, first: Str, last: Str) {
  tab.type("First night", first)
  tab.type("Last night", last)
}

test "nights that can't be handed in are explained, and what was typed stays" {
  play(() => {
    wait_until(1, 17)
    office = open_office()
    tab = owner(office, "Ann", "A1").open_tab("/")
    type_nights(tab, "2027-02-27", "2027-03-02")
    tab.click("Hand in 4 nights")
    expect tab.is_visible("February 27 has already passed.")

    type_nights(tab, "2027-03-01", "2027-03-02")
    record_visitors(office, 1, 3)
    tab.click("Hand in 2 nights")
    expect tab.is_visible("March 1 is closed, since its visitors have been recorded.")
    expect tab.value("Last night") == "2027-03-02" and tab.is_disabled("Mon, Mar 1")
  })
}

test "a notice is handed in once, whatever the network does" {
  play(() => {
    ann = owner(open_office(), "Ann", "A1")
    tab = ann.open_tab("/")
    type_nights(tab, "2027-03-04", "2027-03-05")
    tab.set_network(each(:lost_request(1), :lost_reply(1), :repeat(5s)))
    tab.click("Hand in 2 nights")
    wait(45s)
    expect days_away(ann) == [[4, 5]] and tab.value("First night") == ""
  })
}

test "the calendar shows what became of each night, under the right weekday" {
  play(() => {
    ann = busy_week().ann
    _ = away(ann, 9, 9)
    tab = ann.open_tab("/")
    expect tab.texts(css(".day small"))[..10]
      == ["$6.67", "$20.00", "No rebate", "Away", "Away", "Away", "", "", "Waiting", ""]
    expect tab.texts(css(".day[aria-current] .date")) == ["5"]

    // March begins on a Monday, so one blank comes between the seven headings and its first day.
    expect tab.texts(css(".weekday"))[..2] == ["Sun", "Mon"]
    expect tab.texts(css(".month > :nth-child(9) .date")) == ["1"]
  })
}

test "an owner reads each notice's answer, and what it has earned" {
  play(() => {
    Cast { office, ann, bo, di, .. } = busy_week()
    id = ann.send(Server.notices.mine())[0].id
    office.send(Server.decisions.strike(id, march(4)))
    ann.send(Server.notices.withdraw(id, [march(6)]))
    tab = ann.open_tab("/")
    expect tab.texts(css(".current strong, .current .badge, .current small, .current .earned")) == [
      "Mar 1 – Mar 5",
      "Accepted",
      "4 nights",
      "Withdrawn: Mar 6",
      "The harbormaster found your berth in use: Mar 4",
      "Admin struck Mar 4 on Mar 5, 2027, 9:00 AM",
      "$26.67",
    ]

    // All of Bo's nights are recorded, so there's nothing to withdraw.
    bos = bo.open_tab("/")
    bos.click("Past and withdrawn notices (1)")
    expect bos.is_visible("You have no nights coming up.")
    expect bos.texts(css(".list button")) == ["Change dates"]

    dis = di.open_tab("/")
    dis.click("Past and withdrawn notices (1)")
    expect dis.is_visible("Returned")
    expect dis.is_visible("The harbormaster says: We're dredging by your berth.")
    expect dis.count(css(".list button")) == 0
  })
}

test "an owner who comes home early withdraws the nights that are still open" {
  play(() => {
    ann = busy_week().ann
    tab = ann.open_tab("/")
    tab.click("Withdraw from Mar 1 – Mar 6")
    expect tab.texts(css(".choices label")) == ["Thu, Mar 4", "Fri, Mar 5", "Sat, Mar 6"]
    tab.click("Tick all")
    tab.press_in("Thu, Mar 4", "enter")
    expect days_away(ann) == [[1, 2, 3, 4, 5, 6]]
    tab.click(css(".choices label", text: "Thu, Mar 4"))
    tab.click("Withdraw 2 nights")
    expect tab.is_visible("Withdrawn: Mar 5 – Mar 6") and days_away(ann) == [[1, 2, 3, 4]]
  })
}

test "an owner is told if a night was recorded while their withdrawal was on its way" {
  play(() => {
    office = open_office()
    ann = owner(office, "Ann", "A1")
    _ = away(ann, 1, 2)
    accept_all(office)
    wait_until(1, 17)
    tab = ann.open_tab("/")
    tab.click("Withdraw from Mar 1 – Mar 2")
    tab.click("Tick all")
    tab.set_network(:late_request(2s))
    tab.click("Withdraw 2 nights")
    record_visitors(office, 1, 7)
    wait(10s)
    expect tab.is_visible("March 1 is closed, since its visitors have been recorded.")
    expect tab.is_visible("Withdraw 1 night") and days_away(ann) == [[1, 2]]
  })
}

test "an owner's credit lists the nights that earned it, and how each was worked out" {
  play(() => {
    tab = busy_week().bo.open_tab("/")
    expect tab.texts(css(".stats dd")) == ["$26.66", "2 of 2", "0 nights"]
    tab.click("My credit")
    expect table_rows(tab, columns: 6)
      == ["Tue, Mar 2 | 12 | 6 | 2 | $40.00 | $20.00", "Mon, Mar 1 | 7 | 1 | 3 | $20.00 | $6.66"]

    tab.click("Mon, Mar 1")
    expect tab.texts(css("dialog p")) == [
      "1 visitor in vacated berths × $20.00 = $20.00. That's $6.66 each for 3 owners, and a leftover cent for each of the 2 earliest notices.",
      "The notice for berth A2 was number 3 of 3, and earned $6.66.",
    ]
    expect drawn_boats(tab) == ["6 of 6", "1 of 3", "0 of 0"]
    tab.click("Close")
    tab.click("Tue, Mar 2")
    expect drawn_boats(tab) == ["6 of 6", "2 of 2", "4 of 4"]
  })
}

test "nights that earned nothing are shown on request, and other seasons by a link" {
  play(() => {
    tab = busy_week().ann.open_tab("/credit")
    all_seasons: List<Text> = ["$26.67", "$0.00", "$26.67"]
    expect tab.texts(css(".stats dd")) == ["$26.67", "2 of 3", "3 nights"] + all_seasons
    expect tab.texts(css("tbody button")) == ["Tue, Mar 2", "Mon, Mar 1"]
    tab.click("Also show 1 night that earned nothing")
    tab.click("Wed, Mar 3")
    expect tab.is_visible("No rebate, since the guest dock has room for every visitor.")
    tab.click("Close")

    tab.click("2026")
    expect tab.texts(css(".stats dd")) == ["$0.00", "0 of 0", "0 nights"] + all_seasons
    expect tab.has_text(css("main"), "No night has earned anything this season.")
  })
}

test "tonight's returned notice stays in view, and a waiting one isn't counted as yet to record" {
  play(() => {
    office = open_office()
    ann = owner(office, "Ann", "A1")
    _ = (away(ann, 1, 1), away(ann, 4, 5))
    return_oldest(office, "Too late.")
    tab = ann.open_tab("/")
    expect tab.texts(css(".current .badge")) == ["Returned", "Waiting"]
    expect tab.texts(css(".stats dd")) == ["$0.00", "0 of 0", "0 nights"]
  })
}

test "the calendar offers nights as far ahead as the server takes them" {
  play(() => {
    tab = owner(open_office(), "Ann", "A1").open_tab("/")
    for _ in 0..11 { tab.click("Next month") }
    expect not tab.is_disabled("Tue, Feb 29")
    tab.click("Next month")
    expect tab.is_disabled("Wed, Mar 1")
  })
}
