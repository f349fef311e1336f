// A night's own page in the logbook. `busy_week` has the figures.
import test_tabs { css }
import server/scenarios { becomes_true, wait }
import ../../share/rebate { Terms }
import ../main { play }
import ../helpers/calendar { march, wait_until }
import ../helpers/harbors { Cast, busy_week, open_office, paid_week }
import ../helpers/readings { shares_on }
import ../helpers/steps {
  accept_all, away, correct_visitors, owner, pay, record_visitors, set_fee, set_terms,
}

with scenarios, test_tabs

test "an unrecorded night's sheet shows and previews the terms of its own date" {
  play(() => {
    office = open_office()
    _ = away(owner(office, "Ann", "A1"), 1, 3)
    accept_all(office)
    wait_until(2, 10)
    set_fee(office, 60.00)
    wait_until(2, 20)
    set_fee(office, 50.00)
    wait_until(4, 9)
    set_fee(office, 80.00)
    tab = office.open_tab("/")
    expect tab.texts(css(".terms")) == ["This night has room for 6, and 50% of $80.00."]
    for (day, fee, share) in [
      (1, "$40.00", "$20.00"), (2, "$50.00", "$25.00"), (3, "$50.00", "$25.00"),
    ] {
      tab.visit("/logbook/{march(day)}")
      expect tab.texts(css(".terms")) == ["This night has room for 6, and 50% of {fee}."]
      tab.type("Visiting boats", "7")
      expect tab.texts(css(".away .share")) == [share]
      tab.click("Record the night")
      expect tab.is_visible("Recorded") and tab.texts(css(".away .share")) == [share]
    }
  })
}

// ## Corrections

test "a correction changes the shares, keeps the first entry, and is shown to the owner" {
  play(() => {
    Cast { office, ann, .. } = busy_week()
    tab = office.open_tab("/logbook/2027-03-02")
    tab.click("Correct")
    tab.type("Visiting boats", "7")
    tab.click("Save the correction")
    expect tab.texts(css(".entries strong")) == ["7 visiting boats", "12 visiting boats"]
    expect tab.texts(css(".away .share")) == ["$10.00", "$10.00"]

    set_terms(office, Terms { capacity: 6, fee: 50.00, owners_percent: 50 })
    tab.reload()
    tab.click("Correct")
    tab.click("Use today's terms")
    tab.click("Save the correction")
    expect tab.texts(css(".away .share")) == ["$12.50", "$12.50"]

    anns = ann.open_tab("/credit")
    expect anns.texts(css(".stats .earned")) == ["$19.17"] and anns.count(css("td .badge")) == 1
  })
}

test "a correction that changes nothing closes its form, and isn't saved" {
  play(() => {
    Cast { office, ann, .. } = busy_week()
    tab = office.open_tab("/logbook/2027-03-02")
    tab.click("Correct")
    tab.click("Save the correction")
    expect tab.count(css("dialog")) == 0
    expect tab.texts(css(".entries strong")) == ["12 visiting boats"]
    expect ann.open_tab("/credit").count(css("td .badge")) == 0
  })
}

test "a correction isn't given terms that were changed after the harbormaster read them" {
  play(() => {
    office = busy_week().office
    set_terms(office, Terms { capacity: 6, fee: 50.00, owners_percent: 50 })
    tab = office.open_tab("/logbook/2027-03-02")
    tab.click("Correct")
    tab.click("Use today's terms")
    expect tab.has_text(css("dialog"), "Today's are room for 6, and 50% of $50.00.")
    tab.set_network(:late_request(5s))
    tab.click("Save the correction")
    set_terms(office, Terms { capacity: 6, fee: 900.00, owners_percent: 50 })
    wait(20s)
    expect shares_on(office, 2) == ["Ann 20.00", "Bo 20.00"]

    // They can go ahead once they've seen the new ones.
    tab.set_network(:ok)
    expect tab.has_text(css("dialog"), "Today's are room for 6, and 50% of $900.00.")
    tab.click("Save the correction")
    expect shares_on(office, 2) == ["Ann 450.00", "Bo 450.00"]
  })
}

test "a correction is stopped once if the night is corrected under its open form" {
  play(() => {
    office = busy_week().office
    tab = office.open_tab("/logbook/2027-03-02")
    tab.click("Correct")
    tab.type("Visiting boats", "7")
    correct_visitors(office, 2, 6)
    expect becomes_true(15s, () => tab.count(css(".entries p")) == 2)
    tab.click("Save the correction")
    expect tab.has_text(css("dialog"), "has changed since")
    expect shares_on(office, 2) == ["Ann 0.00", "Bo 0.00"]
    tab.click("Save the correction")
    expect shares_on(office, 2) == ["Ann 10.00", "Bo 10.00"]
  })
}

test "a correction's form first says whom it would leave overpaid, and by how much" {
  play(() => {
    office = paid_week().office
    set_fee(office, 30.00)
    tab = office.open_tab("/logbook/2027-03-02")
    tab.click("Correct")
    expect tab.value("Visiting boats") == "12" and tab.count(css(".overpaid")) == 0
    tab.click("Use today's terms")
    expect tab.texts(css(".overpaid p"))
      == ["Ann will be overpaid by $5.00.", "Bo will be overpaid by $5.00."]
    tab.click("Use today's terms")
    tab.type("Visiting boats", "7")
    expect tab.texts(css(".overpaid p"))
      == ["Ann will be overpaid by $10.00.", "Bo will be overpaid by $10.00."]
    expect shares_on(office, 2) == ["Ann 20.00", "Bo 20.00"]
    tab.click("Save the correction")
    expect shares_on(office, 2) == ["Ann 10.00", "Bo 10.00"] and tab.count(css("dialog")) == 0

    // Ann's later credit covers what she would lose, and Cy hasn't been paid.
    record_visitors(office, 4, 7)
    tab.visit("/logbook/2027-03-01")
    tab.click("Correct")
    tab.type("Visiting boats", "6")
    expect tab.texts(css(".overpaid p")) == ["Bo will be overpaid by $16.66."]
  })
}

test "a correction that a payout overtakes isn't saved until its warning has been shown" {
  play(() => {
    office = busy_week().office
    tab = office.open_tab("/logbook/2027-03-02")
    tab.click("Correct")
    tab.type("Visiting boats", "7")
    expect tab.count(css(".overpaid")) == 0
    tab.set_network(:late_request(5s))
    tab.click("Save the correction")
    _ = pay(office, march(4), without: ["Bo"])
    wait(20s)
    expect shares_on(office, 2) == ["Ann 20.00", "Bo 20.00"]

    tab.set_network(:ok)
    expect tab.texts(css(".overpaid p")) == ["Ann will be overpaid by $10.00."]
    tab.click("Save the correction")
    expect shares_on(office, 2) == ["Ann 10.00", "Bo 10.00"]
  })
}
