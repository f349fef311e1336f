// What a harbormaster sees and does on the page. `busy_week` has the figures that these expect.
import test_tabs { css }
import server/scenarios { becomes_true }
import ./account { joined, signed_in }
import ./berths { owner }
import ./harbor { march, open_office }
import ./main { play }
import ./notices { away }

with scenarios, test_tabs

test "a new harbor's desk says what to do first" {
  play(() => {
    tab = signed_in("admin").open_tab("/")
    expect tab.texts(css(".alert a")) == ["Set up the harbor", "invite them by email"]
    _ = (open_office(), joined("Ann"))
    tab.reload()
    expect tab.texts(css(".alert")) == ["1 person has an account but no berth. Give out berths"]
  })
}

test "the harbormaster accepts one notice and returns another, and the owners see it" {
  play(() => {
    office = open_office()
    (ann, bo) = (owner(office, "Ann", "A1"), owner(office, "Bo", "A2"))
    _ = (away(bo, 8, 9), away(ann, 2, 2))
    (desk, anns, bos) = (office.open_tab("/"), ann.open_tab("/"), bo.open_tab("/"))
    expect desk.texts(css(".waiting li p")) == ["A2 Bo", "Mar 8 – Mar 9", "A1 Ann", "Mar 2"]

    desk.click("Accept Ann, Mar 2")
    desk.click("Return Bo, Mar 8 – Mar 9")
    desk.type("Tell them why", "We're dredging.")
    desk.click("Return it")
    expect desk.is_visible("None is waiting.")
    expect becomes_true(15s, () => anns.is_visible("Accepted"))
    expect becomes_true(15s, () => bos.is_visible("The harbormaster says: We're dredging."))
  })
}

test "Accept is stopped once if the owner has changed the notice since it was shown" {
  play(() => {
    office = open_office()
    ann = owner(office, "Ann", "A1")
    id = away(ann, 2, 4)
    desk = office.open_tab("/")
    ann.send(Server.notices.withdraw(id, [march(3)]))
    expect becomes_true(15s, () => desk.is_visible("Withdrawn: Mar 3"))
    desk.click("Accept Ann, Mar 2 – Mar 4")
    expect desk.has_text(css("body"), "has changed since")
    expect ann.send(Server.notices.mine())[0].standing is :waiting
    desk.click("Accept Ann, Mar 2 – Mar 4")
    expect ann.send(Server.notices.mine())[0].standing is :accepted
  })
}

test "an owner who opens one of the office's addresses is turned away" {
  play(() => {
    tab = owner(open_office(), "Ann", "A1").open_tab("/desk")
    expect tab.is_visible("Go to the start") and not tab.is_visible("Notices to answer")
    tab.click("Go to the start")
    expect tab.address() == "/nights"
  })
}
