// Starts this build on the files in old_data/, which earlier programs wrote in scenes.
import calls { Seen }
import test_tabs { css }
import server/scenarios { checkpoint, kill, start, wait, write_file }
import ./balances
import ./credits
import ./decisions { Offer }
import ./main { play }
import ./notices
import ./payouts
import ./helpers/calendar { in_march, march, wait_until }
import ./helpers/readings {
  asked, dues, list_texts, listed, listed_balances, mail_counts, mail_subjects, shares_on,
  table_rows, totals,
}
import ./helpers/steps { accept_all, change_to, pay, record_visitors, return_oldest, set_fee }
import ./helpers/users { signed_in }

with scenarios, test_tabs

// From before strikes and terms were signed. Ann and Bo were away on March 1 and 2, and Bo was
// struck from March 1, which isn't recorded. March 2 was recorded with 7 visitors and a fee of
// $30.02, and the fee was then put back to $40.
const before_signatures = embed "old_data/before_signatures/"

// From before there were payouts. Cy was away on March 1, Ann on March 1 to 4 and Bo on March 1 and
// 2, and the first three nights were recorded with 7, 12 and 6 visitors.
const before_payouts = embed "old_data/before_payouts/"

// From before a trip's dates could be changed. It's the morning of March 1, Ann's notice for March
// 10 to 14 is accepted, and Bo has a berth.
const before_trips = embed "old_data/before_trips/"

// From before it was saved which nights a return or a release took. It's the morning of March 1.
// - Ann's accepted March 10 to 14 was changed to end on March 20, and then on March 16. The
//   waiting nights were returned.
// - Bo's March 3 to 20 was changed to March 6 to 22, and its first notice was returned. It was then
//   changed to March 21 to 23, and those were accepted.
// - Cy withdrew March 14 from his accepted March 10 to 14, and his berth was released.
// - Di's March 3 to 20 was cut to March 6 and 7, and is waiting.
const before_losses = embed "old_data/before_losses/"

// From when answers and entries had their author and time in two loose fields, and each kind of
// mail had a type of its own. It's March 5, and the first three nights are as in `before_payouts`,
// but Admin recorded March 2 with 11 visitors at 08:00, and Hal corrected it at 09:00. Hal returned
// Bo's March 20 and 21. Then the relay went down, Cy's March 10 to 12 was accepted, Ann alone was
// paid, and the server was killed.
const with_waiting_mail = embed "old_data/with_waiting_mail/"

fn start_on(files: [(Str, [u8])], day: Int = 5, hour: Int = 9) {
  kill()
  wait_until(day, hour)
  for (name, bytes) in files { write_file("data/{name}", bytes) }
  start([])
}

test "old data opens with every credit as it was, and a strike that has no author" {
  play(() => {
    start_on(before_signatures)
    (ann, bo) = (signed_in("Ann"), signed_in("Bo"))
    expect [ann, bo].map(it => it.send(Server.credits.mine(2027)).credit) == [7.51, 7.50]
    tab = bo.open_tab("/")
    tab.click("Past and withdrawn notices (1)")
    expect tab.texts(css(".earlier small"))
      == ["1 night", "The harbormaster found your berth in use: Mar 1"]
  })
}

test "the terms in old data count as the first, and have no author" {
  play(() => {
    start_on(before_signatures)
    office = signed_in("admin")
    set_fee(office, 60.00)
    record_visitors(office, 1, 7)
    expect shares_on(office, 1) == ["Ann 20.00"] and shares_on(office, 2) == ["Ann 7.51", "Bo 7.50"]
    expect table_rows(office.open_tab("/settings"), columns: 5) == [
      "Mar 5, 2027, 9:00 AM | Admin | 6 | $60.00 | 50%",
      "Before this list began |  | 6 | $40.00 | 50%",
    ]
  })
}

test "data from before payouts opens with every credit as it was, and nothing paid" {
  play(() => {
    start_on(before_payouts)
    expect ["Ann", "Bo", "Cy"].map(name => signed_in(name).send(Server.credits.mine(2027)).credit)
      == [26.67, 26.66, 6.67]
    office = signed_in("admin")
    expect totals(office).is_empty()
    expect listed_balances(office) == ["Ann 26.67", "Bo 26.66", "Cy 6.67"]

    expect dues(office, march(1)) == ["Ann 6.67", "Bo 6.66", "Cy 6.67"]
    expect dues(office, march(5)) fails _
    expect dues(office, march(4)) == ["Ann 26.67", "Bo 26.66", "Cy 6.67"]
    expect office.send(Server.payouts.preview(march(4))).unrecorded == [march(4)]
    since = checkpoint()
    expect pay(office, march(4), without: ["Cy"], note: "Spring") == 1
    wait(1m)
    kill()
    start([])
    expect totals(office) == ["1: 53.33"] and mail_counts(since) == [1, 1, 0]
    expect listed_balances(office) == ["Ann 0.00", "Bo 0.00", "Cy 6.67"]
    expect signed_in("Ann").send(Server.balances.mine()).payments.map(it => "{it.amount} {it.note}")
      == ["26.67 Spring"]
    expect office.send(Server.credits.season(2027)).rebates == 60.00
    expect pay(office, march(3)) fails _
  })
}

test "a notice in data from before changes of dates is a trip of its own" {
  play(() => {
    start_on(before_trips, day: 1, hour: 10)

    // A scene's usual keys are those of the scene that wrote the files, and haven't expired yet.
    office = signed_in("admin").with_header("idempotency-key", "new-answer")
    ann = signed_in("Ann").with_header("idempotency-key", "new-dates")
    expect listed(ann) == ["10 to 14: accepted 10 11 12 13 14"]
    change_to(ann, ann.send(Server.notices.mine())[0].id, in_march(12, 17))
    expect listed(ann) == ["12 to 17: accepted 12 13 14, waiting 15 16 17"]
    expect asked(office) == ["Ann 15 16 17"]
    since = checkpoint()
    accept_all(office)
    wait(1m)
    kill()
    start([])
    expect listed(ann) == ["12 to 17: accepted 12 13 14 15 16 17"]
    expect since.outgoing_calls("MAIL ann@example.com").size == 1
  })
}

test "a return or a release reads as it did, where old data can't tell which nights it took" {
  play(() => {
    start_on(before_losses, day: 1, hour: 10)
    expect list_texts(signed_in("Ann").open_tab("/")) == [
      "Mar 10 – Mar 14",
      "Accepted",
      "5 nights",
      "Returned: Mar 15 – Mar 20",
      "The harbormaster says: Dredging",
    ]

    cys = signed_in("Cy").open_tab("/")
    cys.click("Past and withdrawn notices (1)")
    expect cys.texts(css(".earlier p > *, .earlier small")) == ["Mar 10 – Mar 14", "Withdrawn"]
    expect listed(signed_in("Bo")) == ["21 to 23: accepted 21 22 23"]
    expect asked(signed_in("admin")) == ["Di 6 7"]
  })
}

test "a return covers just the nights that it answered, where old data can tell" {
  play(() => {
    start_on(before_losses, day: 1, hour: 10)
    office = signed_in("admin").with_header("idempotency-key", "new-return")
    return_oldest(office, "Dredging")
    expect list_texts(signed_in("Di").open_tab("/"))[..3]
      == ["Mar 6 – Mar 7", "Returned", "Withdrawn: Mar 3 – Mar 5, Mar 8 – Mar 20"]
    expect list_texts(signed_in("Bo").open_tab("/"))[3..5]
      == ["Withdrawn: Mar 3 – Mar 5", "Returned: Mar 6 – Mar 20"]
  })
}

test "mail that was waiting in old data is sent, once" {
  play(() => {
    since = checkpoint()
    start_on(with_waiting_mail, day: 5, hour: 10)
    wait(1h)
    expect mail_subjects(since, "Cy") == ["Your notice starting March 10 was accepted"]
    expect mail_subjects(since, "Ann") == ["A payment to you of 26.67 USD was made"]
    expect mail_subjects(since, "Bo").is_empty()
  })
}

test "the answers and entries in old data keep their authors and times" {
  play(() => {
    start_on(with_waiting_mail, day: 5, hour: 10)
    (office, bo) = (signed_in("admin"), signed_in("Bo"))
    expect office.open_tab("/logbook/2027-03-02").texts(css(".entries p")) == [
      "12 visiting boats, corrected by Hal on Mar 5, 2027, 9:00 AM",
      "11 visiting boats, recorded by Admin on Mar 5, 2027, 8:00 AM",
    ]
    expect list_texts(bo.open_tab("/"))
      == ["Mar 20 – Mar 21", "Returned", "The harbormaster says: Dredging"]
    late = Offer { notice_id: bo.send(Server.notices.mine())[1].id, nights: [march(20), march(21)] }
    expect office.send(Server.decisions.accept(Seen.of(late))) fails e
      and e.message == "Hal has already answered this notice."
  })
}
