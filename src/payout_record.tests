import calls { Edit }
import server/scenarios { anonymous, kill, start }
import ./main { play }
import ./people
import ./helpers/calendar { march, wait_until }
import ./helpers/harbors { Cast, busy_week, open_office, paid_week }
import ./helpers/readings { payout_rows, totals }
import ./helpers/steps {
  accept_all, away, cancel_payment, correct_visitors, owner, pay, record_visitors, release_berth,
  set_currency,
}
import ./helpers/users { id_of }

with scenarios

test "a payout stays as it was made, through a correction, a later payout and a restart" {
  play(() => {
    office = paid_week().office
    first = office.send(Server.payout_record.list(1)).payouts[0]
    expect (first.last_night, first.note, first.signed.by) == (march(4), "Spring", "Admin")
    expect time.date(first.signed.at) == march(5)

    correct_visitors(office, 2, 7)
    record_visitors(office, 4, 7)
    _ = (pay(office, march(4)), office.send(Server.account.rename(Edit.of("Admin", "Ida"))))
    kill()
    start([])
    expect totals(office) == ["2: 16.67", "1: 53.33"]
    expect office.send(Server.payout_record.list(1)).payouts[1] == first
    expect payout_rows(office, 2)[1..]
      == ["2,Ann,ann@example.com,10.00,paid", "2,Cy,cy@example.com,6.67,paid"]
  })
}

test "a canceled payment stays in the record, and its owner is paid again after leaving" {
  play(() => {
    Cast { office, bo, .. } = paid_week()
    cancel_payment(office, 1, "Bo")
    expect totals(office) == ["1: 26.67"]

    _ = bo.send(Server.account.rename(Edit.of("Bo", "Robert")))
    release_berth(office, "Bo")
    office.send(Server.people.set_disabled(id_of(office, "Bo"), true))
    expect pay(office, march(4)) == 2
    expect payout_rows(office, 2)[1..]
      == ["2,Cy,cy@example.com,6.67,paid", "2,Robert,bo@example.com,26.66,paid"]
    expect payout_rows(office, 1) == [
      "Payout,Owner,Email,Amount (USD),Status",
      "1,Ann,ann@example.com,26.67,paid",
      "1,Bo,bo@example.com,26.66,canceled",
    ]
  })
}

test "a download is in the harbor's currency, and sorted by name and then address" {
  play(() => {
    office = open_office()
    set_currency(office, :eur)
    for (joined_as, name) in [("Zed", "Zed"), ("Di", "de Wit"), ("Cy", "Ann"), ("Ann", "Ann")] {
      client = owner(office, joined_as, joined_as)
      _ = (client.send(Server.account.rename(Edit.of(joined_as, name))), away(client, 1, 1))
    }

    accept_all(office)
    wait_until(2, 9)
    record_visitors(office, 1, 7)
    expect payout_rows(office, pay(office, march(1))) == [
      "Payout,Owner,Email,Amount (EUR),Status",
      "1,Ann,ann@example.com,5.00,paid",
      "1,Ann,cy@example.com,5.00,paid",
      "1,de Wit,di@example.com,5.00,paid",
      "1,Zed,zed@example.com,5.00,paid",
    ]
  })
}

test "the record is in pages, newest first" {
  play(() => {
    office = busy_week().office
    expect office.send(Server.payout_record.list(1)) == Page { payouts: [], page_count: 0 }
    for _ in 0..11 { cancel_payment(office, pay(office, march(4)), "Cy") }
    numbers: [PageNumber] = [1, 2, 3]
    pages = numbers.map(page => office.send(Server.payout_record.list(page)))
    expect pages.map(page => page.payouts.map(it => it.number))
      == [[11, 10, 9, 8, 7, 6, 5, 4, 3, 2], [1], []]
    expect pages.all(page => page.page_count == 2)
  })
}

test "the record and its downloads are only for a harbormaster" {
  play(() => {
    Cast { office, ann, .. } = paid_week()
    expect totals(ann) fails e and e.kind is :forbidden
    expect ann.get("/downloads/payouts/{each(1, 2)}").status() == 403
    expect anonymous().get("/downloads/payouts/1").status() == 401
    expect office.get("/downloads/payouts/2").status() == 404
  })
}
