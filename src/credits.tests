import server/scenarios { kill, start, wait }
import ./main { play }
import ./nights
import ./notices
import ./helpers/calendar { march }
import ./helpers/harbors { Cast, busy_week, open_office }
import ./helpers/steps { accept_all, owner }
import ./helpers/users { id_of, signed_in }

with scenarios

test "an owner's credit is the sum of their shares, and outlasts a restart" {
  play(() => {
    Cast { office, ann, bo, cy, di } = busy_week()
    kill()
    start([])
    anns = ann.send(Server.credits.mine(2027))
    expect anns.lines.map(it => "{it.date.day}: {it.share}") == ["3: 0.00", "2: 20.00", "1: 6.67"]
    expect anns.open_nights == 3
    expect anns == office.send(Server.credits.of_owner(id_of(office, "Ann"), 2027))
    expect [ann, bo, cy, di].map(it => it.send(Server.credits.mine(2027)).credit)
      == [26.67, 26.66, 6.67, 0.00]
  })
}

test "the office's credits add up to the season's rebates" {
  play(() => {
    totals = busy_week().office.send(Server.credits.season(2027))
    expect totals.owners.map(it => "{it.owner} {it.nights_away} {it.earning_nights} {it.credit}")
      == ["Ann 3 2 26.67", "Bo 2 2 26.66", "Cy 1 1 6.67", "Di 0 0 0.00"]
    expect (totals.rebates, totals.visitors, totals.covered) == (60.00, 25, 3)
  })
}

test "a notice that spans New Year earns in both seasons" {
  play(() => {
    (eve, day) = (Date { year: 2027, month: 12, day: 31 }, Date { year: 2028, month: 1, day: 1 })
    first_office = open_office()
    (ann, bo) = (owner(first_office, "Ann", "A1"), owner(first_office, "Bo", "A2"))
    _ = ann.send(Server.notices.hand_in(eve, day, ""))
    _ = bo.send(Server.notices.hand_in(day, day, ""))
    accept_all(first_office)
    kill()
    wait(24h * 307)
    start([])

    office = signed_in("admin")
    for night in [eve, day] { office.send(Server.nights.record(night, 7)) }
    years: [Year] = [2026, 2027, 2028]
    expect years.map(year => signed_in("Ann").send(Server.credits.mine(year)).credit)
      == [0.00, 20.00, 10.00]
    expect years.map(year => office.send(Server.credits.season(year)).rebates)
      == [0.00, 20.00, 20.00]
  })
}

test "an owner can't read another's credit" {
  play(() => {
    Cast { office, bo, .. } = busy_week()
    expect bo.send(Server.credits.of_owner(id_of(office, "Ann"), 2027)) fails e
      and e.kind is :forbidden
    expect bo.send(Server.credits.season(2027)) fails e and e.kind is :forbidden
    expect bo.send(Server.nights.sheet(march(1))) fails e and e.kind is :forbidden
  })
}
