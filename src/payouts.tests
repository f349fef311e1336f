import tasks
import server/scenarios { TestClient, checkpoint, kill, start, wait }
import ./credits
import ./harbor
import ./main { play }
import ./nights
import ./notices
import ./people
import ./roles { Role }
import ./helpers/calendar { february_28, march }
import ./helpers/harbors { Cast, busy_week, paid_week }
import ./helpers/readings { dues, listed_balances, mail_counts, totals }
import ./helpers/steps {
  accept_all, cancel_payment, correct_visitors, pay, proposal, record_visitors, set_currency,
  set_terms, usual_terms,
}
import ./helpers/users { id_of, invited, signed_in }

with scenarios

fn pay_one(office: TestClient, day: Int, owner_id: Text, amount: Money) {
  var amounts = Map<Text, Money>()
  amounts[owner_id] = amount
  _ = office.send(Server.payouts.make(Seen.of(Proposal { last_night: march(day), amounts }), ""))
}

const too_late = "The last night to pay for has to have passed."
const too_early = "The last night can't be before the previous payout's, which was March 4, 2027."

test "a preview has what's due up to its last night, and the nights that it would miss" {
  play(() => {
    office = busy_week().office
    expect dues(office, february_28).is_empty()
    expect dues(office, march(1)) == ["Ann 6.67", "Bo 6.66", "Cy 6.67"]
    expect dues(office, march(4)) == ["Ann 26.67", "Bo 26.66", "Cy 6.67"]
    expect office.send(Server.payouts.preview(march(3))).unrecorded.is_empty()
    expect office.send(Server.payouts.preview(march(4))).unrecorded == [march(4)]
    expect dues(office, march(5)) fails e and e.message == too_late
    expect pay_one(office, 5, id_of(office, "Cy"), 6.67) fails e and e.message == too_late
  })
}

test "a payout leaves the season's credit alone, and the next can't end before it" {
  play(() => {
    office = paid_week().office
    expect dues(office, march(4)) == ["Cy 6.67"]
    expect office.send(Server.credits.season(2027)).rebates == 60.00
    expect dues(office, march(3)) fails e and e.message == too_early
    expect pay_one(office, 3, id_of(office, "Cy"), 6.67) fails e and e.message == too_early
  })
}

test "a night has passed at the harbor's midnight" {
  play(() => {
    office = busy_week().office
    set_terms(office, usual_terms, time_zone: "Pacific/Honolulu")
    expect pay(office, march(4)) fails e and e.message == too_late
    wait(1h)
    expect pay(office, march(4)) == 1
  })
}

// Ann and Bo are overpaid by $10.00 each, and then Ann earns $20.00.
fn overpaid_week() -> Cast {
  cast = paid_week()
  correct_visitors(cast.office, 2, 7)
  record_visitors(cast.office, 4, 7)
  cast
}

test "what was overpaid comes off later credit, and a payout with nobody in it is refused" {
  play(() => {
    office = overpaid_week().office
    expect dues(office, march(4)) == ["Ann 10.00", "Cy 6.67"]
    expect pay_one(office, 4, id_of(office, "Bo"), -10.00) fails e and e.code == "changed_elsewhere"
    expect pay(office, march(4)) == 2
    expect pay(office, march(4)) fails e and e.message == "There's nobody in this payout."
    expect pay_one(office, 4, id_of(office, "Ann"), 0) fails e and e.code == "changed_elsewhere"
  })
}

test "what was overpaid comes off the next season's credit too" {
  play(() => {
    Cast { office, bo, .. } = overpaid_week()
    expect pay(office, march(4)) == 2
    january_2 = Date { year: 2028, month: 1, day: 2 }
    _ = bo.send(Server.notices.hand_in(january_2, january_2, ""))
    accept_all(office)
    kill()
    wait(24h * 304)
    start([])

    (later_office, later_bo) = (signed_in("admin"), signed_in("Bo"))
    expect "{later_office.send(Server.harbor.about()).today}" == "2028-01-03"
    later_office.send(Server.nights.record(january_2, 7))
    expect later_bo.send(Server.credits.mine(2028)).credit == 20.00
    expect dues(later_office, january_2) == ["Bo 10.00"]
    expect pay(later_office, january_2) == 3
    expect listed_balances(later_office) == ["Ann 0.00", "Bo 0.00", "Cy 0.00", "Di 0.00"]
  })
}

test "nothing is saved unless each amount is the whole of what's due" {
  play(() => {
    office = busy_week().office
    (everyone, not_ann) = (proposal(office, march(4)), proposal(office, march(4), ["Ann"]))
    record_visitors(office, 4, 7)
    expect office.send(Server.payouts.make(everyone, "")) fails e and e.code == "changed_elsewhere"
    expect pay_one(office, 4, id_of(office, "Cy"), each(6.66, 6.68)) fails e
      and e.code == "changed_elsewhere"
    expect pay_one(office, 4, "nobody", 0) fails e and e.code == "changed_elsewhere"
    expect dues(office, march(4)) == ["Ann 46.67", "Bo 26.66", "Cy 6.67"]

    // The amount of an owner who is left out doesn't matter.
    expect office.send(Server.payouts.make(not_ann, "")) == 1
    expect dues(office, march(4)) == ["Ann 46.67"]
  })
}

test "when two harbormasters confirm at once, one payout is made" {
  play(() => {
    simulate(only: [], () => {
      staff = [busy_week().office, invited("Hal", :staff).0]
      record_visitors(staff[0], 4, 7)
      wait(1m)
      (seen, since) = (proposal(staff[0], march(4)), checkpoint())
      replies = tasks.map_index(2, i => staff[i].post_call(Server.payouts.make(seen, "")))
      expect replies.count(it => it.status() == 200) == 1
      expect replies.count(it => it.contains("changed_elsewhere")) == 1
      wait(1m)
      kill()
      start([])
      wait(1m)
      expect mail_counts(since) == [1, 1, 1]
      expect totals(staff[0]) == ["1: 80.00"] and dues(staff[0], march(4)).is_empty()
    })
  })
}

test "when two harbormasters cancel a payment as a third pays, nobody is paid twice" {
  play(() => {
    simulate(only: [], () => {
      (office, (hal, _), (ida, _)) =
        (paid_week().office, invited("Hal", :staff), invited("Ida", :staff))
      bo_id = id_of(office, "Bo")
      again = Proposal {
        last_night: march(4),
        amounts: Map.of([bo_id], id => (copy id, Money.units(2666))),
      }

      replies = tasks.map_index(3, i => match i {
        0 => hal.post_call(Server.payouts.cancel(1, bo_id, "Wrong account"))
        1 => ida.post_call(Server.payouts.cancel(1, bo_id, "No such bank"))
        else => office.post_call(Server.payouts.make(Seen.of(again), ""))
      })

      expect replies[..2].count(it => it.status() == 200) == 1
      expect replies[..2].count(it => it.contains("has already canceled")) == 1
      if replies[2].status() == 200 {
        expect totals(office) == ["2: 26.66", "1: 26.67"]
      } else {
        expect replies[2].contains("changed_elsewhere") and totals(office) == ["1: 26.67"]
      }
    })
  })
}

test "nobody makes or cancels a payment to themselves, and an owner does neither at all" {
  play(() => {
    Cast { office, ann, bo, .. } = busy_week()
    office.send(Server.people.set_role(id_of(office, "Bo"), each(Role.staff, Role.admin)))
    expect bo.send(Server.payouts.preview(march(4))).dues.map(it => it.may_pay)
      == [true, false, true]
    expect pay(bo, march(4)) fails e and e.message == "Another harbormaster has to pay you."
    expect dues(ann, march(4)) fails e and e.kind is :forbidden
    expect pay_one(ann, 4, id_of(office, "Cy"), 6.67) fails e and e.kind is :forbidden

    expect pay(bo, march(4), without: ["Bo"]) == 1
    expect dues(office, march(4)) == ["Bo 26.66"] and pay(office, march(4)) == 2
    expect totals(office) == ["2: 26.66", "1: 33.34"]

    expect cancel_payment(bo, 2, "Bo") fails e
      and e.message == "Another harbormaster has to cancel a payment to you."
    expect ann.send(Server.payouts.cancel(1, id_of(office, "Cy"), "No.")) fails e
      and e.kind is :forbidden
    cancel_payment(bo, 1, "Cy")
    expect dues(office, march(4)) == ["Cy 6.67"]
  })
}

test "the currency stays once there's a payout, even if every rebate is corrected to zero" {
  play(() => {
    office = paid_week().office
    for day in [1, 2] { correct_visitors(office, day, 6) }
    expect office.send(Server.credits.season(2027)).rebates == 0
    expect set_currency(office, :eur) fails e
      and e.message == "The currency can't be changed, since owners have been paid in USD."
  })
}

test "a payment is canceled once, with a reason, and is then due again" {
  play(() => {
    office = paid_week().office
    for reason in ["", " ", "x".repeat(301)] {
      body = "\{\"number\":1,\"owner_id\":\"{id_of(office, "Bo")}\",\"reason\":\"{reason}\"}"
      expect office.post("/_calls/payouts/cancel", body).contains("Give a reason")
    }

    expect cancel_payment(office, 1, "Cy") fails e and e.message == "There's no such payment."
    expect cancel_payment(office, 2, "Bo") fails e and e.message == "There's no such payout."
    cancel_payment(office, 1, "Bo")
    expect cancel_payment(office, 1, "Bo") fails e
      and e.message == "Admin has already canceled this payment."
    expect dues(office, march(4)) == ["Bo 26.66", "Cy 6.67"]
  })
}
