import server/scenarios { Checkpoint, checkpoint, kill, last_as_reply, set_peer, start, wait }
import ./decisions
import ./main { play }
import ./people
import ./helpers/calendar { in_march, march, wait_until }
import ./helpers/harbors { Cast, Start, accepted_trip, busy_week, open_office }
import ./helpers/readings { mail_counts, mail_subjects }
import ./helpers/steps {
  accept_all, away, cancel_payment, change_to, oldest_waiting, owner, pay, record_visitors,
  return_oldest,
}
import ./helpers/users { email_of, id_of }

with scenarios

fn last_mail(since: Checkpoint, name: Str) -> Text {
  last_as_reply(since.outgoing_calls("MAIL {email_of(name)}")).body
}

fn text_about(what: Str) -> Text {
  "A payment to you of {what} by the harbormaster.\n\nSee your payments and balance at https://app.example/credit\n"
}

test "each owner is mailed the answer to their own notice, once" {
  play(() => {
    office = open_office()
    _ = (away(owner(office, "Ann", "A1"), 2, 3), away(owner(office, "Bo", "A2"), 8, 9))
    since = checkpoint()
    office.send(Server.decisions.accept(oldest_waiting(office)))
    return_oldest(office, "We're dredging.")
    wait(1h)

    (anns, bos) =
      (since.outgoing_calls("MAIL ann@example.com"), since.outgoing_calls("MAIL bo@example.com"))
    expect anns.size == 1 and last_as_reply(anns).contains("starting March 2 was accepted")
    expect bos.size == 1 and last_as_reply(bos).contains("starting March 8 was returned")
    expect last_as_reply(bos).contains("https://app.example/nights")
  })
}

test "an owner is mailed one answer to the nights that a change gains" {
  play(() => {
    Start { office, ann, id, .. } = accepted_trip()
    wait(1m)
    since = checkpoint()
    change_to(ann, id, in_march(12, 17))
    return_oldest(office, "Dredging")
    wait(1m)
    mail = since.outgoing_calls("MAIL ann@example.com")
    expect mail.size == 1
      and last_as_reply(mail).contains("new nights starting March 15 was returned")

    change_to(ann, id, in_march(9, 15))
    accept_all(office)
    change_to(ann, id, in_march(10, 15))  // This gains nothing.
    wait(1m)
    later = since.outgoing_calls("MAIL ann@example.com")
    expect later.size == 2
      and last_as_reply(later).contains("new nights starting March 9 was accepted")
  })
}

test "an owner is mailed their own amount for each payment and cancellation, even if disabled" {
  play(() => {
    office = busy_week().office
    office.send(Server.people.set_disabled(id_of(office, "Bo"), each(false, true)))
    wait(1m)
    since = checkpoint()
    _ = pay(office, march(4), without: ["Cy"])
    wait(1h)
    expect mail_counts(since) == [1, 1, 0]
    expect last_mail(since, "Ann") == text_about("26.67 USD was made")
    expect last_mail(since, "Bo") == text_about("26.66 USD was made")

    cancel_payment(office, 1, "Bo")
    expect cancel_payment(office, 1, "Bo") fails _
    wait(1h)
    expect mail_counts(since) == [1, 2, 0]
    expect last_mail(since, "Bo") == text_about("26.66 USD was canceled")
  })
}

test "a disabled owner is mailed their payment, but not the answer to their notice" {
  play(() => {
    office = open_office()
    _ = (away(owner(office, "Ann", "A1"), 1, 1), away(owner(office, "Bo", "A2"), 1, 1))
    office.send(Server.people.set_disabled(id_of(office, "Bo"), true))
    since = checkpoint()
    accept_all(office)
    wait_until(2, 9)
    answer = "Your notice starting March 1 was accepted"
    expect last_mail(since, "Ann")
      == "{answer} by the harbormaster.\n\nSee your nights at https://app.example/nights\n"

    record_visitors(office, 1, 7)
    _ = pay(office, march(1))
    wait(1h)
    payment = "A payment to you of 10.00 USD was made"
    expect mail_subjects(since, "Ann") == [answer, payment]
    expect mail_subjects(since, "Bo") == [payment]
  })
}

test "mail that waits for the relay outlasts a crash, and is sent once" {
  play(() => {
    Cast { office, cy, .. } = busy_week()
    wait(1m)
    set_peer("smtp", :down)
    since = checkpoint()
    _ = away(cy, 10, 12)
    accept_all(office)
    _ = pay(office, march(4), without: ["Bo", "Cy"])
    wait(5s)
    kill()
    set_peer("smtp", :ok)
    start([])
    wait(1h)
    expect mail_subjects(since, "Cy") == ["Your notice starting March 10 was accepted"]
    expect mail_subjects(since, "Ann") == ["A payment to you of 26.67 USD was made"]
    expect mail_subjects(since, "Bo").is_empty()
  })
}
