import server/scenarios { Checkpoint, checkpoint, kill, last_as_reply, set_peer, start, wait }
import ./main { play }
import ./people
import ./helpers/calendar { march, wait_until }
import ./helpers/harbors { Cast, busy_week, open_office }
import ./helpers/readings { mail_counts, mail_subjects }
import ./helpers/steps { accept_all, away, cancel_payment, owner, pay, record_visitors }
import ./helpers/users { email_of, id_of }

with scenarios

fn last_mail(since: Checkpoint, name: Str) -> Text {
  last_as_reply(since.outgoing_calls("MAIL {email_of(name)}")).body
}

fn text_about(what: Str) -> Text {
  "A payment to you of {what} by the harbormaster.\n\nSee your payments and balance at https://app.example/credit\n"
}

test "an owner is mailed their own amount for each payment and cancellation, even if disabled" {
  play(() => {
    office = busy_week().office
    office.send(Server.people.set_disabled(id_of(office, "Bo"), each(false, true)))
    wait(1m)
    since = checkpoint()
    _ = pay(office, march(4), without: ["Cy"])
    wait(1h)
    expect mail_counts(since) == [1, 1, 0]
    expect last_mail(since, "Ann") == text_about("26.67 USD was made")
    expect last_mail(since, "Bo") == text_about("26.66 USD was made")

    cancel_payment(office, 1, "Bo")
    expect cancel_payment(office, 1, "Bo") fails _
    wait(1h)
    expect mail_counts(since) == [1, 2, 0]
    expect last_mail(since, "Bo") == text_about("26.66 USD was canceled")
  })
}

test "a disabled owner is mailed their payment, but not the answer to their notice" {
  play(() => {
    office = open_office()
    _ = (away(owner(office, "Ann", "A1"), 1, 1), away(owner(office, "Bo", "A2"), 1, 1))
    office.send(Server.people.set_disabled(id_of(office, "Bo"), true))
    since = checkpoint()
    accept_all(office)
    wait_until(2, 9)
    answer = "Your notice starting March 1 was accepted"
    expect last_mail(since, "Ann")
      == "{answer} by the harbormaster.\n\nSee your nights at https://app.example/nights\n"

    record_visitors(office, 1, 7)
    _ = pay(office, march(1))
    wait(1h)
    payment = "A payment to you of 10.00 USD was made"
    expect mail_subjects(since, "Ann") == [answer, payment]
    expect mail_subjects(since, "Bo") == [payment]
  })
}

test "mail that waits for the relay outlasts a crash, and is sent once" {
  play(() => {
    Cast { office, cy, .. } = busy_week()
    wait(1m)
    set_peer("smtp", :down)
    since = checkpoint()
    _ = away(cy, 10, 12)
    accept_all(office)
    _ = pay(office, march(4), without: ["Bo", "Cy"])
    wait(5s)
    kill()
    set_peer("smtp", :ok)
    start([])
    wait(1h)
    expect mail_subjects(since, "Cy") == ["Your notice starting March 10 was accepted"]
    expect mail_subjects(since, "Ann") == ["A payment to you of 26.67 USD was made"]
    expect mail_subjects(since, "Bo").is_empty()
  })
}
