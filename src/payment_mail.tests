import server/scenarios { Checkpoint, checkpoint, last_as_reply, wait }
import ./main { play }
import ./people
import ./helpers/calendar { march }
import ./helpers/harbors { busy_week }
import ./helpers/readings { mail_counts }
import ./helpers/steps { cancel_payment, pay }
import ./helpers/users { email_of, id_of }

with scenarios

fn last_mail(since: Checkpoint, name: Str) -> Text {
  last_as_reply(since.outgoing_calls("MAIL {email_of(name)}")).body
}

fn text_about(what: Str) -> Text {
  "A payment to you of {what} by the harbormaster.\n\nSee your payments and balance at https://app.example/credit\n"
}

test "an owner is mailed their own amount for each payment and cancellation, even if disabled" {
  play(() => {
    office = busy_week().office
    office.send(Server.people.set_disabled(id_of(office, "Bo"), each(false, true)))
    wait(1m)
    since = checkpoint()
    _ = pay(office, march(4), without: ["Cy"])
    wait(1h)
    expect mail_counts(since) == [1, 1, 0]
    expect last_mail(since, "Ann") == text_about("26.67 USD was made")
    expect last_mail(since, "Bo") == text_about("26.66 USD was made")

    cancel_payment(office, 1, "Bo")
    expect cancel_payment(office, 1, "Bo") fails _
    wait(1h)
    expect mail_counts(since) == [1, 2, 0]
    expect last_mail(since, "Bo") == text_about("26.66 USD was canceled")
  })
}
