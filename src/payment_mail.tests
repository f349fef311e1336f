import server/scenarios { Checkpoint, checkpoint, last_as_reply, wait }
import ./account { email_of }
import ./harbor { march }
import ./main { play }
import ./payouts { cancel_payment, pay, unpaid_week }
import ./people { id_of }

with scenarios

// How many mails Ann, Bo and Cy have each been sent.
pub fn mail_counts(since: Checkpoint) -> List<Int> {
  ["Ann", "Bo", "Cy"].map(name => Int(since.outgoing_calls("MAIL {email_of(name)}").size))
}

fn last_mail(since: Checkpoint, name: Str) -> Text {
  last_as_reply(since.outgoing_calls("MAIL {email_of(name)}")).body
}

fn text_about(what: Str) -> Text {
  "A payment to you of {what} by the harbormaster.\n\nSee your payments and balance at https://app.example/credit\n"
}

test "an owner is mailed their own amount for each payment and cancellation, even if disabled" {
  play(() => {
    office = unpaid_week().office
    office.send(Server.people.set_disabled(id_of(office, "Bo"), each(false, true)))
    wait(1m)
    since = checkpoint()
    _ = pay(office, march(4), without: ["Cy"])
    wait(1h)
    expect mail_counts(since) == [1, 1, 0]
    expect last_mail(since, "Ann") == text_about("26.67 USD was made")
    expect last_mail(since, "Bo") == text_about("26.66 USD was made")

    cancel_payment(office, 1, "Bo")
    expect cancel_payment(office, 1, "Bo") fails _
    wait(1h)
    expect mail_counts(since) == [1, 2, 0]
    expect last_mail(since, "Bo") == text_about("26.66 USD was canceled")
  })
}
