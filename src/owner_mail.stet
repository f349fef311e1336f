// Tells an owner by email of the answer to their notice, and of each payment and cancellation.
// Call a `tell` function in the change that saves its news, so that neither happens without the
// other.
import error
import json { Json }
import smtp
import time { Date }
import server/backend { Tx }
import server/jobs
import ../share/rebate { Money }
import ../share/wording
import ./outbox
import ./outbox { Mailer }
import ./state { database, OpenedNotice, State, Verdict }

// A disabled owner is still paid, and can't sign in to see it.
pub table Topic | mails_disabled: Bool | screen: Str | shown_there: Str {
  answers       | false                | "nights"    | "your nights"
  payments      | true                 | "credit"    | "your payments and balance"
}

data News { owner_id: Text, subject: Text }
News is Json { is_saved = true }

// Mail that's waiting is saved under its queue's name, which is all that tells its topic.
data Answers {}
data Payments {}

Answers is jobs.Queue {
  name = "answers"
  Value = News
}

Payments is jobs.Queue {
  name = "payments"
  Value = News
}

// `nights` are those that were answered. The harbormaster's reason isn't copied into the mail, so
// that it stays in its private row.
pub fn tell_answer(edit tx: Tx, opened: OpenedNotice, nights: [Date], verdict: Verdict) {
  outcome = if verdict is :accepted { "accepted" } else { "returned" }
  request = opened.notice.request

  // The answer to a change mustn't read as if it were for the whole trip.
  subject: Text = if request.change is none {
    "Your notice starting {wording.day(request.first)} was {outcome}"
  } else {
    "Your notice of new nights starting {wording.day(nights[0])} was {outcome}"
  }

  Answers {}.add(edit tx, opened.owner_id, News { owner_id: opened.owner_id, subject })
}

pub type PaymentEvent = made | canceled

pub fn tell_payment(db: State, edit tx: Tx, owner_id: Text, amount: Money, event: PaymentEvent) {
  currency = db.settings?.currency else :usd
  subject: Text = "A payment to you of {amount} {currency.code} was {event.name}"
  Payments {}.add(edit tx, owner_id, News { owner_id, subject })
}

// Sends a topic's mail until the server stops. `account_mail.send_links` logs what's wrong with the
// settings.
pub fn send_all(topic: Topic) {
  mailer = outbox.mailer() catch _ { return }
  match topic {
    :answers => Answers {}.run_calls(database, :one_peer, job => send(mailer, topic, job))
    :payments => Payments {}.run_calls(database, :one_peer, job => send(mailer, topic, job))
  }
}

// If this fails, it's called again later.
fn send(mailer: Mailer, topic: Topic, job: jobs.Job<News>) {
  News { owner_id, subject } = job.value
  member = database.members().get(owner_id) else panic("every owner has an account")
  if member.disabled and not topic.mails_disabled { return }
  address = smtp.Address.parse_international(member.name)
    else fail jobs.give_up(error.other("the owner's address can't be mailed"))
  link: Href = "{mailer.site_url}/{topic.screen}"
  text: Text = "{subject} by the harbormaster.\n\nSee {topic.shown_there} at {link}\n"
  mailer.send(address, subject, text, job.idempotency_key)
}
