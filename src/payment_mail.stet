// Tells an owner by email the amount of each of their payments and cancellations.
import json { Json }
import server/backend { Tx }
import server/jobs
import ../share/rebate { Money }
import ./account_mail
import ./answer_mail
import ./mail_settings { Mailer }
import ./state { database, State }

pub type Event = made | canceled

data News { owner_id: Text, subject: Text }
News is Json { is_saved = true }

data Payments {}

Payments is jobs.Queue {
  name = "payments"
  Value = News
}

// Call this in the change that saves the event, so that neither happens without the other.
pub fn add(db: State, edit tx: Tx, owner_id: Text, amount: Money, event: Event) {
  currency = db.settings?.currency else :usd
  subject: Text = "A payment to you of {amount} {currency.code} was {event.name}"
  Payments {}.add(edit tx, owner_id, News { owner_id, subject })
}

// Sends the mail until the server stops. `account_mail.send_links` logs what's wrong with the
// settings.
pub fn send_all() {
  (mailer, site_url) = account_mail.read_settings() catch _ { return }
  Payments {}.run_calls(database, :one_peer, job => send(mailer, site_url, job))
}

// If this fails, it's called again later. A disabled owner is mailed too, since they're still paid
// and can't sign in to see it.
fn send(mailer: Mailer, site_url: Href, job: jobs.Job<News>) {
  News { owner_id, subject } = job.value
  member = database.members().get(owner_id) else panic("every owner has an account")
  link: Href = "{site_url}/credit"
  text: Text = "{subject} by the harbormaster.\n\nSee your payments and balance at {link}\n"
  answer_mail.send_to_owner(mailer, member.name, subject, text, job.idempotency_key)
}
