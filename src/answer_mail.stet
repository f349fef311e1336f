// Tells an owner by email that their notice has been answered, since they may have sailed already.
import error
import json { Json }
import smtp
import time { Date }
import server/backend { Tx }
import server/jobs
import server/mail
import ../share/wording
import ./account_mail
import ./mail_settings { Mailer }
import ./state { database, OpenedNotice, Verdict }

// The harbormaster's reason isn't copied here, so that it stays in its private row.
data Answer { owner_id: Text, subject: Text }
Answer is Json { is_saved = true }

data Answers {}

Answers is jobs.Queue {
  name = "answers"
  Value = Answer
}

// Call this in the change that saves the decision, so that neither happens without the other.
// `nights` are those that were answered.
pub fn add(edit tx: Tx, opened: OpenedNotice, nights: [Date], verdict: Verdict) {
  outcome = if verdict is :accepted { "accepted" } else { "returned" }
  request = opened.notice.request

  // The answer to a change mustn't read as if it were for the whole trip.
  subject: Text = if request.change is none {
    "Your notice starting {wording.day(request.first)} was {outcome}"
  } else {
    "Your notice of new nights starting {wording.day(nights[0])} was {outcome}"
  }

  Answers {}.add(edit tx, opened.owner_id, Answer { owner_id: opened.owner_id, subject })
}

// Sends the mail until the server stops. `account_mail.send_links` logs what's wrong with the
// settings.
pub fn send_all() {
  (mailer, site_url) = account_mail.read_settings() catch _ { return }
  Answers {}.run_calls(database, :one_peer, job => send(mailer, site_url, job))
}

// If this fails, it's called again later.
fn send(mailer: Mailer, site_url: Href, job: jobs.Job<Answer>) {
  Answer { owner_id, subject } = job.value
  member = database.members().get(owner_id) else return
  if member.disabled { return }
  link: Href = "{site_url}/nights"
  text: Text = "{subject} by the harbormaster.\n\nSee your nights at {link}\n"
  send_to_owner(mailer, member.name, subject, text, job.idempotency_key)
}

pub fn send_to_owner(mailer: Mailer, email: Str, subject: Str, text: Str, idempotency_key: Str) {
  address = smtp.Address.parse_international(email)
    else fail jobs.give_up(error.other("the owner's address can't be mailed"))
  message = smtp.Mail {
    sender: smtp.Mailbox { name: "", address: mailer.sender },
    to: [smtp.Mailbox { name: "", address }],
    subject,
    text,
  }

  with mail.Transport = mailer.relay { jobs.require_sent(mail.try_send(idempotency_key, message)) }
}
