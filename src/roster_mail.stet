// Tells an officer by email that their roster has changed, since their notice runs from that
// moment, or that their request has an answer. Email isn't private, so it gives no details.
import error
import smtp
import server/backend { Tx }
import server/jobs
import server/mail
import ./mail_settings { Mailer }
import ./state { database }

// Each job holds an officer's id.
data ChangeMails {}
ChangeMails is jobs.Queue { name = "roster_mails" }

data AnswerMails {}
AnswerMails is jobs.Queue { name = "answer_mails" }

// The job is saved with the publication or the answer, so a crash can't lose one without the other.
pub fn queue_change(edit tx: Tx, officer_id: Str) {
  ChangeMails {}.add(edit tx, officer_id, officer_id)
}

pub fn queue_answer(edit tx: Tx, officer_id: Str) {
  AnswerMails {}.add(edit tx, officer_id, officer_id)
}

pub fn send_changes() {
  send_all(ChangeMails {}, "Your roster has changed", change_text)
}

pub fn send_answers() {
  send_all(AnswerMails {}, "Your request has been answered", answer_text)
}

fn change_text(site_url: Href, _officer_id: Str) -> Text {
  link: Href = "{site_url}/duties"
  "Your duties have changed. See what's new, and any time off that it has earned you:\n\n{link}\n"
}

fn answer_text(site_url: Href, officer_id: Str) -> Text {
  link: Href = "{site_url}/time-off/{officer_id}"
  "A supervisor has answered your request for time off. See what they said:\n\n{link}\n"
}

// This runs until the server stops. `account_mail.send_links` logs what's wrong with the settings.
fn send_all<Q: jobs.Queue of Text>(queue: Q, subject: Str, text: pure fn(Href, Str) -> Text) {
  mailer = mail_settings.mailer() catch _ { return }
  site_url = mail_settings.site_url() catch _ { return }
  queue.run_calls(database, :one_peer, job => send(mailer, job, subject, text(site_url, job.value)))
}

fn send(mailer: Mailer, job: jobs.Job<Text>, subject: Str, text: Str) {
  officer = database.members().get(job.value) else return
  if officer.disabled { return }
  address = smtp.Address.parse_international(officer.name)
    else fail jobs.give_up(error.other("an officer's address can't be mailed"))
  message = smtp.Mail {
    sender: smtp.Mailbox { name: "Duty Roster", address: mailer.sender },
    to: [smtp.Mailbox { name: "", address }],
    subject,
    text,
  }

  jobs.require_sent(mail.try_send_smtp(mailer.relay, job.idempotency_key, message))
}
