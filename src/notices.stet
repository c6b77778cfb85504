// The mail that tells a requester there's news. A mailbox may be shared, so it never says what they
// asked for.
import error
import json { Json }
import smtp
import server/backend { Tx }
import server/jobs
import server/mail
import ./account_mail
import ./mail_settings { Mailer }
import ./state { database, State }

pub table News   | subject: Str {
  estimate_ready | "Your estimate is ready"
  completed      | "Your records request is complete"
  closed         | "Your records request has been closed"
  at_counter     | "Your records request is waiting for you at the counter"
}

data Notice { requester_id: Text, request_id: Text, news: News }
Notice is Json { is_saved = true }

data Notices {}

Notices is jobs.Queue {
  name = "notices"
  Value = Notice
}

// The mail goes out only if this change is saved.
pub fn tell_requester(db: State, edit tx: Tx, request_id: Str, news: News) {
  requester_id = db.requester_of(request_id)
  Notices {}.add(edit tx, requester_id, Notice { requester_id, request_id, news })
}

// Runs until the server stops. `account_mail.send_links` logs what's wrong with the settings.
pub fn send_all() {
  (mailer, site_url) = account_mail.read_settings() catch _ { return }
  Notices {}.run_calls(database, :one_peer, job => send(mailer, site_url, job))
}

// If this fails, it's called again later.
fn send(mailer: Mailer, site_url: Href, job: jobs.Job<Notice>) {
  Notice { requester_id, request_id, news } = job.value
  member = database.members().get(requester_id) else return
  if member.disabled { return }

  address =
    smtp.Address.parse_international(member.name) else fail jobs.give_up(error.other("bad address"))
  link: Href = "{site_url}/requests/{request_id}"
  message = smtp.Mail {
    sender: smtp.Mailbox { name: "Records Desk", address: mailer.sender },
    to: [smtp.Mailbox { name: "", address }],
    subject: news.subject,
    text: "{news.subject}. Sign in to see it:\n\n{link}\n",
  }

  with mail.Transport = mailer.relay {
    jobs.require_sent(mail.try_send(job.idempotency_key, message))
  }
}
