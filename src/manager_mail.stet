// Tells a manager that there's something to deliver. Mail is forwarded and read by assistants, so
// this names nobody.
import error
import smtp
import server/backend { Tx }
import server/jobs
import server/mail
import ./mail_settings { Mailer }
import ./org { Profile }
import ./state { database }

// Each job holds an address.
data Notices {}

Notices is jobs.Queue { name = "manager-notices" }

pub fn queue(edit tx: Tx, manager: Profile) {
  if manager.email is some(address) { Notices {}.add(edit tx, "managers", "{address}") }
}

// Sends them until the server stops. account_mail.stet logs what's wrong with the settings.
pub fn send_queued() {
  mailer = mail_settings.mailer() catch _ { return }
  site_url = mail_settings.site_url() catch _ { return }
  Notices {}.run_calls(database, :one_peer, job => send(mailer, site_url, job))
}

fn send(mailer: Mailer, site_url: Href, job: jobs.Job<Text>) {
  address = smtp.Address.parse(job.value) else fail jobs.give_up(error.other("bad address"))
  link: Href = "{site_url}/conversations"
  message = smtp.Mail {
    sender: smtp.Mailbox { name: "", address: mailer.sender },
    to: [smtp.Mailbox { name: "", address }],
    subject: "Something is waiting for you in Waves",
    text: "{link}\n\nSign in there to read it. If you have no account, create one with this address.\n",
  }

  with mail.Transport = mailer.relay {
    jobs.require_sent(mail.try_send(job.idempotency_key, message))
  }
}
