// The emails that tell a colleague that they've been asked, and how their offer ended. Each is
// queued in the change that causes it, so a crash can't lose it.
import error
import json { Json }
import smtp
import server/backend { Tx }
import server/jobs
import server/mail
import ../share/days { in_days }
import ./mail_settings { Mailer }
import ./standing { Standing }
import ./state { database }

data Letter { donor_id: Text, subject: Text, text: Text }

Letter is Json { is_saved = true }

data Letters {}

Letters is jobs.Queue {
  name = "letters"
  Value = Letter
}

// This leaves out who needs the days and why, since an email can't be taken back.
pub fn tell_asked(edit tx: Tx, donor_id: Str, limit: Int) {
  text = "You may offer up to {in_days(limit)} of your vacation, if you'd like to. "
    + "Only the days that they use are taken, and they're never shown who gave."
  Letters {}.add(edit tx, donor_id, Letter { donor_id, subject: "A colleague needs days", text })
}

pub fn tell_closed(edit tx: Tx, donor_id: Str, recipient: Str, days: Standing) {
  text = "The appeal for {recipient} has closed. Thank you for offering {in_days(days.offered)}."
    + "\n\nUsed: {days.used}\nReleased to you: {days.released}"
  Letters {}.add(edit tx, donor_id, Letter { donor_id, subject: "An appeal has closed", text })
}

// Sends them until the server stops. account_mail.stet logs what's wrong with the settings.
pub fn send_all() {
  (mailer, site_url) = (mail_settings.mailer(), mail_settings.site_url()) catch _ { return }
  Letters {}.run_calls(database, :one_peer, job => send(mailer, site_url, job))
}

fn send(mailer: Mailer, site_url: Href, job: jobs.Job<Letter>) {
  donor = database.members().get(job.value.donor_id) else return
  if donor.disabled { return }
  address =
    smtp.Address.parse_international(donor.name) else fail jobs.give_up(error.other("bad address"))
  email = smtp.Mail {
    sender: smtp.Mailbox { name: "Donated Days Off", address: mailer.sender },
    to: [smtp.Mailbox { name: "", address }],
    subject: job.value.subject,
    text: "{job.value.text}\n\n{site_url}\n",
  }

  jobs.require_sent(mail.try_send_smtp(mailer.relay, job.idempotency_key, email))
}
