// Tells a roofer by email that the quarry has answered, since they're seldom at a screen.
import error
import json { Json }
import smtp
import server/backend { Tx }
import server/jobs
import server/mail
import ../share/wording
import ./mail_settings { Mailer }
import ./state { Offer, database }

data Letter { to: Text, subject: Text, text: Text, offer_id: Text }

Letter is Json { is_saved = true }

data Letters {}

Letters is jobs.Queue {
  name = "answers"
  Value = Letter
}

// Call this in the change that saves the answer, so that there's a mail only if that's saved.
pub fn queue(edit tx: Tx, offer_id: Str, roofer_id: Str, offer: Offer) {
  (terms, verdict) = (offer.terms, offer.status.name)
  var text = "The quarry has {verdict} your offer of {wording.pounds(terms.amount)} "
  text.add("for {wording.slate_count(terms.plan.slates())}, for {terms.roof_name}.")
  if not offer.reply.is_blank() { text.add("\n\nThey said: {offer.reply}") }

  letter = Letter { to: terms.email, subject: "Your offer was {verdict}", text, offer_id }
  Letters {}.add(edit tx, roofer_id, letter)
}

// Sends the queued mail until the server stops. account_mail logs what's wrong with the settings.
pub fn send_queued() {
  (mailer, site_url) = (mail_settings.mailer(), mail_settings.site_url()) catch _ { return }
  Letters {}.run_calls(database, :one_peer, job => send(mailer, site_url, job))
}

// If this fails, it's called again later.
fn send(mailer: Mailer, site_url: Href, job: jobs.Job<Letter>) {
  Letter { to, subject, text, offer_id } = job.value
  address = smtp.Address.parse_international(to) else fail jobs.give_up(error.other("bad address"))
  link: Href = "{site_url}/offers/{offer_id}"
  message = smtp.Mail {
    sender: smtp.Mailbox { name: "", address: mailer.sender },
    to: [smtp.Mailbox { name: "", address }],
    subject,
    text: "{text}\n\n{link}\n",
  }

  with mail.Transport = mailer.relay {
    jobs.require_sent(mail.try_send(job.idempotency_key, message))
  }
}
