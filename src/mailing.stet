// Hands one mail to the relay, for statement_mail.stet and roster_mail.stet.
import error
import smtp
import server/jobs
import server/mail
import server/members { Member }
import ./mail_settings { Mailer }

// Call this in a job, which is tried again if the relay doesn't take the mail.
pub fn send(mailer: Mailer, member: Member, key: Str, title: Str, text: Str) {
  address =
    smtp.Address.parse_international(member.name) else fail jobs.give_up(error.other("bad address"))

  message = smtp.Mail {
    sender: smtp.Mailbox { name: "Washdown", address: mailer.sender },
    to: [smtp.Mailbox { name: "", address }],
    subject: title,
    text,
  }

  with mail.Transport = mailer.relay { jobs.require_sent(mail.try_send(key, message)) }
}
