// Emails the other person when a pairing moves on, since few people will open the app every day.
import error
import json { Json }
import smtp
import server/backend { Tx }
import server/jobs
import ../share/direction { isolated }
import ../share/stages { Stage }
import ./account
import ./mail_settings { Mailer }
import ./records { Pair }
import ./state { State, database }

data Notice { pairing_id: Text, stage: Stage }

Notice is Json { is_saved = true }

data Notices {}

Notices is jobs.Queue {
  name = "pairing_notices"
  Value = Notice
}

// Call this in the change that brings a pairing to `stage`, so that a crash can't lose the mail.
pub fn add(edit tx: Tx, pairing_id: Str, stage: Stage) {
  Notices {}.add(edit tx, pairing_id, Notice { pairing_id, stage })
}

// Sends the notices until the server stops. account_mail.stet logs what's wrong with the settings.
pub fn send_all() {
  (mailer, site_url) = (mail_settings.mailer(), mail_settings.site_url()) catch _ { return }
  Notices {}.run_calls(database, :one_peer, job => send(mailer, site_url, job.value))
}

// If this fails, it's called again later.
fn send(mailer: Mailer, site_url: Href, notice: Notice) {
  letter = letter_for(database.state(), notice) else return
  member = database.members().get(letter.to_id) else return
  address =
    smtp.Address.parse_international(member.name) else fail jobs.give_up(error.other("bad address"))
  link: Href = "{site_url}/pairings/{notice.pairing_id}"
  mailer.send(address, letter.heading, "{letter.text}\n\n{link}\n")
}

data Letter { to_id: Text, heading: Text, text: Text }

// Returns none if the news is out of date, or its reader has left or died since.
fn letter_for(db: State, notice: Notice) -> Letter? {
  pairing = try db.pairings.get(notice.pairing_id)
  if pairing.stage != notice.stage { return none }
  letter = try compose(db, pairing.pair, notice.stage)
  if db.is_present(letter.to_id) { letter } else { none }
}

fn compose(db: State, pair: Pair, stage: Stage) -> Letter? {
  (speaker, learner) = (account.name_of(db, pair.speaker_id), account.name_of(db, pair.learner_id))
  subject = isolated(try db.subjects.get(pair.subject_id)?.title)
  (heading, text): (Text, Text) = match stage {
    :waiting => (
      "Someone would like to learn from you",
      "{learner} would like to learn “{subject}” from you. Will you take them?",
    )
    :learning => ("You have a teacher", "{speaker} has accepted you as a learner of “{subject}”.")
    :ready => {
      has_withdrawn = db.offers.get((pair.subject_id, pair.learner_id)) == :withdrawn
      invitation = if has_withdrawn {
        ""
      } else {
        " Offer it whenever you'd like learners of your own."
      }

      (
        "You're ready to teach",
        "{speaker} says that you're ready to teach “{subject}”.{invitation}",
      )
    }
    :declined | :stopped | :withdrawn => (
      "About your pairing",
      "{speaker} can't teach you “{subject}”. The subject stays ticked for you.",
    )
    :left => ("About your pairing", "{learner} has left your pairing for “{subject}”.")
    :canceled => (
      "About your pairing",
      "You needn't answer {learner} about “{subject}”. A coordinator has taken that introduction back.",
    )
    :departed => return none  // News of a death shouldn't come from a machine.
  }

  is_for_speaker = stage is :waiting | :left | :canceled
  Letter { to_id: if is_for_speaker { pair.speaker_id } else { pair.learner_id }, heading, text }
}
