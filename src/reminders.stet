// Emails a customer when a questionnaire opens, since otherwise most of them would be silent.
import json { Json }
import logging
import smtp
import zone
import server/backend
import server/jobs
import server/mail
import server/private_rows
import server/saved_state { Tx }
import ../share/progress
import ../share/stages { Stage }
import ./mail_settings { Mailer }
import ./state { database, Reminder, State }
import ./trial { Trial }
import ./trial_file { TrialFile }

// The job holds no address, so it goes to the right one even if that's corrected while it waits.
pub data QuestionnaireMail { trial_id: Text, stage_name: Text }
QuestionnaireMail is Json { is_saved = true }

data MailQueue {}

MailQueue is jobs.Queue {
  name = "questionnaire_mail"
  Value = QuestionnaireMail
}

// Call this when a trial starts, and again if its date or its customer changes.
pub fn schedule(edit db: State, id: Str, saved: Trial, now: Moment) {
  if stages.open_stage(saved.night_on(db.today(now))) is none {
    schedule_next(edit db, id, saved, now)
  } else {
    db.reminders.put(id, Reminder { at: now })
  }
}

fn schedule_next(edit db: State, id: Str, saved: Trial, now: Moment) {
  night = saved.night_on(db.today(now))
  next =
    Stage.all.first_where(stage => night < stage.first_night) else return db.reminders.remove(id)

  // A window opens at midnight, and this shouldn't be what wakes them.
  opening = db.zone().start_of_day(next.window(saved.delivered_on).first_day)
  db.reminders.put(id, Reminder { at: opening + 9h })
}

fn queue_mail(edit db: State, edit tx: Tx, id: Str) {
  saved = db.trials.get(id) else return db.reminders.remove(id)
  if stages.open_stage(saved.night_on(db.today(tx.now))) is some(stage) {
    // One that's still waiting would go to the same address.
    MailQueue {}.remove_for(edit tx, id)
    MailQueue {}.add(edit tx, id, QuestionnaireMail { trial_id: id, stage_name: stage.name })
  }

  schedule_next(edit db, id, saved, tx.now)
}

pub fn add_jobs(edit router: backend.Router) {
  router.background(
    () => jobs.when_due(database, db => db.reminders.times(it => it.due), queue_mail)
  )
  router.background(() => send_queued())
}

// Without the settings for mail, the jobs wait for a start that has them.
fn send_queued() {
  (mailer, site_url) = (mail_settings.mailer(), mail_settings.site_url()) catch e {
    logging.warn("customers won't be told when a questionnaire opens: {e}")
    return
  }

  // A relay may refuse a mail for a spent quota or a wrong setting, so the queue never gives up. A
  // job ends when its window does.
  options = jobs.Options { give_up: :not_ever, waits: jobs.doubling(1s, 1h) }
  MailQueue {}.run_calls(
    database,
    :one_peer,
    job => send_if_due(mailer, site_url, job.value),
    options: options,
  )
}

// The customer may have answered or returned the mattress by now, or the window may have ended.
pub fn send_if_due(mailer: Mailer, site_url: Href, queued: QuestionnaireMail) {
  db = database.state()
  saved = db.trials.get(queued.trial_id) else return

  // A return may be a slip, so the mail waits until it can't be taken back.
  if saved.returned is some(back) and back.recorded.is_fresh(Clock.now()) {
    fail jobs.again_in(10m)
  }

  stage = Stage.from_name(queued.stage_name) else panic("it was saved from a stage")
  reader = private_rows.read_as(saved.customer())
  file = trial_file.open(db, reader, queued.trial_id, saved, db.today(Clock.now()))
    else panic("the reader is the trial's own")
  if progress.at_stage(file.sleeper(), stage) is not :due { return }

  // They couldn't answer, so the mail waits until they're enabled or the window ends.
  if db.is_disabled(database.members(), saved.customer()) { fail jobs.again_in(10m) }

  address = smtp.Address.parse("{file.contact.email}") else panic("smtp takes every Email")
  message = smtp.Mail {
    sender: smtp.Mailbox { name: "", address: mailer.sender },
    to: [smtp.Mailbox { name: "", address }],
    subject: "{stage.label} in, how are you sleeping?",
    text: letter(file, stage, site_url),
  }

  with mail.Transport = mailer.relay { jobs.require_sent(mail.try_send("", message)) }
}

fn letter(file: TrialFile, stage: Stage, site_url: Href) -> Text {
  last_day =
    zone.format("%A, %B %-d", stage.window(file.trial.delivered_on).last_day.start_of_day())
  """
    Hello {file.contact.name},

    How are you getting on with your {file.model}? We'd like to know, whether it's good or bad. There are three questions, which you can answer until the end of {last_day}.

    {site_url}

    If you're new there, choose "Create an account", and use this email address.

    """
}
