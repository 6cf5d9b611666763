// A trial with its private parts opened, as of today. Exports get these from access.stet.
import time { Date }
import server/private_rows { Reader }
import ../share/counting { Mood, Sleeper }
import ../share/stages { Stage }
import ./census
import ./state { State }
import ./trial { Contact, SavedAnswer, Trial }

pub data TrialFile {
  id: Text,
  trial: Trial,
  contact: Contact,
  model: Text,
  night: Int,
  answers: List<SavedAnswer?>,  // one for each stage
} where answers.size == Stage.all.size

// Returns none if the reader is someone else's.
pub fn open(db: State, reader: Reader, id: Str, take saved: Trial, today: Date) -> TrialFile? {
  claim if result is some(file) { file.counts_as(db, id, saved, today) }

  contact = try saved.contact.read(reader)
  TrialFile {
    id,
    contact,
    model: db.models.get(saved.model_id)?.name else panic("a trial's model exists"),
    night: saved.night_on(today),
    answers: Stage.all.map(stage => read_answer(db, reader, id, stage)),
    trial: saved,  // This is last, so that it's moved and not copied.
  }
}

fn read_answer(db: State, reader: Reader, id: Str, stage: Stage) -> SavedAnswer? {
  stored = try db.answers.get((id, Int(stage)))
  stored.read(reader) else panic("an answer has the same owner as its trial")
}

pub fn TrialFile.answer(self, stage: Stage) -> SavedAnswer? { @answers[Int(stage)] }

fn TrialFile.mood(self, stage: Stage) -> Mood? { @answer(stage).map(given => given.rating.mood) }

pub fn TrialFile.sleeper(self) -> Sleeper {
  Sleeper {
    night: @night,
    return_night: @trial.returned.map(back => @trial.night_on(back.day)),
    week: @mood(:week),
    month: @mood(:month),
    three_months: @mood(:three_months),
  }
}

// Whether the counts will see this file as the saved trial that it's from.
pub spec fn TrialFile.counts_as(self, db: State, id: Text, saved: Trial, today: Date) -> Bool {
  @night == census.nights(saved, today) and every stage: Stage {
    @sleeper().category(stage) == census.category_of(db, id, saved, today, stage)
  }
}
