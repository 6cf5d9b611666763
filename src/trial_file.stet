// A trial with its private parts opened, as of today. Exports get these from access.stet.
import time { Date }
import server/private_rows { Reader }
import ../share/counting { Sleeper }
import ./state { State }
import ./trial { Contact, Trial }

pub data TrialFile { id: Text, trial: Trial, contact: Contact, model: Text, night: Int }

// Returns none if the reader is someone else's.
pub fn open(db: State, reader: Reader, id: Str, saved: Trial, today: Date) -> TrialFile? {
  contact = try saved.contact.read(reader)
  TrialFile {
    id,
    trial: saved,
    contact,
    model: db.models.get(saved.model_id)?.name else panic("a trial's model exists"),
    night: saved.night_on(today),
  }
}

pub fn TrialFile.sleeper(self) -> Sleeper {
  Sleeper { night: @night, return_night: @trial.returned.map(back => @trial.night_on(back.day)) }
}
