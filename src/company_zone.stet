// The time zone in which windows open and close. The rules need it, so it's saved with the data.
import settings
import tzdata
import server/rules
import ./state { database }

// Without the setting TIME_ZONE, the zone stays as it was, which is UTC on a new server.
pub fn save_from_settings() {
  name: Text = "{settings.text("TIME_ZONE") else return}"
  if tzdata.load(name) is none {
    fail settings.invalid("TIME_ZONE", "set it to a name such as America/Chicago")
  }

  database.change(rules.no_caller(), (db, tx) => db.set_time_zone(name, tx.now))
}
