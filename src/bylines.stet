// Who did something and when, as staff are shown it.
import fields
import ./account
import ./state { database, State }
import ./trial { Stamp }

// Two people may have the same name, but not the same address.
pub data Byline { by: Text, address: Text, at: Moment }

pub Byline is fields.Fields

pub fn of(db: State, stamp: Stamp) -> Byline {
  Byline {
    by: account.name_of(db, stamp.by),
    address: database.members().get(stamp.by)?.name else panic("only an invitee is ever removed"),
    at: stamp.at,
  }
}
