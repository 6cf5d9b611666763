// Shutting someone out, and letting them back in. If that changes their account, the history of
// each of their deliveries says so. main.stet only lets `people.set_disabled` do either.
import server/backend { Staff, Tx }
import server/members
import ./state { database, State }
import ./trial { Entry, Event, Stamp, Trial }

pub fn disable(staff: Staff, edit db: State, edit tx: Tx, id: Str) {
  was_enabled = tx.members.get(id)?.disabled == false
  members.disable(edit tx, id, members.as_staff(staff), database)
  if was_enabled {
    note_on_each_trial(edit db, id, Stamp.of(tx), :customer_disabled)
  }
}

pub fn enable(staff: Staff, edit db: State, edit tx: Tx, id: Str) {
  was_disabled = tx.members.get(id)?.disabled == true
  members.enable(edit tx, id, members.as_staff(staff), database)
  if was_disabled {
    note_on_each_trial(edit db, id, Stamp.of(tx), :customer_enabled)
  }
}

fn note_on_each_trial(edit db: State, account_id: Str, stamp: Stamp, event: Event) {
  key = db.customer_keys.get(account_id) else panic("each account has a key")
  ids = db.trials.all_with_key(it => it.customer, key).keys()
  for done, id in ids {
    invariant every trial_id: Text {
      was = (old db).trials.row(trial_id)
      if ids[..done].has(trial_id) and was is some(saved) {
        db.trials.row(trial_id) is some(noted)
          and has_gained_only(saved, noted, Entry { stamp, event })
      } else {
        db.trials.row(trial_id) == was
      }
    }

    _ = db.trials.update(id, saved => saved.note(stamp, event))
  }
}

// ## What the claims mean

// If the request changes the account, each of its deliveries gains one line. Nothing else changes
// them. `tx` is as it was before the request.
pub spec fn is_noted(before: State, after: State, tx: Tx, id: Text, is_disabled: Bool) -> Bool {
  is_change = tx.members.get(id) is some(member) and member.disabled != is_disabled
  line = Entry {
    stamp: Stamp { by: tx.user_id, at: tx.now },
    event: if is_disabled { :customer_disabled } else { :customer_enabled },
  }

  every trial_id: Text {
    was = before.trials.row(trial_id)
    if is_change and was is some(saved) and before.customer_keys.row(id) == saved.contact.owner {
      after.trials.row(trial_id) is some(noted) and has_gained_only(saved, noted, line)
    } else {
      after.trials.row(trial_id) == was
    }
  }
}

spec fn has_gained_only(was: Trial, now: Trial, line: Entry) -> Bool {
  now.history[..] == was.history + [line] and Trial { ..now, history: was.history } == was
}
