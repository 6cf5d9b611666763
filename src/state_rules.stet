// What each rule in `State.rules` means. Each compares the State before a change with the one after
// it. They spell out the limits that the mutations also test, so that one slip can't change both.
import server/saved_state { Tx }
import ./roles { Role }
import ./state { State }
import ./trial { Entry, Event, Return, Stamp, Trial }

fn is_staff(tx: Tx) -> Bool { tx.role >= Role.staff.rank() }

// ## The time zone

// A job or a visitor has no user either. Only the limits in package.stet stop those.
pub fn zone_is_by_settings(before: State, after: State, tx: Tx) -> Bool {
  (after.time_zone == before.time_zone and after.held_date == before.held_date) or tx.user_id == ""
}

// Windows close, trials settle and dates stop being in the future as the days go by. Turning the
// date back would undo all of those, without touching a row.
pub fn days_only_advance(before: State, after: State, tx: Tx) -> Bool {
  before.trials.size() == 0 or after.today(tx.now) >= before.today(tx.now)
}

// ## People

pub fn names_are_own(before: State, after: State, tx: Tx) -> Bool {
  is_staff(tx) or after.names.all_changes(before.names, (id, _, _) => id == tx.user_id)
}

// Staff add a key when they invite someone, and remove it if they withdraw the invitation.
pub fn addresses_are_fixed(before: State, after: State, tx: Tx) -> Bool {
  after.customer_keys.all_changes(before.customer_keys, (id, was, now) => {
    (was is none or now is none) and (id == tx.user_id or is_staff(tx))
  })
}

// A key says whose mattresses an account may see and answer for. So it has to be made from the
// address that the account signs in with, and can only go when the account does.
pub fn keys_match_accounts(before: State, after: State, tx: Tx) -> Bool {
  after.customer_keys.all_changes(before.customer_keys, (id, _, key) => {
    key == tx.members.get(id).map(member => trial.customer_key(member.name))
  })
}

// A second account would have the same mattresses, with no admin to let its holder back in.
pub fn disabled_stay_out(before: State, after: State, tx: Tx) -> Bool {
  after.customer_keys.all_new_values(
    before.customer_keys,
    key => key,
    key => {
      holders = before.customer_keys.all_with_key(it => it.key, key).keys()
      holders.all(id => tx.members.get(id)?.disabled != true)
    },
  )
}

// ## Models and deliveries

pub fn models_are_by_staff(before: State, after: State, tx: Tx) -> Bool {
  is_staff(tx) or after.models.all_changes(before.models, (_, _, _) => false)
}

pub fn trials_are_by_staff(before: State, after: State, tx: Tx) -> Bool {
  is_staff(tx) or after.trials.all_changes(before.trials, (_, _, _) => false)
}

pub fn deliveries_have_happened(before: State, after: State, tx: Tx) -> Bool {
  after.trials.all_new_values(
    before.trials,
    it => it.delivered_on,
    day => day <= after.today(tx.now),
  )
}

// A later stamp would make the 24 hours for corrections last longer.
pub fn stamps_are_true(before: State, after: State, tx: Tx) -> Bool {
  after.trials.all_changes(before.trials, (_, was, now) => {
    now is not some(saved) or saved.recorded.at == (was?.recorded.at else tx.now)
  })
}

pub fn trials_stay(before: State, after: State, tx: Tx) -> Bool {
  after.trials.all_changes(before.trials, (id, was, now) => {
    saved = was else return true
    is_same = now?.delivered_on == saved.delivered_on and now?.model_id == saved.model_id
    night = after.today(tx.now).day_number() - saved.delivered_on.day_number()
    is_early = night < 7 or tx.now < saved.recorded.at + 24h

    // An undo takes back its import's return, and removes the delivery, in one change.
    has_no_return = saved.returned is none or (now is none and is_undo(before, after))
    is_same or (is_early and has_no_return and is_unanswered(after, id))
  })
}

// Whoever is counted as silent by a change of date has had no chance to answer, so that has to be
// a slip that staff could still undo.
pub fn silencing_can_be_undone(before: State, after: State, tx: Tx) -> Bool {
  after.trials.all_changes(before.trials, (_, was, now) => {
    saved = now else return true
    night = after.today(tx.now).day_number() - saved.delivered_on.day_number()
    was?.delivered_on == saved.delivered_on or night <= 13 or tx.now < saved.recorded.at + 24h
  })
}

pub fn customers_stay(before: State, after: State, tx: Tx) -> Bool {
  after.trials.all_changes(before.trials, (id, was, now) => {
    (some(saved), some(changed)) = (was, now) else return true
    changed.contact.owner == saved.contact.owner
      or (is_unanswered(after, id) and after.customer_keys.get(tx.user_id) != changed.contact.owner)
  })
}

pub fn is_unanswered(db: State, id: Text) -> Bool {
  not (db.answers.has((id, 0)) or db.answers.has((id, 1)) or db.answers.has((id, 2)))
}

// ## Returns

pub fn returns_have_happened(before: State, after: State, tx: Tx) -> Bool {
  after.trials.all_changes(before.trials, (_, was, now) => {
    back = now?.returned else return true
    was?.returned == back
      or (back.day <= after.today(tx.now)
        and (back.recorded.at == tx.now or is_moved_earlier(was?.returned, back)))
  })
}

// It keeps its reason and its stamp, so its 24 hours don't start again.
fn is_moved_earlier(was: Return?, now: Return?) -> Bool {
  (some(saved), some(moved)) = (was, now) else return false
  moved.day < saved.day and (moved.reason, moved.recorded) == (saved.reason, saved.recorded)
}

pub fn returns_stay(before: State, after: State, tx: Tx) -> Bool {
  after.trials.all_changes(before.trials, (_, was, now) => {
    back = was?.returned else return true
    now?.returned == back
      or is_moved_earlier(back, now?.returned)
      or tx.now < back.recorded.at + 24h
  })
}

// ## Histories

pub fn history_only_grows(before: State, after: State, tx: Tx) -> Bool {
  after.trials.all_changes(before.trials, (_, was, now) => {
    changed = now else return true
    kept = was?.history else []
    changed.history.size >= kept.size
      and changed.history[..kept.size] == kept[..]
      and changed.history[kept.size..].all(it => it.stamp == Stamp { by: tx.user_id, at: tx.now })
  })
}

// A rule can't read a customer's name, which is private, so a change to that is left out.
pub fn changes_are_noted(before: State, after: State) -> Bool {
  after.trials.all_changes(before.trials, (_, was, now) => {
    changed = now else return true
    saved = was else return changed.history.any(it => it.event is :delivered)
    (changed.delivered_on == saved.delivered_on
        or has_gained(saved, changed, :date_changed(saved.delivered_on)))
      and (changed.model_id == saved.model_id or has_gained(saved, changed, :model_changed))
      and (changed.order == saved.order or has_gained(saved, changed, :order_changed))
      and (changed.contact.owner == saved.contact.owner
        or has_gained(saved, changed, :email_changed))
      and (changed.returned == saved.returned or match changed.returned {
        some(back) => if saved.returned is some(first) and is_moved_earlier(first, back) {
          has_gained(saved, changed, :return_moved(first.day, back.day))
        } else {
          has_gained(saved, changed, :returned(back.day))
        }
        none => has_gained(saved, changed, :return_taken_back)
      })
  })
}

fn has_gained(was: Trial, now: Trial, event: Event) -> Bool {
  now.history.size > was.history.size
    and now.history[was.history.size..].any(it => it.event == event)
}

// ## Answers

pub fn answers_are_own(before: State, after: State, tx: Tx) -> Bool {
  after.answers.all_changes(before.answers, ((id, _), _, given) => {
    before.trials.get(id) is some(saved)
      and before.customer_keys.get(tx.user_id) == saved.contact.owner
      and given?.owner == saved.contact.owner
  })
}

pub fn answers_are_in_time(before: State, after: State, tx: Tx) -> Bool {
  after.answers.all_changes(before.answers, ((id, position), _, _) => {
    saved = before.trials.get(id) else return false
    night = before.today(tx.now).day_number() - saved.delivered_on.day_number()
    saved.returned is none and match position {
      0 => 7 <= night <= 13
      1 => 30 <= night <= 43
      2 => 90 <= night <= 100
      else => false
    }
  })
}

pub fn answers_are_final(before: State, after: State) -> Bool {
  after.answers.all_old_rows(before.answers, _ => false)
}

// ## Removed deliveries

// An entry has its delivery's id for a key, so there can't be two.
pub fn removals_are_listed(before: State, after: State, tx: Tx) -> Bool {
  after.trials.all_changes(before.trials, (id, was, now) => {
    (some(saved), none) = (was, now) else return true
    entry = after.removals.get(id) else return false
    (entry.order, entry.model_id, entry.delivered_on)
        == (saved.order, saved.model_id, saved.delivered_on)
      and before.models.get(saved.model_id)?.name == entry.model_name
      and entry.removed == Stamp { by: tx.user_id, at: tx.now }
      and entry.had_return == saved.history.any(it => it.event is :returned(_))
  })
}

pub fn removals_are_final(before: State, after: State) -> Bool {
  after.removals.all_changes(before.removals, (id, was, _) => {
    was is none and before.trials.has(id) and not after.trials.has(id)
  })
}

// ## Imports

fn is_import(before: State, after: State) -> Bool { after.imports.size() > before.imports.size() }

pub fn imports_are_final(before: State, after: State, tx: Tx) -> Bool {
  after.imports.all_changes(before.imports, (_, was, now) => {
    was is none and is_staff(tx) and now?.confirmed == Stamp { by: tx.user_id, at: tx.now }
  })
}

pub fn imports_add_up(before: State, after: State) -> Bool {
  after.imports.all_changes(before.imports, (_, _, now) => {
    now is some(entry)
      and after.imports.size() == before.imports.size() + 1
      and entry.deliveries == after.trials.size() - before.trials.size()
      and entry.returns == after.trials.total_change(before.trials, returns_on)
      and (entry.deliveries > 0 or entry.returns > 0)
  })
}

pub fn returns_on(saved: Trial) -> Int {
  if saved.returned is none { 0 } else { 1 }
}

// Other rules keep the answers, and the lines of a history.
pub fn imports_only_add(before: State, after: State) -> Bool {
  not is_import(before, after)
    or (after.models.all_changes(before.models, (_, _, _) => false)
      and after.trials.all_changes(before.trials, (_, was, now) => {
        saved = was else return true
        changed = now else return false
        (changed.order, changed.model_id, changed.delivered_on, changed.recorded)
            == (saved.order, saved.model_id, saved.delivered_on, saved.recorded)
          and changed.contact == saved.contact
          and (saved.returned is none or changed.returned == saved.returned)
      }))
}

pub fn imported_lines_say_so(before: State, after: State) -> Bool {
  after.trials.all_changes(before.trials, (_, was, now) => {
    changed = now else return true
    kept = was?.history.size else 0
    changed.history.size <= kept or changed.history[kept..].all(it => {
      match it.source {
        :by_import(id) =>
          is_import(before, after) and after.imports.has(id) and not before.imports.has(id)
        :by_unnamed_import => false
        :by_hand | :by_undo => not is_import(before, after)
      }
    })
  })
}

// ## Undoing an import

fn is_undo(before: State, after: State) -> Bool { after.undos.size() > before.undos.size() }

// An undo has its import's id for a key, so there can't be two.
pub fn undos_are_final(before: State, after: State, tx: Tx) -> Bool {
  after.undos.all_changes(before.undos, (id, was, now) => {
    was is none
      and before.imports.has(id)
      and is_staff(tx)
      and now?.confirmed == Stamp { by: tx.user_id, at: tx.now }
  })
}

pub fn undos_add_up(before: State, after: State) -> Bool {
  after.undos.all_changes(before.undos, (_, _, now) => {
    now is some(undo)
      and after.undos.size() == before.undos.size() + 1
      and undo.deliveries == before.trials.size() - after.trials.size()
      and undo.returns == -after.trials.total_change(before.trials, returns_on)
      and (undo.deliveries > 0 or undo.returns > 0)
  })
}

// Other rules keep what's answered or settled, and the lines of a history.
pub fn undos_keep_to_their_import(before: State, after: State) -> Bool {
  after.undos.all_changes(before.undos, (id, _, _) => {
    confirmed = before.imports.get(id)?.confirmed else return false
    after.trials.all_changes(before.trials, (_, was, now) => {
      saved = was else return false
      has_own_return = has_return_from(saved, id, confirmed)
      match now {
        some(changed) => has_own_return
          and changed == Trial { ..saved, returned: none, history: changed.history }
        none => is_from(saved.history.first(), id, confirmed)
          and (saved.returned is none or has_own_return)
      }
    })
  })
}

pub fn has_return_from(saved: Trial, import_id: Text, confirmed: Stamp) -> Bool {
  saved.returned is not none
    and is_from(saved.history.last_where(it => it.event is :returned(_)), import_id, confirmed)
}

// A line that was imported before there were undos has only its stamp to go by.
pub fn is_from(line: Entry?, import_id: Text, confirmed: Stamp) -> Bool {
  line is some(it)
    and (it.source == :by_import(import_id)
      or (it.source is :by_unnamed_import and it.stamp == confirmed))
}

pub fn undone_lines_say_so(before: State, after: State) -> Bool {
  after.trials.all_changes(before.trials, (_, was, now) => {
    changed = now else return true
    kept = was?.history.size else 0
    changed.history.size <= kept
      or changed.history[kept..].all(it => (it.source is :by_undo) == is_undo(before, after))
  })
}
