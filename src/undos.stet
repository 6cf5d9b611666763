// Undoing an import of the wrong file.
import calls
import server/backend { Now, Staff, Tx }
import ./access
import ./corrections
import ./returns
import ./state { State, Undo }
import ./state_rules { returns_on }
import ./trial { Entry, Stamp, Trial }
import ./undo_plan { Amounts, Origin, Step }

pub data Question { file_name: Text, undone: Amounts, kept: Amounts, fingerprint: Text }

export query question(staff: Staff, db: State, now: Now, import_id: Text) -> Question {
  entry = access.import_to_undo(db, staff, import_id)
  plan = undo_plan.steps(db, undo_plan.origin_of(db, import_id, entry.confirmed), now)
  Question {
    file_name: entry.file_name,
    undone: undo_plan.count(plan, :undone),
    kept: undo_plan.count(plan, :kept),
    fingerprint: undo_plan.fingerprint(plan),
  }
}

pub data Outcome { undone: Amounts, kept: Amounts }

// The plan is made again here, in the transaction that carries it out. The fingerprint leaves out
// what's kept, so that may not be what the question said.
export mutation confirm(
  staff: Staff,
  edit db: State,
  edit tx: Tx,
  import_id: Text,
  fingerprint: Text,
) -> Outcome {
  spec stamp = Stamp { by: (old tx).user_id, at: (old tx).now }
  claim if succeeds {
    spec shown = plan_for(old db, import_id, stamp.at)
    undo_plan.fingerprint(shown) == fingerprint
      and has_taken_just(old db, db, shown, stamp)
      and db.undos.row(import_id) is some(undo)
      and Amounts { deliveries: undo.deliveries, returns: undo.returns }
        == undo_plan.count(shown, :undone)
      and result
        == Outcome { undone: undo_plan.count(shown, :undone), kept: undo_plan.count(shown, :kept) }
  }

  // Whatever the plan says, nobody leaves the results who was there by right.
  claim if succeeds {
    every id: Text { may_become(old db, import_id, id, db.trials.row(id), stamp) }
  }

  // And it overlooks nothing that can still be undone as a slip.
  claim if succeeds {
    every id: Text {
      leaves_no_slip(old db, import_id, id, db.trials.row(id), stamp.at)
    }
  }

  entry = access.import_to_undo(db, staff, import_id)
  origin = undo_plan.origin_of(db, import_id, entry.confirmed)
  plan = undo_plan.steps(db, origin, tx.now)
  if undo_plan.fingerprint(plan) != fingerprint {
    fail calls.invalid("Something has changed since you were asked, so nothing was undone.")
      .with_code("stale_question")
  }

  undone = undo_plan.count(plan, :undone)
  if undone == Amounts {} { fail calls.invalid("There's nothing to undo.") }
  confirmed = Stamp.of(tx)
  take_steps(edit db, plan, confirmed)
  db.undos.insert(import_id, Undo {
    confirmed,
    deliveries: undone.deliveries,
    returns: undone.returns,
  })

  prove every id: Text { has_had_its_step(old db, db, origin, id, stamp) }
  prove every id: Text {
    may_become(old db, import_id, id, db.trials.row(id), stamp)
      and leaves_no_slip(old db, import_id, id, db.trials.row(id), stamp.at)
  } by {
    each_step_is_right(old db, db, origin, id, stamp)
  }

  Outcome { undone, kept: undo_plan.count(plan, :kept) }
}

fn take_steps(edit db: State, plan: [Step], stamp: Stamp) {
  proved require undo_plan.fits(db, plan)
  claim has_taken_just(old db, db, plan, stamp)
  claim (old db).trials.size() - db.trials.size() == plan.count(it => it.delivery == :undone)
  claim db.trials.sum_change((old db).trials, returns_on)
    == -plan.count(it => it.returned == :undone)

  for done, step in plan {
    invariant has_taken_just(old db, db, plan[..done], stamp)
    invariant (old db).trials.size() - db.trials.size()
      == plan[..done].count(it => it.delivery == :undone)
    invariant db.trials.sum_change((old db).trials, returns_on)
      == -plan[..done].count(it => it.returned == :undone)

    take_step(edit db, step, stamp)
  }
}

fn take_step(edit db: State, step: Step, stamp: Stamp) {
  if step.returned is :undone { returns.erase(edit db, step.trial_id, stamp, :by_undo) }

  if step.delivery is :undone { corrections.erase(edit db, step.trial_id, stamp) }
}

// ## What the claims mean

spec fn plan_for(db: State, import_id: Text, now: Moment) -> [Step] {
  entry = db.imports.row(import_id) else return []
  undo_plan.steps(db, undo_plan.origin_of(db, import_id, entry.confirmed), now)
}

// Each step is taken, and every other trial is as it was.
spec fn has_taken_just(before: State, after: State, plan: [Step], stamp: Stamp) -> Bool {
  (every step in plan { is_taken(before, after, step, stamp) }) and every id: Text {
    if not plan.any(step => step.trial_id == id) {
      after.trials.row(id) == before.trials.row(id)
        and after.removals.row(id) == before.removals.row(id)
    }
  }
}

spec fn is_taken(before: State, after: State, step: Step, stamp: Stamp) -> Bool {
  id = step.trial_id
  saved = before.trials.row(id) else return false
  if step.delivery is :undone {
    return after.trials.row(id) is none
      and before.removals.row(id) is none
      and after.removals.row(id) is some(entry)
      and (entry.order, entry.model_id, entry.delivered_on, entry.removed)
        == (saved.order, saved.model_id, saved.delivered_on, stamp)
      and before.models.row(saved.model_id)?.name == entry.model_name
      and entry.had_return == saved.history.any(it => it.event is :returned(_))
  }

  changed = after.trials.row(id) else return false
  after.removals.row(id) == before.removals.row(id)
    and if step.returned is :undone {
      has_lost_return(saved, changed, stamp)
    } else {
      changed == saved
    }
}

spec fn has_lost_return(saved: Trial, changed: Trial, stamp: Stamp) -> Bool {
  changed.history[..]
      == saved.history + [Entry { stamp, event: :return_taken_back, source: :by_undo }]
    and changed == Trial { ..saved, returned: none, history: changed.history }
}

// All that an undo can do to one trial is to take back its import's return, to remove its import's
// delivery if that isn't under way, or both.
spec fn may_become(db: State, import_id: Text, id: Text, now: Trial?, stamp: Stamp) -> Bool {
  saved = db.trials.row(id) else return now is none
  confirmed = db.imports.row(import_id)?.confirmed else return false
  has_own_return = state_rules.has_return_from(saved, import_id, confirmed)
  match now {
    some(changed) => changed == saved or (has_own_return and has_lost_return(saved, changed, stamp))
    none => state_rules.is_from(saved.history.first(), import_id, confirmed)
      and (saved.returned is none or has_own_return)
      and state_rules.is_unanswered(db, id)
      and (saved.night_on(db.today(stamp.at)) < 7 or stamp.at < saved.recorded.at + 24h)
  }
}

// This goes by the import's id alone, so it says nothing of lines from before there were undos.
spec fn leaves_no_slip(db: State, import_id: Text, id: Text, now: Trial?, at: Moment) -> Bool {
  saved = db.trials.row(id) else return true
  return_goes = saved.returned is some(back)
    and at < back.recorded.at + 24h
    and saved.history.last_where(it => it.event is :returned(_))?.source == :by_import(import_id)
  delivery_goes = saved.history.first()?.source == :by_import(import_id)
    and (saved.returned is none or return_goes)
    and state_rules.is_unanswered(db, id)
    and (saved.night_on(db.today(at)) < 7 or at < saved.recorded.at + 24h)
  (not return_goes or now?.returned is none) and (not delivery_goes or now is none)
}

spec fn has_had_its_step(
  before: State,
  after: State,
  origin: Origin,
  id: Text,
  stamp: Stamp,
) -> Bool {
  saved = before.trials.row(id) else return after.trials.row(id) is none
  undo_plan.step_for(before, origin, id, saved, stamp.at) returns _
    and is_taken(before, after, undo_plan.step_for(before, origin, id, saved, stamp.at), stamp)
}

proof fn each_step_is_right(before: State, after: State, origin: Origin, id: Text, stamp: Stamp) {
  require before.imports.row(origin.import_id) is some(entry)
    and (origin.own_stamp is none or origin.own_stamp == entry.confirmed)
  require has_had_its_step(before, after, origin, id, stamp)
  claim may_become(before, origin.import_id, id, after.trials.row(id), stamp)
  claim leaves_no_slip(before, origin.import_id, id, after.trials.row(id), stamp.at)
}
