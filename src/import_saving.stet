// Saves what a plan's rows record, each by the same function as its form.
import time { Date }
import server/backend { Tx }
import ./deliveries { ShownReturn }
import ./import_plan { Outcome, Verdict }
import ./returns
import ./state { State }
import ./state_rules { returns_on }
import ./trial { Entry, Source, Stamp, Trial }

pub fn save_all(edit db: State, edit tx: Tx, import_id: Text, verdicts: [Verdict]) {
  spec stamp = Stamp { by: (old tx).user_id, at: (old tx).now }
  claim if succeeds {
    has_saved_just(old db, db, verdicts) and has_only_added(old db, db, stamp, import_id)
  }

  for done, verdict in verdicts {
    invariant db.trials.size() - (old db).trials.size()
      == verdicts[..done].count(it => it.outcome is :new_delivery(_, _))
    invariant db.trials.sum_change((old db).trials, returns_on)
      == verdicts[..done].count(it => it.outcome.returned() is not none)
    invariant every i in 0..done { is_saved(db, verdicts[i].outcome) }
    invariant has_only_added(old db, db, stamp, import_id)

    spec earlier = db
    save(edit db, edit tx, import_id, verdict.outcome)
    proof adding_twice_only_adds(old db, earlier, db, stamp, import_id)
    prove every i in 0..done { is_saved(db, verdicts[i].outcome) } by {
      stays_saved(earlier, db, stamp, import_id, verdicts[i].outcome)
    }
  }
}

fn save(edit db: State, edit tx: Tx, import_id: Text, outcome: Outcome) {
  claim if succeeds { is_saved(db, outcome) }
  claim if succeeds {
    has_only_added(old db, db, Stamp { by: (old tx).user_id, at: (old tx).now }, import_id)
  }

  claim if succeeds {
    db.trials.size() - (old db).trials.size() == if outcome is :new_delivery(_, _) { 1 } else { 0 }
  }

  claim if succeeds {
    db.trials.sum_change((old db).trials, returns_on)
      == if outcome.returned() is none { 0 } else { 1 }
  }

  source = Source.by_import(import_id)
  id = match outcome {
    :new_delivery(delivery, _) => deliveries.add(edit db, edit tx, delivery, source)
    :new_return(trial_id, _) => trial_id
    :problem | :already_recorded => return
  }

  if outcome.returned() is some(back) { returns.add(edit db, tx, id, back, source) }
}

// ## What the claims mean

// Each row's delivery and return is saved, and the totals leave room for no others.
pub spec fn has_saved_just(before: State, after: State, verdicts: [Verdict]) -> Bool {
  after.trials.size() - before.trials.size()
      == verdicts.count(it => it.outcome is :new_delivery(_, _))
    and after.trials.sum_change(before.trials, returns_on)
      == verdicts.count(it => it.outcome.returned() is not none)
    and every verdict in verdicts { is_saved(after, verdict.outcome) }
}

pub spec fn is_saved(db: State, outcome: Outcome) -> Bool {
  match outcome {
    :new_delivery(delivery, returned) => any id: Text {
      db.trials.row(id) is some(saved)
        and deliveries.is_saved_as(delivery, saved)
        and if returned is some(back) { has_return(saved, back) }
    }
    :new_return(id, back) => db.trials.row(id) is some(saved) and has_return(saved, back)
    :problem | :already_recorded => true
  }
}

spec fn has_return(saved: Trial, wanted: ShownReturn) -> Bool {
  saved.returned is some(back) and back.day == wanted.day and back.reason == wanted.reason
}

pub spec fn has_only_added(before: State, after: State, stamp: Stamp, import_id: Text) -> Bool {
  identical(after.models, before.models)
    and (after.time_zone, after.held_date) == (before.time_zone, before.held_date)
    and every id: Text {
      may_become(
        before,
        before.trials.row(id),
        after.trials.row(id),
        stamp,
        import_id,
        before.today(stamp.at),
      )
    }
}

// All that an import can do to one trial is to start it, to give it its first return, or both.
spec fn may_become(
  db: State,
  was: Trial?,
  now: Trial?,
  stamp: Stamp,
  import_id: Text,
  today: Date,
) -> Bool {
  changed = now else return was is none
  delivered = Entry { stamp, event: :delivered, source: :by_import(import_id) }
  return_lines: [Entry] = match changed.returned {
    some(back) if was?.returned is none => [
      Entry { stamp, event: :returned(back.day), source: :by_import(import_id) },
    ]
    else => []
  }

  (changed.returned == was?.returned
      or (was?.returned is none
        and changed.returned is some(back)
        and back.recorded == stamp
        and back.day <= today))
    and match was {
      some(saved) => changed.history[..] == saved.history + return_lines
        and (changed.order, changed.model_id, changed.delivered_on, changed.recorded)
          == (saved.order, saved.model_id, saved.delivered_on, saved.recorded)
        and changed.contact == saved.contact
      none => changed.history[..] == [delivered] + return_lines
        and changed.recorded == stamp
        and changed.delivered_on <= today
        and db.models.has(changed.model_id)
    }
}

proof fn adding_twice_only_adds(
  first: State,
  second: State,
  third: State,
  stamp: Stamp,
  import_id: Text,
) {
  require has_only_added(first, second, stamp, import_id)
    and has_only_added(second, third, stamp, import_id)
  claim has_only_added(first, third, stamp, import_id)
}

proof fn stays_saved(before: State, after: State, stamp: Stamp, import_id: Text, outcome: Outcome) {
  require is_saved(before, outcome) and has_only_added(before, after, stamp, import_id)
  claim is_saved(after, outcome)
}

// Whether that order is recorded, with a return.
pub spec fn is_returned(db: State, order: Text) -> Bool {
  any id: Text {
    import_plan.has_order(db, id, order) and db.trials.row(id)?.returned is not none
  }
}

pub proof fn no_return_is_lost(
  before: State,
  after: State,
  stamp: Stamp,
  import_id: Text,
  verdict: Verdict,
) {
  require import_plan.is_true_to(before, verdict.row, verdict.outcome)
    and not verdict.loses_return()
  require has_only_added(before, after, stamp, import_id) and is_saved(after, verdict.outcome)
  claim if verdict.row.mentions_return() { is_returned(after, verdict.row.order) }
}
