// Works out what undoing an import would do, without saving anything.
import codec
import json { Json }
import sha256
import ./state { State }
import ./trial { Entry, Stamp, Trial }

// What becomes of a delivery or a return. One that the import didn't record is `unrelated`, and one
// that rule 9 in NOTES.md keeps in the results is `kept`.
pub type Fate = unrelated | kept | undone

pub data Step { trial_id: Text, returned: Fate, delivery: Fate }

Step is Json

// How to know an import's lines. Those that have no id go by the stamp, unless that's shared.
pub data Origin { import_id: Text, own_stamp: Stamp? }

pub fn origin_of(db: State, import_id: Str, confirmed: Stamp) -> Origin {
  is_shared = db.imports.all().values().count(it => it.confirmed == confirmed) > 1
  Origin { import_id, own_stamp: if is_shared { none } else { confirmed } }
}

fn Origin.wrote(self, line: Entry?) -> Bool {
  entry = line else return false
  match entry.source {
    :by_import(id) => id == @import_id
    :by_unnamed_import => entry.stamp == @own_stamp
    :by_hand | :by_undo => false
  }
}

// Has a step for each trial that still has something from the import.
pub fn steps(db: State, origin: Origin, now: Moment) -> List<Step> {
  claim fits(db, result)
  claim every step in result {
    db.trials.row(step.trial_id) is some(saved)
      and step == step_for(db, origin, step.trial_id, saved, now)
  }

  claim every id: Text {
    if db.trials.row(id) is some(saved) {
      spec step = step_for(db, origin, id, saved, now)
      step_for(db, origin, id, saved, now) returns _
        and (not step.does_something() or result.has(step))
    }
  }

  db.trials.all()
    .to_list()
    .map(((id, saved)) => step_for(db, origin, id, saved, now))
    .filter(step => step.returned is not :unrelated or step.delivery is not :unrelated)
}

pub fn step_for(db: State, origin: Origin, trial_id: Str, saved: Trial, now: Moment) -> Step {
  return_line = saved.history.last_where(it => it.event is :returned(_))
  returned: Fate = match saved.returned {
    some(back) if origin.wrote(return_line) => if back.recorded.is_fresh(now) {
      :undone
    } else {
      :kept
    }
    else => :unrelated
  }

  if not origin.wrote(saved.history.first()) {
    return Step { trial_id, returned, delivery: :unrelated }
  }

  left = if returned is :undone { Trial { ..saved, returned: none } } else { saved }
  delivery: Fate = if db.is_settled(trial_id, left, now) { :kept } else { :undone }
  Step { trial_id, returned, delivery }
}

// Each step is about a different trial, and a delivery only goes once it has no return.
pub spec fn fits(db: State, plan: [Step]) -> Bool {
  every i, step in plan {
    (every j in 0..i { plan[j].trial_id != step.trial_id })
      and db.trials.row(step.trial_id) is some(saved)
      and if step.returned is :undone {
        saved.returned is not none
      } else {
        step.delivery is not :undone or saved.returned is none
      }
  }
}

pub fn Step.does_something(self) -> Bool { @returned is :undone or @delivery is :undone }

pub data Amounts { deliveries: Int = 0, returns: Int = 0 }

pub fn count(plan: [Step], fate: Fate) -> Amounts {
  Amounts {
    deliveries: plan.count(step => step.delivery == fate),
    returns: plan.count(step => step.returned == fate),
  }
}

// Two plans have the same fingerprint just when they take back and remove the same things.
pub fn fingerprint(plan: [Step]) -> Text {
  codec.hex(sha256.sha256(json.encode(plan.filter(step => step.does_something()))))
}
