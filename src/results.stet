// The counts for each model and stage. They're worked out from the trials at each call, so there's
// no saved total that could disagree with them.
import time { Date }
import server/backend { Now, Staff }
import ../share/counting { Sleeper, Tally }
import ../share/stages { Stage }
import ./access
import ./state { State }
import ./trial_file { TrialFile }

// `to_come` is how many customers' windows haven't ended, including the `returned_early`.
pub data StageResult { key stage: Stage, tally: Tally, to_come: Int, returned_early: Int }

pub data ModelResult { key id: Text, name: Text, customers: Int, by_stage: List<StageResult> }

// With `finished_only`, every stage counts the same people.
export query overview(staff: Staff, db: State, now: Now, finished_only: Bool) -> List<ModelResult> {
  today = db.today(now)
  access.models(db, staff).map(((id, model)) => {
    summarize(id, model.name, chosen_files(db, staff, id, today, finished_only))
  })
}

pub fn chosen_files(
  db: State,
  staff: Staff,
  model_id: Str,
  today: Date,
  finished_only: Bool,
) -> List<TrialFile> {
  var files = access.files_of_model(db, staff, model_id, today)
  if finished_only {
    files.retain(file => Stage.three_months.has_ended(file.night))
  }

  files
}

pub fn summarize(id: Str, name: Str, files: [TrialFile]) -> ModelResult {
  sleepers = files.map(file => file.sleeper())
  by_stage = Stage.all.map(stage => stage_result(sleepers, stage))
  ModelResult { id, name, customers: sleepers.size, by_stage }
}

fn stage_result(sleepers: [Sleeper], stage: Stage) -> StageResult {
  // Everyone is either counted or still to come.
  claim result.tally.total() + result.to_come == sleepers.size

  StageResult {
    stage,
    tally: counting.tally(sleepers, stage),
    to_come: sleepers.count(it => not stage.has_ended(it.night)),
    returned_early: sleepers.count(
      it => not stage.has_ended(it.night) and it.is_returned_by(stage)
    ),
  }
}
