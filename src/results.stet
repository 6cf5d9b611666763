// The counts for each model and stage. They're worked out from the trials at each call, so there's
// no saved total that could disagree with them.
import time { Date }
import server/backend { Now, Staff }
import ../share/counting { Category, Sleeper, Tally }
import ../share/stages { Stage }
import ./access
import ./census
import ./state { State }
import ./trial_file { TrialFile }

// `to_come` is how many customers' windows haven't ended, including the `returned_early`.
pub data StageResult { key stage: Stage, tally: Tally, to_come: Int, returned_early: Int }

pub data ModelResult { key id: Text, name: Text, customers: Int, by_stage: List<StageResult> }

// Whether this has the model's name, and each stage's figures are the counts of its saved trials.
pub spec fn ModelResult.is_true_of(
  self,
  db: State,
  id: Str,
  today: Date,
  finished_only: Bool,
) -> Bool {
  @id == id and db.models.row(id)?.name == @name and @by_stage.size == 3 and every stage: Stage {
    counts = @by_stage[Int(stage)]
    counts.stage == stage
      and counts.tally.total() + counts.to_come == @customers
      and counts.to_come == census.count(db, id, today, finished_only, stage, none)
      and every category: Category {
        counts.tally.count(category) == census.count(db, id, today, finished_only, stage, category)
      }
  }
}

// With `finished_only`, every stage counts the same people.
export query overview(staff: Staff, db: State, now: Now, finished_only: Bool) -> List<ModelResult> {
  claim succeeds and result.size == db.models.entries().size
  claim succeeds and every i, (id, _) in db.models.entries() {
    result[i].is_true_of(db, id, db.today(now), finished_only)
  }

  today = db.today(now)
  access.models(db, staff).map(((id, model)) => {
    summarize(id, model.name, chosen_files(db, staff, id, today, finished_only))
  })
}

pub fn chosen_files(
  db: State,
  staff: Staff,
  model_id: Str,
  today: Date,
  finished_only: Bool,
) -> List<TrialFile> {
  claim every stage: Stage, category: Category? {
    count_in(result, stage, category)
      == census.count(db, model_id, today, finished_only, stage, category)
  }

  var files = access.files_of_model(db, staff, model_id, today)
  spec trials = census.trials_of(db, model_id)
  prove every stage: Stage, category: Category? {
    files.count(file => is_in(file, finished_only, stage, category))
      == census.count(db, model_id, today, finished_only, stage, category)
  } by {
    counts_agree(
      files,
      file => is_in(file, finished_only, stage, category),
      trials,
      row => census.is_in(db, row, today, finished_only, stage, category),
    )
  }

  if finished_only {
    files.retain(file => Stage.three_months.has_ended(file.night))
  }

  files
}

pub spec fn count_in(files: [TrialFile], stage: Stage, category: Category?) -> Int {
  files.count(file => file.sleeper().category(stage) == category)
}

pub fn summarize(id: Str, name: Str, files: [TrialFile]) -> ModelResult {
  claim result.id == id and result.name == name and result.by_stage.size == 3
  claim every stage: Stage {
    counts = result.by_stage[Int(stage)]
    counts.stage == stage
      and counts.tally.total() + counts.to_come == result.customers
      and counts.to_come == count_in(files, stage, none)
      and every category: Category {
        counts.tally.count(category) == count_in(files, stage, category)
      }
  }

  sleepers = files.map(file => file.sleeper())
  by_stage = Stage.all.map(stage => stage_result(sleepers, stage))
  ModelResult { id, name, customers: sleepers.size, by_stage }
}

fn stage_result(sleepers: [Sleeper], stage: Stage) -> StageResult {
  // Everyone is either counted or still to come.
  claim result.tally.total() + result.to_come == sleepers.size

  StageResult {
    stage,
    tally: counting.tally(sleepers, stage),
    to_come: sleepers.count(it => not stage.has_ended(it.night)),
    returned_early: sleepers.count(
      it => not stage.has_ended(it.night) and it.is_returned_by(stage)
    ),
  }
}

spec fn is_in(file: TrialFile, finished_only: Bool, stage: Stage, category: Category?) -> Bool {
  (not finished_only or file.night > 100) and file.sleeper().category(stage) == category
}

proof fn counts_agree<T: Exact, U: Exact>(xs: [T], f: fn(T) -> Bool, ys: [U], g: fn(U) -> Bool) {
  require xs.size == ys.size and every i in 0..xs.size { f(xs[i]) == g(ys[i]) }
  claim xs.count(f) == ys.count(g)

  if xs.size > 0 { counts_agree(xs[1..], f, ys[1..], g) }
}
