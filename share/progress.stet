// Where one trial stands, as it's shown to staff and to its customer.
import ./counting { Sleeper }
import ./stages { Stage }

pub table Progress | label: Str {
  upcoming         | "Not yet"
  due              | "Due"
  happy            | "Happy"
  silent           | "Silent"
  unhappy          | "Unhappy"
  returned         | "Returned"
}

pub fn at_stage(sleeper: Sleeper, stage: Stage) -> Progress {
  // Once a window has ended, a trial shows the category that it's counted in.
  claim if sleeper.category(stage) is some(category) { result.name == category.name }

  if sleeper.is_returned_by(stage) { return :returned }
  match sleeper.mood(stage) {
    some(:happy) => :happy
    some(:unhappy) => :unhappy
    none if stage.has_ended(sleeper.night) => :silent
    none => if stages.open_stage(sleeper.night) == stage { :due } else { :upcoming }
  }
}

pub table Status | label: Str {
  on_trial       | "On trial"
  answer_due     | "Answer due"
  kept           | "Kept"
  returned       | "Returned"
}

pub fn status(sleeper: Sleeper) -> Status {
  if sleeper.return_night is not none { return :returned }
  if Stage.three_months.has_ended(sleeper.night) { return :kept }
  if Stage.all.any(stage => at_stage(sleeper, stage) is :due) { :answer_due } else { :on_trial }
}

expect status(Sleeper { night: 6 }) == :on_trial
expect status(Sleeper { night: 100 }) == :answer_due
expect status(Sleeper { night: 100, three_months: :unhappy }) == :on_trial
expect status(Sleeper { night: 101 }) == :kept
expect status(Sleeper { night: 120, return_night: 110 }) == :returned
