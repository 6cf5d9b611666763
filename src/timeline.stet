// The course of one trial, which both staff and its customer are shown.
import time { Date }
import ../share/progress { Progress }
import ../share/questions { Answer }
import ../share/stages { Stage, Window }
import ./trial_file { TrialFile }

pub data Step { key stage: Stage, window: Window, reached: Progress, answer: Answer? }

pub data Timeline {
  key id: Text,
  model: Text,
  delivered_on: Date,
  night: Int,
  returned_on: Date?,
  steps: List<Step>,
}

pub fn of(file: TrialFile) -> Timeline {
  (delivered_on, sleeper) = (file.trial.delivered_on, file.sleeper())
  Timeline {
    id: file.id,
    model: file.model,
    delivered_on,
    night: file.night,
    returned_on: file.trial.returned?.day,
    steps: Stage.all.map(stage => Step {
      stage,
      window: stage.window(delivered_on),
      reached: progress.at_stage(sleeper, stage),
      answer: file.answer(stage).map(saved => saved.given()),
    }),
  }
}
