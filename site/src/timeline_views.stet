// One trial's hundred nights, and what has happened at each stage.
import locale
import ../../share/stages { Stage }
import ../../src/timeline { Step, Timeline }
import ./marks { ProgressMark }

const trial_nights = Stage.three_months.last_night

// A tick for each night. Those in a window are taller, and those that were slept are filled in.
pub view NightTrack(course: Timeline) {
  slept = nights_slept(course)

  <figure class="night-track">
    <figcaption>{caption(course)}</figcaption>
    <div class="ticks" aria-hidden="true">
      for night in 1..=trial_nights {
        <i class.in-window={stages.open_stage(night) is not none} class.slept={night <= slept}></i>
      }
    </div>
    <div class="tick-labels" aria-hidden="true">
      for stage in Stage.all {
        <span style.grid-column="{stage.first_night} / {stage.last_night + 1}">{stage.label}</span>
      }
    </div>
  </figure>
}

fn nights_slept(course: Timeline) -> Int {
  returned_on = course.returned_on else return course.night
  stages.nights_between(course.delivered_on, returned_on)
}

fn caption(course: Timeline) -> Text {
  if course.returned_on is some(day) {
    "Returned on {locale.date(day)}, after {nights_slept(course).with_noun("night", "nights")}"
  } else if course.night <= 0 {
    "The first night is tonight"
  } else if course.night <= trial_nights {
    "Night {course.night} of {trial_nights}"
  } else {
    "All {trial_nights} nights are over"
  }
}

pub view Steps(steps: List<Step>) {
  <ol class="steps">
    for step in steps {
      <li>
        <header><h3>{step.stage.label}</h3><ProgressMark reached={step.reached}/></header>
        <p class="muted dates">
          "{locale.date(step.window.first_day, :month_and_day)} to {locale.date(step.window.last_day)}"
        </p>
      </li>
    }
  </ol>
}
