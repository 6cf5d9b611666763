// One trial's hundred nights, and what has happened at each stage.
import locale
import ../../share/questions { Answer }
import ../../share/stages { Stage }
import ../../src/timeline { Step, Timeline }
import ./marks { ProgressMark }

const trial_nights = Stage.three_months.last_night

// A tick for each night. Those in a window are taller, and those that were slept are filled in.
pub view NightTrack(course: Timeline) {
  slept = nights_slept(course)

  <figure class="night-track night-sky dark">
    <figcaption>
      <strong>{caption(course)}</strong>
      <span class="muted">"{course.model}, delivered on {locale.date(course.delivered_on)}"</span>
    </figcaption>
    <div class="ticks" aria-hidden="true">
      for night in 1..=trial_nights {
        <i class.in-window={stages.open_stage(night) is not none} class.slept={night <= slept}></i>
      }
    </div>
    <div class="tick-labels" aria-hidden="true">
      for stage in Stage.all {
        <span style.grid-column="{stage.first_night} / {stage.last_night + 1}">{stage.label}</span>
      }
    </div>
  </figure>
}

fn nights_slept(course: Timeline) -> Int {
  returned_on = course.returned_on else return course.night
  stages.nights_between(course.delivered_on, returned_on)
}

fn caption(course: Timeline) -> Text {
  if course.returned_on is some(day) {
    "Return asked for on {locale.date(day)}, after {nights_slept(course).with_noun("night", "nights")}"
  } else if course.night <= 0 {
    "The first night is tonight"
  } else if course.night <= trial_nights {
    "Night {course.night} of {trial_nights}"
  } else {
    "All {trial_nights} nights are over"
  }
}

// `is_own` is true when the reader is the customer.
pub view Steps(steps: List<Step>, is_own: Bool = false) {
  <ol class="steps">
    for step in steps {
      <li>
        <header>
          <h3>{step.stage.label}</h3><ProgressMark reached={step.reached} is_own={is_own}/>
        </header>
        <p class="muted dates">
          "{locale.date(step.window.first_day, :month_and_day)} to {locale.date(step.window.last_day)}"
        </p>
        if step.answer is some(given) { <GivenAnswer stage={step.stage} given={given}/> }
      </li>
    }
  </ol>
}

view GivenAnswer(stage: Stage, given: Answer) {
  <dl>
    <dt>{questions.rating_question}</dt>
    <dd>{given.rating.label}</dd>
    <dt>{questions.firmness_question}</dt>
    <dd>{given.firmness.label}</dd>
    <dt>{questions.own_question(stage)}</dt>
    <dd>{given.agreement.label}</dd>
  </dl>
  if not given.comment.is_blank() { <blockquote>{given.comment}</blockquote> }
}
