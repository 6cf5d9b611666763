// A customer's screen, with their mattresses and whichever questionnaire is due.
import icons { Icon }
import locale
import router
import ../../src/survey
import ../../src/timeline { Timeline }
import ./layout { Shell }
import ./questionnaire { Questionnaire }
import ./timeline_views { NightTrack, Steps }
import ../../src/account

view HomeScreen() at "/" in Shell {
  live courses = await Server.survey.mine()
  live profile = await Server.account.profile()

  // Staff begin at the results, unless they have a mattress on trial themselves.
  task send_staff_on {
    if @profile.is_staff and @courses.is_empty() { router.replace("/results") }
  }

  <div class="stack roomy reading-width">
    <h1>"How are you sleeping?"</h1>
    if @courses.is_empty() {
      <div class="empty">
        <Icon name={icons.bed_double}/>
        <p>"Your mattress will appear here once we've recorded its delivery."</p>
        <p>"If it has already come, check that you joined with the email address on your order."</p>
      </div>
    }
    for course in @courses { <OwnTrial course={course}/> }
  </div>
}

view OwnTrial(course: Timeline) {
  live due = course.steps.first_where(step => step.reached is :due)

  <div class="stack own-trial" role="group" aria-label={course.model}>
    <NightTrack course={course}/>
    if @due is some(step) {
      <Questionnaire key={step.stage} trial_id={course.id} step={step}/>
    } else {
      <p class="alert" role="status">{what_comes_next(course)}</p>
    }
    <Steps steps={course.steps} is_own={true}/>
  </div>
}

fn what_comes_next(course: Timeline) -> Text {
  if course.returned_on is not none {
    return "We're sorry that this mattress wasn't right. There's nothing more to answer."
  }

  next = course.steps.first_where(step => step.reached is :upcoming)
    else return "That's all of the questionnaires. Sleep well."
  "Nothing is due now. Your next questionnaire opens on {locale.date(next.window.first_day, :full)}."
}
