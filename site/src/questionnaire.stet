// The form that a customer fills in at one stage.
import locale
import widgets/toasts
import ../../share/questions { Agreement, Firmness, Rating }
import ../../src/survey
import ../../src/timeline { Step }

pub view Questionnaire(trial_id: Text, step: Step) {
  // allow(unchecked-edit): The form starts blank, and an answer never replaces another.
  <form
    class="card questionnaire"
    on.submit={
      await Server.survey.answer(trial_id, step.stage, form)
      toasts.show("Thank you. We've saved your answers.", kind: :success)
    }
  >
    <hgroup>
      <h2>"{step.stage.label} in"</h2>
      <p>"You can answer until the end of {locale.date(step.window.last_day, :full)}."</p>
    </hgroup>
    <Question text={questions.rating_question}>
      for rating in Rating.all {
        <Choice label={rating.label} name="rating" value={rating.name}/>
      }
    </Question>
    <Question text={questions.firmness_question}>
      for feel in Firmness.all {
        <Choice label={feel.label} name="firmness" value={feel.name}/>
      }
    </Question>
    <Question text={questions.own_question(step.stage)}>
      for reply in Agreement.all {
        <Choice label={reply.label} name="agreement" value={reply.name}/>
      }
    </Question>
    <div>
      <label>"Anything else? (optional)" <textarea name="comment" rows="2"></textarea></label>
    </div>
    <div class="row">
      <button class="primary">"Send my answers"</button>
      <small class="muted">
        "Our staff will see them with your name. They can't be changed later."
      </small>
    </div>
  </form>
}

view Question(text: Str, children: view()) {
  <fieldset><legend>{text}</legend><div class="choices">children()</div></fieldset>
}

view Choice(label: Str, ...input) {
  <label class="choice"><input type="radio" required .../>{label}</label>
}
