// Where staff record that a customer has asked to return their mattress.
import calls
import locale
import time { Date }
import widgets/dialog
import ../../share/return_reasons { ReturnReason }
import ../../src/deliveries { Shown }
import ../../src/returns
import ./layout { Field }

pub view ReturnSection(shown: Shown, may_take_back: Bool) {
  live decision = calls.deciding_on(shown)

  <div class="card stack">
    <h2>"Return"</h2>
    if shown.returned is some(returned) {
      <p>"Return asked for on {locale.date(returned.day)}. {returned.reason.label}."</p>
      if may_take_back {
        <div class="row">
          <button
            on.click={
              if await dialog.confirm(
                "Was this return recorded by mistake?",
                accept: "Take it back",
              ) {
                await Server.returns.take_back(@decision.seen)
              }
            }
          >
            "Take back this return"
          </button>
        </div>
      }
      if shown.delivery.delivered_on < returned.day { <MoveForm shown={shown} was={returned.day}/> }
    } else {
      <form on.submit={await Server.returns.record(@decision.seen, form)}>
        <div class="columns pair">
          <Field
            label="Return asked for on"
            name="returned_on"
            type="date"
            aria-describedby="return-date-hint"
            required
          />
          <div>
            <label>
              "Reason"
              <select name="reason" required>
                <option value="">"Choose a reason"</option>
                for reason in ReturnReason.all {
                  <option value={reason.name}>{reason.label}</option>
                }
              </select>
            </label>
          </div>
        </div>
        <p id="return-date-hint">
          "Give the day that the customer asked, not the day of collection."
        </p>
        <div class="row"><button class="primary">"Record the return"</button></div>
      </form>
    }
    <small class="muted">
      "A return counts at every stage whose window hadn't ended when it was asked for. It can be taken back for 24 hours after it's recorded, and its date can be moved earlier at any time."
    </small>
  </div>
}

view MoveForm(shown: Shown, was: Date) {
  live decision = calls.deciding_on(shown)

  fn move(returned_on: Date) {
    if await dialog.confirm(
      "Move this return from {locale.date(was)} to {locale.date(returned_on)}?",
      detail: "Its date can't be moved later again.",
      accept: "Move it",
    ) {
      await Server.returns.move_earlier(@decision.seen, returned_on)
    }
  }

  <form
    on.submit={
      await move(form)
      form.reset()
    }
  >
    <Field
      label="Earlier date"
      name="returned_on"
      type="date"
      max="{was.plus_days(-1) else never}"
      required
    />
    <div class="row"><button>"Move the return's date"</button></div>
  </form>
}
