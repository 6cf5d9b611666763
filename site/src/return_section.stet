// Where staff record that a mattress has come back.
import calls
import locale
import time { Date }
import widgets/dialog
import ../../share/return_reasons { ReturnReason }
import ../../src/deliveries { Shown }
import ../../src/returns
import ./layout { Field }

pub view ReturnSection(shown: Shown, may_take_back: Bool, today: Date) {
  live decision = calls.deciding_on(shown)

  <div class="card stack">
    <h2>"Return"</h2>
    if shown.returned is some(returned) {
      <p>"Returned on {locale.date(returned.day)}. {returned.reason.label}."</p>
      if may_take_back {
        <div class="row">
          <button
            on.click={
              if await dialog.confirm(
                "Was this return recorded by mistake?",
                accept: "Take it back",
              ) {
                await Server.returns.take_back(@decision.seen)
              }
            }
          >
            "Take back this return"
          </button>
        </div>
      }
    } else {
      <form on.submit={await Server.returns.record(@decision.seen, form)}>
        <div class="columns pair">
          <Field label="Returned on" name="returned_on" type="date" value="{today}" required/>
          <div>
            <label>
              "Reason"
              <select name="reason" required>
                <option value="">"Choose a reason"</option>
                for reason in ReturnReason.all {
                  <option value={reason.name}>{reason.label}</option>
                }
              </select>
            </label>
          </div>
        </div>
        <div class="row"><button class="primary">"Record the return"</button></div>
      </form>
    }
    <small class="muted">
      "A return counts at every stage whose window hadn't ended by its date. It can be taken back for 24 hours after it's recorded."
    </small>
  </div>
}
