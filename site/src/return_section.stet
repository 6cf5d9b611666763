// Where staff record that a customer has asked to return their mattress.
import calls
import locale
import widgets/dialog
import ../../share/return_reasons { ReturnReason }
import ../../src/deliveries { Shown }
import ../../src/returns
import ./layout { Field }

pub view ReturnSection(shown: Shown, may_take_back: Bool) {
  live decision = calls.deciding_on(shown)

  <div class="card stack">
    <h2>"Return"</h2>
    if shown.returned is some(returned) {
      <p>"Return asked for on {locale.date(returned.day)}. {returned.reason.label}."</p>
      if may_take_back {
        <div class="row">
          <button
            on.click={
              if await dialog.confirm(
                "Was this return recorded by mistake?",
                accept: "Take it back",
              ) {
                await Server.returns.take_back(@decision.seen)
              }
            }
          >
            "Take back this return"
          </button>
        </div>
      }
    } else {
      <form on.submit={await Server.returns.record(@decision.seen, form)}>
        <div class="columns pair">
          <Field
            label="Return asked for on"
            name="returned_on"
            type="date"
            aria-describedby="return-date-hint"
            required
          />
          <div>
            <label>
              "Reason"
              <select name="reason" required>
                <option value="">"Choose a reason"</option>
                for reason in ReturnReason.all {
                  <option value={reason.name}>{reason.label}</option>
                }
              </select>
            </label>
          </div>
        </div>
        <p id="return-date-hint">
          "Give the day that the customer asked, not the day of collection."
        </p>
        <div class="row"><button class="primary">"Record the return"</button></div>
      </form>
    }
    <small class="muted">
      "A return counts at every stage whose window hadn't ended when it was asked for. It can be taken back for 24 hours after it's recorded."
    </small>
  </div>
}
