// The forms in which staff describe a delivery.
import editing { Draft }
import time { Date }
import widgets/dialog
import widgets/toasts
import ../../share/stages { Stage }
import ../../src/deliveries { Delivery }
import ../../src/models { ListedModel }
import ./layout { Field }

pub view NewDeliveryDialog(listed: List<ListedModel>, today: Date, on.close) {
  var draft = Draft<Delivery>.blank().preset((edit new) => new.delivered_on.set(today))

  <dialog.Dialog aria-label="New delivery" on.close={on.close()}>
    <form
      edits={edit @draft}
      key={1}
      on.submit={
        _ = await Server.deliveries.record(form)
        toasts.show("The delivery has been recorded.", kind: :success)
        await on.close()
      }
    >
      <h2>"New delivery"</h2>
      <DeliveryFields delivery={edit @draft} listed={listed} today={today}/>
      if @draft.delivered_on.value() is some(delivered_on) {
        <MissedWindows night={stages.nights_between(delivered_on, today)}/>
      }
      <footer>
        <button type="button" on.click={on.close()}>"Cancel"</button>
        <button class="primary">"Record"</button>
      </footer>
    </form>
  </dialog.Dialog>
}

view DeliveryFields(edit delivery: Draft<Delivery>, listed: List<ListedModel>, today: Date) {
  <Field label="Customer's name" value={edit @delivery.name} required autocomplete="off"/>
  <Field
    label="Customer's email"
    type="email"
    value={edit @delivery.email}
    required
    autocomplete="off"
  />
  <Field label="Order number" value={edit @delivery.order} required autocomplete="off"/>
  <div class="columns pair">
    <div>
      <label>
        "Mattress"
        <select value={edit @delivery.model_id} required>
          <option value="">"Choose a model"</option>
          for model in listed { <option value={model.id}>{model.name}</option> }
        </select>
      </label>
    </div>
    <Field
      label="Delivered on"
      type="date"
      value={edit @delivery.delivered_on}
      max="{today}"
      required
    />
  </div>
}

// A mistyped month would otherwise add a silent customer to the results unnoticed.
view MissedWindows(night: Int) {
  missed = Stage.all.count(stage => stage.has_ended(night))

  if missed > 0 {
    <p class="alert warning">
      "That's {night.with_commas()} nights ago, so this customer has missed {missed.with_noun("questionnaire", "questionnaires")}, and will count as silent there."
    </p>
  }
}
