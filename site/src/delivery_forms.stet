// The forms in which staff describe a delivery.
import editing { Draft }
import time { Date }
import widgets/dialog
import widgets/toasts
import ../../share/stages { Stage }
import ../../src/corrections
import ../../src/deliveries { Delivery, DeliveryPage }
import ../../src/models { ListedModel }
import ./layout { Field }

pub view NewDeliveryDialog(listed: List<ListedModel>, today: Date, on.close) {
  var draft = Draft<Delivery>.blank().preset((edit new) => new.delivered_on.set(today))

  <dialog.Dialog aria-label="New delivery" on.close={on.close()}>
    <form
      edits={edit @draft}
      key={1}
      on.submit={
        _ = await Server.deliveries.record(form)
        toasts.show("The delivery has been recorded.", kind: :success)
        await on.close()
      }
    >
      <h2>"New delivery"</h2>
      <DeliveryFields delivery={edit @draft} listed={listed} today={today}/>
      <MissedWindows delivered_on={@draft.delivered_on.value()} today={today}/>
      <footer>
        <button type="button" on.click={on.close()}>"Cancel"</button>
        <button class="primary">"Record"</button>
      </footer>
    </form>
  </dialog.Dialog>
}

pub view EditDeliveryDialog(found: DeliveryPage, listed: List<ListedModel>, today: Date, on.close) {
  var draft = Draft.of(found.shown.delivery)

  <dialog.Dialog aria-label="Edit this delivery" on.close={on.close()}>
    <form
      edits={edit @draft}
      key={found.shown.id}
      on.submit={
        await Server.corrections.correct(found.shown.id, form)
        await on.close()
      }
    >
      <h2>"Edit this delivery"</h2>
      <DeliveryFields
        delivery={edit @draft}
        listed={listed}
        today={today}
        is_settled={found.is_settled}
      />
      if found.is_settled {
        <p class="muted">"This trial is under way, so its mattress and its date are fixed."</p>
      } else {
        <MissedWindows delivered_on={@draft.delivered_on.value()} today={today}/>
      }
      <footer>
        <button type="button" on.click={on.close()}>"Cancel"</button>
        <button class="primary">"Save"</button>
      </footer>
    </form>
  </dialog.Dialog>
}

view DeliveryFields(
  edit delivery: Draft<Delivery>,
  listed: List<ListedModel>,
  today: Date,
  is_settled: Bool = false,
) {
  <Field label="Customer's name" value={edit @delivery.name} required autocomplete="off"/>
  <Field
    label="Customer's email"
    type="email"
    value={edit @delivery.email}
    required
    autocomplete="off"
  />
  <Field label="Order number" value={edit @delivery.order} required autocomplete="off"/>
  <div class="columns pair">
    <div>
      <label>
        "Mattress"
        <select value={edit @delivery.model_id} disabled={is_settled} required>
          <option value="">"Choose a model"</option>
          for model in listed { <option value={model.id}>{model.name}</option> }
        </select>
      </label>
    </div>
    <Field
      label="Delivered on"
      type="date"
      value={edit @delivery.delivered_on}
      max="{today}"
      disabled={is_settled}
      required
    />
  </div>
}

// A mistyped month would otherwise add a silent customer to the results unnoticed.
view MissedWindows(delivered_on: Date?, today: Date) {
  night = stages.nights_between(delivered_on else today, today)
  missed = Stage.all.count(stage => stage.has_ended(night))

  if missed > 0 {
    <p class="alert warning">
      "That's {night.with_commas()} nights ago, so this customer has missed {missed.with_noun("questionnaire", "questionnaires")}, and will count as silent there."
    </p>
  }
}
