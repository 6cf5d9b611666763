// One delivery, as staff see it.
import calls
import locale
import router
import widgets/dialog
import ../../src/corrections
import ../../src/deliveries { HistoryLine, Shown }
import ../../src/models
import ../../src/trial { Event, Source }
import ./byline_views { WhoAndWhen }
import ./delivery_forms { EditDeliveryDialog }
import ./layout { Shell }
import ./return_section { ReturnSection }
import ./timeline_views { NightTrack, Steps }

view DeliveryScreen(id: Text) at "/deliveries/{id}" in Shell {
  live found = await Server.deliveries.one(id)
  live listed = await Server.models.list()
  live today = await Server.deliveries.today()
  live delivery = @found.shown.delivery
  var is_editing = false

  <title>{@delivery.name}</title>
  <header>
    <hgroup>
      <h1>{@delivery.name}</h1>
      <p>"{@delivery.email} · Order {@delivery.order}"</p>
    </hgroup>
    <div class="row">
      if not @found.is_settled { <RemoveButton shown={@found.shown}/> }
      <button on.click={@is_editing = true}>"Edit"</button>
    </div>
  </header>
  <div class="stack">
    <NightTrack course={@found.course}/>
    <Steps steps={@found.course.steps}/>
    <div class="columns pair-of-cards">
      <ReturnSection shown={@found.shown} may_take_back={@found.may_take_back_return}/>
      <History lines={@found.history}/>
    </div>
  </div>
  if @is_editing {
    <EditDeliveryDialog
      found={@found}
      listed={@listed}
      today={@today}
      on.close={@is_editing = false}
    />
  }
}

view RemoveButton(shown: Shown) {
  live decision = calls.deciding_on(shown)

  action remove() {
    skip if running

    detail = "Only do this if it was recorded by mistake. It will be listed as removed. If the customer asked for a return, record that."
    if await dialog.confirm(
      "Remove this delivery?",
      detail: detail,
      accept: "Remove it",
      is_destructive: true,
    ) {
      await Server.corrections.remove(@decision.seen)
      router.replace("/deliveries")
    }
  }

  <button class="ghost" on.click={remove()}>"Remove"</button>
}

view History(lines: List<HistoryLine>) {
  <div class="card stack">
    <h2>"History"</h2>
    <ol class="list history">
      for i, line in lines key i {
        <li>
          <div>
            <span>"{describe(line.event)}{describe_source(line.source)}"</span>
            <WhoAndWhen byline={line.added}/>
          </div>
        </li>
      }
    </ol>
  </div>
}

fn describe(event: Event) -> Text {
  match event {
    :delivered => "Recorded the delivery"
    :date_changed(was) => "Changed the date, which was {locale.date(was)}"
    :model_changed => "Changed the model"
    :email_changed => "Changed the email address"
    :name_changed => "Changed the name"
    :order_changed => "Changed the order number"
    :returned(day) => "Recorded a return asked for on {locale.date(day)}"
    :return_moved(was, day) =>
      "Moved the return's date from {locale.date(was)} to {locale.date(day)}"
    :return_taken_back => "Took back the return"
    :customer_disabled => "Disabled the customer's account"
    :customer_enabled => "Enabled the customer's account"
  }
}

table describe_source(source: Source) -> Str {
  :by_hand                            => ""
  :by_import(_) or :by_unnamed_import => ", from an import"
  :by_undo                            => ", by undoing an import"
}
