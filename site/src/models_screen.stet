// The staff's list of mattress models.
import calls
import editing { Draft }
import widgets/dialog
import ../../src/models { ListedModel }
import ./layout { Shell }

view ModelsScreen() at "/models" in Shell {
  live listed = await Server.models.list()

  <title>"Models"</title>
  <hgroup>
    <h1>"Models"</h1>
    <p>"Each has its own results, so it can't be removed once it has been delivered."</p>
  </hgroup>
  <div class="card stack short-form">
    if @listed.is_empty() {
      <p class="empty">"Add the first mattress that you sell, and then record its deliveries."</p>
    } else {
      <ul class="list">
        for model in @listed { <ModelRow model={model}/> }
      </ul>
    }
    <form
      class="row"
      on.submit={
        _ = await Server.models.add(form)
        form.reset()
      }
    >
      <div><input name="name" aria-label="New model" placeholder="New model" required/></div>
      <button class="primary">"Add model"</button>
    </form>
  </div>
}

view ModelRow(model: ListedModel) {
  live decision = calls.deciding_on(model)
  var is_renaming = false

  <li tabindex="-1">
    if @is_renaming {
      <RenameForm model={model} on.close={@is_renaming = false}/>
    } else {
      <div>
        <strong>{model.name}</strong>
        <small>{model.deliveries.with_noun("delivery", "deliveries")}</small>
      </div>
      <button class="ghost" aria-label="Rename {model.name}" on.click={@is_renaming = true}>
        "Rename"
      </button>
      <button
        class="ghost"
        aria-label="Remove {model.name}"
        disabled={model.deliveries > 0}
        on.click={
          if await dialog.confirm("Remove {model.name}?", accept: "Remove", is_destructive: true) {
            await Server.models.remove(@decision.seen)
          }
        }
      >
        "Remove"
      </button>
    }
  </li>
}

view RenameForm(model: ListedModel, on.close) {
  var draft = Draft.of(model.name)

  <form
    class="row"
    edits={edit @draft}
    key={model.id}
    on.submit={
      await Server.models.rename(model.id, form)
      on.close()
    }
  >
    <div><input aria-label="Name" value={edit @draft} required autofocus/></div>
    <button class="primary">"Save"</button>
    <button type="button" on.click={on.close()}>"Cancel"</button>
  </form>
}
