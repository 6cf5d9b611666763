// The mattress models that the company sells.
import calls { Edit, Seen }
import unicode
import server/backend { Staff, Tx }
import ./access
import ./state { Model, State }

pub type ModelName = state.ModelName

pub data ListedModel { key id: Text, name: ModelName, deliveries: Int }

export query list(staff: Staff, db: State) -> List<ListedModel> {
  access.models(db, staff).map(((id, model)) => listed(db, id, model))
}

fn listed(db: State, id: Str, model: Model) -> ListedModel {
  ListedModel { id, name: model.name, deliveries: db.trials.count_by(it => it.model, id) }
}

export mutation add(_: Staff, edit db: State, edit tx: Tx, name: ModelName) -> Text {
  id = tx.new_id()
  check_name_is_free(db, id, name)
  db.models.insert(id, Model { name })
  id
}

export mutation rename(staff: Staff, edit db: State, id: Text, name: Edit<ModelName>) -> ModelName {
  new_name = name.over(access.model(db, staff, id).name)
  check_name_is_free(db, id, new_name)
  db.models.put(id, Model { name: new_name })
  new_name
}

export mutation remove(staff: Staff, edit db: State, seen: Seen<ListedModel>) {
  id = seen.value.id
  current = listed(db, id, access.model(db, staff, id))
  if current.deliveries > 0 {
    fail calls.invalid("{current.name} has deliveries, so it stays in the results.")
  }

  seen.check_unchanged(current)
  db.models.remove(id)
}

fn check_name_is_free(db: State, id: Str, name: Str) {
  (other_id, other) = db.models.find(it => it.name, unicode.name_key(name)) else return
  if other_id != id {
    fail calls.invalid("There's already a model called {other.name}.", field: "name")
  }
}
