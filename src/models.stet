// The mattress models that the company sells.
import calls { Edit, Seen }
import unicode
import server/backend { Staff, Tx }
import ./access
import ./state { Model, State }

pub type ModelName = state.ModelName

pub data ListedModel { key id: Text, name: ModelName }

export query list(staff: Staff, db: State) -> List<ListedModel> {
  access.models(db, staff).map(((id, model)) => ListedModel { id, name: model.name })
}

export mutation add(_: Staff, edit db: State, edit tx: Tx, name: ModelName) -> Text {
  id = tx.new_id()
  check_name_is_free(db, id, name)
  db.models.insert(id, Model { name })
  id
}

export mutation rename(staff: Staff, edit db: State, id: Text, name: Edit<ModelName>) -> ModelName {
  new_name = name.over(access.model(db, staff, id).name)
  check_name_is_free(db, id, new_name)
  db.models.put(id, Model { name: new_name })
  new_name
}

export mutation remove(staff: Staff, edit db: State, seen: Seen<ListedModel>) {
  id = seen.value.id
  seen.check_unchanged(ListedModel { id, name: access.model(db, staff, id).name })
  db.models.remove(id)
}

fn check_name_is_free(db: State, id: Str, name: Str) {
  (other_id, other) = db.models.find(it => it.name, unicode.name_key(name)) else return
  if other_id != id {
    fail calls.invalid("There's already a model called {other.name}.", field: "name")
  }
}
