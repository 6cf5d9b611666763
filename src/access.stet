// Who may see and do what. Queries and mutations get their rows from these functions, and don't
// test the user themselves. Only a caller who is staff has a `Staff` to pass.

import calls
import server/backend { Staff }
import ./state { Model, State }

// Every model with its id, in the order that they were added.
pub fn models(db: State, _: Staff) -> List<(Text, Model)> { db.models.all().to_list() }

pub fn model(db: State, _: Staff, id: Str) -> Model {
  db.models.get(id) else fail calls.not_found("That model has been removed.")
}
