// Saved data that's made by hand, for the tests that run no server.
import email { Email }
import ../state { Model, State, empty_state }
import ../trial { Contact, Entry, Stamp, Trial }
import ./trials { day }

// Sam's stamp as that day begins.
pub fn stamp_on(on: Str) -> Stamp { Stamp { by: "sam", at: day(on).start_of_day() } }

pub fn trial_for(name: Str, delivered_on: Str) -> Trial {
  address = Email.read("{name}@example.com") else panic("not an address")
  Trial {
    order: name,
    model_id: "cloud",
    delivered_on: day(delivered_on),
    contact: Contact { name, email: address }.sealed(),
    recorded: stamp_on(delivered_on),
    history: [Entry { stamp: stamp_on(delivered_on), event: :delivered }],
  }
}

pub fn key_of(name: Str) -> Text { trial.customer_key("{name}@example.com") }

// Ann's mattress was delivered on March 1, and recorded as that day began.
pub fn sample_state() -> State {
  var sample = empty_state()
  sample.models.insert("cloud", Model { name: "Cloud" })
  sample.models.insert("dune", Model { name: "Dune" })
  sample.trials.insert("1", trial_for("ann", "2027-03-01"))
  for name in ["ann", "bo", "sam"] {
    sample.names.put(name, name)
    sample.customer_keys.put(name, key_of(name))
  }

  sample
}
