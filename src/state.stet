// What the server saves, and the rules that it follows. Rows are held in memory, and each change is
// synced to a log on disk before the reply is sent.
import time { Date }
import tzdata
import unicode
import server/members
import server/private_rows { Private }
import server/saved_state
import server/store
import ../share/stages { Stage }
import ./roles { Role }
import ./trial { PersonName, SavedAnswer, Trial }

pub type ModelName = Text
  where not it.is_blank() and it.char_count() <= 60, "Enter a name of up to 60 characters."

pub data Model { name: ModelName }

pub data ModelIndexes { name: store.Index<Text> }

pub ModelIndexes is store.Indexes<Text, Model> {
  fn add_keys(edit self, _id: Text, model: Model) { @name.add_unique(unicode.name_key(model.name)) }
}

pub data TrialIndexes {
  order: store.Index<Text>,
  model: store.Index<Text>,
  customer: store.Index<Text>,
}

pub TrialIndexes is store.Indexes<Text, Trial> {
  fn add_keys(edit self, _id: Text, saved: Trial) {
    @order.add_unique(unicode.name_key(saved.order))
    @model.add(saved.model_id)
    @customer.add(saved.customer())
  }
}

pub type State {
  pub time_zone: Text = "UTC",
  pub names: store.Table<Text, PersonName> = store.Table(),    // by account id
  pub customer_keys: store.Table<Text, Text> = store.Table(),  // by account id
  pub models: store.Table<Text, Model, store.InMemory, ModelIndexes> = store.Table(),
  pub trials: store.Table<Text, Trial, store.InMemory, TrialIndexes> = store.Table(),

  // By the trial's id and the stage's position. Each is owned by the customer's key.
  pub answers: store.Table<(Text, Int), Private<SavedAnswer>> = store.Table(),
}

pub State is store.Tables

pub fn State.today(self, now: Moment) -> Date {
  tzdata.load(@time_zone)?.to_local(now).date else panic("the zone was checked when it was saved")
}

pub fn State.has_answers(self, trial_id: Str) -> Bool {
  Stage.all.any(stage => @answers.has((trial_id, Int(stage))))
}

// Whether it's too late to remove a trial, or to change its date or its model.
pub fn State.is_settled(self, id: Str, saved: Trial, now: Moment) -> Bool {
  has_opened = saved.night_on(@today(now)) >= Stage.week.first_night
  @has_answers(id)
    or saved.returned is not none
    or (has_opened and not saved.recorded.is_fresh(now))
}

// The address is one that the account's holder has to show is theirs before they can sign in.
pub fn State.add_person(edit self, id: Str, name: PersonName, address: Str) {
  @names.put(id, name)
  @customer_keys.put(id, trial.customer_key(address))
}

pub const database = saved_state.Database<State>.new()

// Users sign in with an email address that they've shown is theirs. Their session is in a cookie.
pub const store_options: saved_state.Options = saved_state.Options {
  members: members.Options {
    token_transport: :cookie,
    names: :confirmed_emails,
    // So that an admin who leaves can be removed by another. Any admin can then demote or disable
    // the rest, so say that in your README.
    top_role: Role.admin.rank(),
  },
}

pub State is saved_state.Stored {
  keeps_members = true
  keeps_jobs = true
  staff_role = Role.staff.rank()  // The lowest rank for an export that takes `Staff`.

  // This runs after every change, whichever mutation, job or sign-up made it. If a rule is broken,
  // nothing is saved. state.tests breaks each one on purpose.
  fn rules(before: State, after: State, edit tx: saved_state.Tx) {
    State { time_zone: _, names, customer_keys, models, trials, answers } = after
    today = after.today(tx.now)
    is_staff = tx.role >= Role.staff.rank()

    only_own_name = names.all_changes(before.names, (member_id, _, _) => member_id == tx.user_id)
    tx.guard_rule("only staff can set someone else's name", only_own_name or is_staff)

    keys_are_fixed = customer_keys.all_changes(before.customer_keys, (member_id, was, now) => {
      (was is none or now is none) and (member_id == tx.user_id or is_staff)
    })

    tx.guard_rule("an account keeps the address that it began with", keys_are_fixed)

    same_models = models.all_changes(before.models, (_, _, _) => false)
    kept_models = tx.keeps_rule("only staff can change the models", is_staff or same_models)
    proved require kept_models

    same_trials = trials.all_changes(before.trials, (_, _, _) => false)
    kept_trials = tx.keeps_rule(
      "only staff can record or change a delivery or a return",
      is_staff or same_trials,
    )
    proved require kept_trials

    has_happened = trials.all_new_values(before.trials, it => it.delivered_on, day => day <= today)
    kept_deliveries_past = tx.keeps_rule("no delivery is dated in the future", has_happened)
    proved require kept_deliveries_past

    returns_are_new = trials.all_new_values(
      before.trials,
      it => it.returned,
      returned => {
        returned is not some(back) or (back.day <= today and back.recorded.at == tx.now)
      },
    )
    kept_returns_past = tx.keeps_rule(
      "a return is stamped as it's recorded, and isn't in the future",
      returns_are_new,
    )
    proved require kept_returns_past

    returns_stay = trials.all_changes(before.trials, (_, was, now) => {
      back = was?.returned else return true
      now?.returned == back or tx.now < back.recorded.at + 24h
    })

    kept_returns = tx.keeps_rule("a return stays once it's 24 hours old", returns_stay)
    proved require kept_returns

    stamps_are_true = trials.all_changes(before.trials, (_, was, now) => {
      now is not some(saved) or saved.recorded.at == (was?.recorded.at else tx.now)
    })

    kept_stamps = tx.keeps_rule("a delivery keeps the time that it was recorded", stamps_are_true)
    proved require kept_stamps

    trials_stay = trials.all_changes(before.trials, (id, was, now) => {
      saved = was else return true
      is_same = now?.delivered_on == saved.delivered_on and now?.model_id == saved.model_id
      night = today.day_number() - saved.delivered_on.day_number()
      is_early = night < 7 or tx.now < saved.recorded.at + 24h
      is_same or (is_early and saved.returned is none and not after.has_answers(id))
    })

    kept_trials_stay =
      tx.keeps_rule("a trial that's under way keeps its date and model", trials_stay)
    proved require kept_trials_stay

    customers_stay = trials.all_changes(before.trials, (id, was, now) => {
      (some(saved), some(changed)) = (was, now) else return true
      changed.contact.owner == saved.contact.owner
        or (not after.has_answers(id) and customer_keys.get(tx.user_id) != changed.contact.owner)
    })

    kept_customers = tx.keeps_rule("nobody takes over a customer's trial", customers_stay)
    proved require kept_customers

    is_own = answers.all_changes(before.answers, ((id, _), _, given) => {
      before.trials.get(id) is some(saved)
        and before.customer_keys.get(tx.user_id) == saved.contact.owner
        and given?.owner == saved.contact.owner
    })

    kept_own_answers = tx.keeps_rule("only its customer can answer for a mattress", is_own)
    proved require kept_own_answers

    is_in_window = answers.all_changes(before.answers, ((id, position), _, _) => {
      before.trials.get(id) is some(saved)
        and saved.returned is none
        and stages.open_stage(today.day_number() - saved.delivered_on.day_number()) is some(stage)
        and Int(stage) == position
    })

    kept_windows =
      tx.keeps_rule("an answer comes within its window, before any return", is_in_window)
    proved require kept_windows

    answers_are_final = answers.all_old_rows(before.answers, _ => false)
    kept_answers = tx.keeps_rule("an answer is never changed or removed", answers_are_final)
    proved require kept_answers
  }

  // The results go model by model, so a trial without one would drop out of them.
  fn invariants(before: State, after: State, edit checks: saved_state.Checks) {
    State { models, trials, .. } = after

    has_model = trials.all_new_values(before.trials, it => it.model_id, id => models.has(id))
    kept_has_model = checks.keeps_rule("a delivery's model exists", has_model)
    proved require kept_has_model

    none_left = models.all_changes(
      before.models,
      (id, _, _) => models.has(id) or trials.count_by(it => it.model, id) == 0,
    )
    kept_none_left = checks.keeps_rule("a model that has deliveries isn't removed", none_left)
    proved require kept_none_left
  }
}
