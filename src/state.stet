// What the server saves, and the rules that it follows. Rows are held in memory, and each change is
// synced to a log on disk before the reply is sent.
import error
import time { Date }
import tzdata
import unicode
import zone { Zone }
import server/members
import server/private_rows { Private }
import server/saved_state { Tx }
import server/store
import ../share/stages { Stage }
import ./roles { Role }
import ./state_rules
import ./trial { OrderNumber, PersonName, SavedAnswer, Stamp, Trial }

// Two spellings of one address can be two accounts with the same key.
pub data KeyIndexes { key: store.Index<Text> }

pub KeyIndexes is store.Indexes<Text, Text> {
  fn add_keys(edit self, _account_id: Text, key: Text) { @key.add(key) }
}

pub type ModelName = Text
  where not it.is_blank() and it.char_count() <= 60, "Enter a name of up to 60 characters."

pub data Model { name: ModelName }

pub data ModelIndexes { name: store.Index<Text> }

pub ModelIndexes is store.Indexes<Text, Model> {
  fn add_keys(edit self, _id: Text, model: Model) { @name.add_unique(unicode.name_key(model.name)) }
}

pub data TrialIndexes {
  order: store.Index<Text>,
  model: store.Index<Text>,
  customer: store.Index<Text>,
  likeness: store.Index<(Text, Text, Date)>,
}

pub TrialIndexes is store.Indexes<Text, Trial> {
  fn add_keys(edit self, _id: Text, saved: Trial) {
    @order.add_unique(unicode.name_key(saved.order))
    @model.add(saved.model_id)
    @customer.add(saved.customer())
    @likeness.add((saved.customer(), saved.model_id, saved.delivered_on))
  }
}

// What's kept of a delivery that was removed. It has nothing about the customer, and its model may
// since have been renamed or removed.
pub data Removal {
  order: OrderNumber,
  model_id: Text,
  model_name: ModelName,
  delivered_on: Date,
  removed: Stamp,
  had_return: Bool,
}

pub data RemovalIndexes { model: store.Index<Text>, order: store.Index<Text> }

pub RemovalIndexes is store.Indexes<Text, Removal> {
  fn add_keys(edit self, _id: Text, removal: Removal) {
    @model.add(removal.model_id)
    @order.add(unicode.name_key(removal.order))
  }
}

// An entry in the list of imports. A return that came with its delivery is in both numbers.
pub data Import { confirmed: Stamp, file_name: Text, deliveries: Int, returns: Int, left_out: Int }

// Who undid an import, and how much that took.
pub data Undo { confirmed: Stamp, deliveries: Int, returns: Int }

// When a trial's customer is next to be emailed.
pub data Reminder { at: Moment }

pub data ReminderIndexes { due: store.Due }

pub ReminderIndexes is store.Indexes<Text, Reminder> {
  fn add_keys(edit self, _id: Text, reminder: Reminder) { @due.add(reminder.at) }
}

// The date that had been reached when the time zone was changed to one that was still behind it.
// With `since`, a clock that was far ahead at the time doesn't hold the date there once it's
// mended.
pub data HeldDate { day: Date, since: Moment }

pub type State {
  pub readonly time_zone: Text = "UTC",
  pub readonly held_date: HeldDate? = none,

  // These two are by the account's id.
  pub names: store.Table<Text, PersonName> = store.Table(),
  pub customer_keys: store.Table<Text, Text, store.InMemory, KeyIndexes> = store.Table(),

  pub models: store.Table<Text, Model, store.InMemory, ModelIndexes> = store.Table(),
  pub trials: store.Table<Text, Trial, store.InMemory, TrialIndexes> = store.Table(),

  // By the trial's id and the stage's position. Each is owned by the customer's key.
  pub answers: store.Table<(Text, Int), Private<SavedAnswer>> = store.Table(),

  // These two are by the trial's id.
  pub reminders: store.Table<Text, Reminder, store.InMemory, ReminderIndexes> = store.Table(),
  pub removals: store.Table<Text, Removal, store.InMemory, RemovalIndexes> = store.Table(),

  // By an id that sorts after those of earlier imports.
  pub imports: store.Table<Text, Import> = store.Table(),

  // By the import's id.
  pub undos: store.Table<Text, Undo> = store.Table(),
}

pub State is store.Tables

pub fn State.zone(self) -> Zone {
  tzdata.load(@time_zone) else panic("the zone was checked when it was saved")
}

// This moves every window, so package.stet only lets the server's start call it. If it's still
// yesterday in the new zone, the date waits for it to catch up.
pub fn State.set_time_zone(edit self, name: Str, now: Moment) {
  day = @today(now)
  @time_zone = name
  if @today(now) < day and @trials.size() > 0 { @held_date = HeldDate { day, since: now } }
}

pub fn State.today(self, now: Moment) -> Date {
  local = @zone().to_local(now).date
  if @held_date is some(held) and held.since <= now and local < held.day { held.day } else { local }
}

pub fn State.has_answers(self, trial_id: Str) -> Bool {
  Stage.all.any(stage => @answers.has((trial_id, Int(stage))))
}

// Whether it's too late to remove a trial, or to change its date or its model.
pub fn State.is_settled(self, id: Str, saved: Trial, now: Moment) -> Bool {
  has_opened = saved.night_on(@today(now)) >= Stage.week.first_night
  @has_answers(id)
    or saved.returned is not none
    or (has_opened and not saved.recorded.is_fresh(now))
}

// Whether any account that has this customer's key is disabled.
pub fn State.is_disabled(self, accounts: members.Members, key: Str) -> Bool {
  holders = @customer_keys.all_with_key(it => it.key, key).keys()
  holders.any(id => accounts.get(id)?.disabled == true)
}

// The key is made from the account's own address, which its holder has to show is theirs before
// they can sign in. Someone who is invited a second time already has theirs.
pub fn State.add_person(edit self, tx: Tx, id: Str, name: PersonName) {
  address = tx.members.get(id)?.name else panic("the account is added first")
  @names.put(id, name)
  if @customer_keys.has(id) { return }
  key = trial.customer_key(address)
  if @is_disabled(tx.members, key) { fail error.forbidden("That address's account is disabled.") }
  @customer_keys.insert(id, key)
}

pub fn State.remove_person(edit self, tx: Tx, id: Str) {
  if tx.members.get(id) is not none { panic("the account is removed first") }
  @names.remove(id)
  @customer_keys.remove(id)
}

pub const database = saved_state.Database<State>.new()

// Users sign in with an email address that they've shown is theirs. Their session is in a cookie.
pub const store_options: saved_state.Options = saved_state.Options {
  members: members.Options {
    token_transport: :cookie,
    names: :confirmed_emails,
    // So that an admin who leaves can be removed by another.
    top_role: Role.admin.rank(),
  },
}

pub State is saved_state.Stored {
  keeps_members = true
  keeps_jobs = true
  staff_role = Role.staff.rank()  // The lowest rank for an export that takes `Staff`.

  // This runs after every change, whichever mutation, job or sign-up made it. If a rule is broken,
  // nothing is saved. state.tests breaks each one on purpose.
  fn rules(before: State, after: State, edit tx: Tx) {
    // A new table won't compile until it's listed here, which is the time to give it a rule.
    State {
      time_zone: _,
      held_date: _,
      names: _,
      customer_keys: _,
      models: _,
      trials: _,
      answers: _,
      reminders: _,
      removals: _,
      imports: _,
      undos: _,
    } = after

    zone_is_by_settings = tx.keeps_rule(
      "no user can change the time zone",
      state_rules.zone_is_by_settings(before, after, tx),
    )
    proved require zone_is_by_settings

    days_only_advance = tx.keeps_rule(
      "once there's a delivery, no change turns the date back",
      state_rules.days_only_advance(before, after, tx),
    )
    proved require days_only_advance

    names_are_own = tx.keeps_rule(
      "only staff can set someone else's name",
      state_rules.names_are_own(before, after, tx),
    )
    proved require names_are_own

    addresses_are_fixed = tx.keeps_rule(
      "an account keeps the address that it began with",
      state_rules.addresses_are_fixed(before, after, tx),
    )
    proved require addresses_are_fixed

    keys_match_accounts = tx.keeps_rule(
      "an account's key is that of the address that it signs in with",
      state_rules.keys_match_accounts(before, after, tx),
    )
    proved require keys_match_accounts

    disabled_stay_out = tx.keeps_rule(
      "a disabled account's address gets no other account",
      state_rules.disabled_stay_out(before, after, tx),
    )
    proved require disabled_stay_out

    models_are_by_staff = tx.keeps_rule(
      "only staff can change the models",
      state_rules.models_are_by_staff(before, after, tx),
    )
    proved require models_are_by_staff

    trials_are_by_staff = tx.keeps_rule(
      "only staff can record or change a delivery or a return",
      state_rules.trials_are_by_staff(before, after, tx),
    )
    proved require trials_are_by_staff

    deliveries_have_happened = tx.keeps_rule(
      "no delivery is dated in the future",
      state_rules.deliveries_have_happened(before, after, tx),
    )
    proved require deliveries_have_happened

    returns_have_happened = tx.keeps_rule(
      "a return is stamped as it's recorded, and isn't in the future",
      state_rules.returns_have_happened(before, after, tx),
    )
    proved require returns_have_happened

    returns_stay = tx.keeps_rule(
      "a return stays once it's 24 hours old, though its date can move earlier",
      state_rules.returns_stay(before, after, tx),
    )
    proved require returns_stay

    stamps_are_true = tx.keeps_rule(
      "a delivery keeps the time that it was recorded",
      state_rules.stamps_are_true(before, after, tx),
    )
    proved require stamps_are_true

    trials_stay = tx.keeps_rule(
      "a trial that's under way keeps its date and model",
      state_rules.trials_stay(before, after, tx),
    )
    proved require trials_stay

    silencing_can_be_undone = tx.keeps_rule(
      "a date that skips a window can still be undone",
      state_rules.silencing_can_be_undone(before, after, tx),
    )
    proved require silencing_can_be_undone

    customers_stay = tx.keeps_rule(
      "nobody takes over a customer's trial",
      state_rules.customers_stay(before, after, tx),
    )
    proved require customers_stay

    history_only_grows = tx.keeps_rule(
      "a history only gains lines, in the name of whoever adds them",
      state_rules.history_only_grows(before, after, tx),
    )
    proved require history_only_grows

    changes_are_noted = tx.keeps_rule(
      "a change to a delivery is noted in its history",
      state_rules.changes_are_noted(before, after),
    )
    proved require changes_are_noted

    answers_are_own = tx.keeps_rule(
      "only its customer can answer for a mattress",
      state_rules.answers_are_own(before, after, tx),
    )
    proved require answers_are_own

    answers_are_in_time = tx.keeps_rule(
      "an answer comes within its window, before any return",
      state_rules.answers_are_in_time(before, after, tx),
    )
    proved require answers_are_in_time

    answers_are_final = tx.keeps_rule(
      "an answer is never changed or removed",
      state_rules.answers_are_final(before, after),
    )
    proved require answers_are_final

    removals_are_listed = tx.keeps_rule(
      "a removed delivery is listed as it was",
      state_rules.removals_are_listed(before, after, tx),
    )
    proved require removals_are_listed

    removals_are_final = tx.keeps_rule(
      "only a removal adds to the list, and no entry is changed or removed",
      state_rules.removals_are_final(before, after),
    )
    proved require removals_are_final

    imports_are_final = tx.keeps_rule(
      "only staff list an import, in their own name, and no entry is changed or removed",
      state_rules.imports_are_final(before, after, tx),
    )
    proved require imports_are_final

    imports_add_up = tx.keeps_rule(
      "an import has one entry, with the numbers that it recorded",
      state_rules.imports_add_up(before, after),
    )
    proved require imports_add_up

    imports_only_add = tx.keeps_rule(
      "an import leaves what's recorded as it was",
      state_rules.imports_only_add(before, after),
    )
    proved require imports_only_add

    imported_lines_say_so = tx.keeps_rule(
      "a history's line says whether it came from an import, and which",
      state_rules.imported_lines_say_so(before, after),
    )
    proved require imported_lines_say_so

    undos_are_final = tx.keeps_rule(
      "only staff undo an import, once, in their own name and for good",
      state_rules.undos_are_final(before, after, tx),
    )
    proved require undos_are_final

    undos_add_up = tx.keeps_rule(
      "an undo is listed alone, with the numbers that it took",
      state_rules.undos_add_up(before, after),
    )
    proved require undos_add_up

    undos_keep_to_their_import = tx.keeps_rule(
      "an undo only takes back and removes what its import recorded",
      state_rules.undos_keep_to_their_import(before, after),
    )
    proved require undos_keep_to_their_import

    undone_lines_say_so = tx.keeps_rule(
      "a history's line says whether it came from an undo",
      state_rules.undone_lines_say_so(before, after),
    )
    proved require undone_lines_say_so
  }

  // The results go model by model, so a trial without one would drop out of them.
  fn invariants(before: State, after: State, edit checks: saved_state.Checks) {
    State { models, trials, .. } = after

    has_model = trials.all_new_values(before.trials, it => it.model_id, id => models.has(id))
    kept_has_model = checks.keeps_rule("a delivery's model exists", has_model)
    proved require kept_has_model

    none_left = models.all_changes(
      before.models,
      (id, _, _) => models.has(id) or trials.count_by(it => it.model, id) == 0,
    )
    kept_none_left = checks.keeps_rule("a model that has deliveries isn't removed", none_left)
    proved require kept_none_left
  }
}
