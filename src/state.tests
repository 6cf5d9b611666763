// These tests break each rule in `State.rules` on purpose. The mutations never do, so nothing else
// would notice if a rule were weakened or removed. They have the same sections as state_rules.stet.

import email { Email }
import ../share/questions { Answer, Rating }
import ../share/stages { Stage }
import ./corrections
import ./returns
import ./trial { Contact, Event, Return, Source, Stamp }
import ./helpers/states { key_of, sample_state, stamp_on, trial_for }
import ./helpers/trials { day }

// ## Finding the rule that an edit breaks

// Only this module can build a State, so helpers/states.tests starts from this one.
pub fn empty_state() -> State { State {} }

// Returns the rule that this edit breaks as the day `on` begins, or "". Only Sam is staff.
fn broken_rule(user_id: Str, on: Str, make_edit: fn(edit State)) -> Text {
  broken_rule_in(sample_state(), user_id, on, make_edit)
}

fn broken_rule_in(before: State, user_id: Str, on: Str, make_edit: fn(edit State)) -> Text {
  role = if user_id == "sam" { Role.staff } else { Role.customer }
  var after = copy before, tx = saved_state.fake_tx(user_id, day(on).start_of_day(), role.rank())
  make_edit(edit after)
  rule_broken_by(before, after, edit tx)
}

fn rule_broken_by(before: State, after: State, edit tx: Tx) -> Text {
  saved_state.run_rules(before, after, edit tx)
  if tx.broken_rule is some(rule) { "{rule.text()}" } else { "" }
}

// ## Edits that several sections make

fn record_return(edit db: State, on: Str, recorded_on: Str) {
  _ = db.trials.update("1", it => {
    it.returned = Return { day: day(on), reason: :pain, recorded: stamp_on(recorded_on) }
    it.note(stamp_on(recorded_on), :returned(day(on)))
  })
}

fn take_back(edit db: State, on: Str) {
  _ = db.trials.update("1", it => {
    it.returned = none
    it.note(stamp_on(on), :return_taken_back)
  })
}

fn force_answer(edit db: State, stage: Stage, owner: Str = "ann", rating: Rating = :very_unhappy) {
  given = SavedAnswer(Answer { rating, firmness: :too_firm, agreement: :no }, Moment.epoch())
  db.answers.put(("1", Int(stage)), Private(key_of(owner), given))
}

// Changes Ann's trial, or moves it to the customer that `kind` names. Returns the line for its
// history.
fn alter(edit saved: Trial, kind: Str) -> Event {
  match kind {
    "date" => {
      saved.delivered_on = day("2027-03-02")
      :date_changed(day("2027-03-01"))
    }
    "model" => {
      saved.model_id = "dune"
      :model_changed
    }
    "order" => {
      saved.order = "1042"
      :order_changed
    }
    "stamp" => {
      saved.recorded.at = day("2027-03-07").start_of_day()
      :delivered
    }
    else => {
      saved.contact = trial_for(kind, "2027-03-01").contact
      :email_changed
    }
  }
}

// Returns the rule that's broken if Sam makes that change, and notes it as he should.
fn broken_by_change(before: State, on: Str, kind: Str) -> Text {
  broken_by_edit(before, on, saved => {
    event = alter(edit saved, kind)
    saved.note(stamp_on(on), event)
  })
}

fn broken_by_edit(before: State, on: Str, make_edit: fn(edit Trial)) -> Text {
  broken_rule_in(before, "sam", on, db => { _ = db.trials.update("1", make_edit) })
}

// ## The time zone

test "no user can change the time zone" {
  (today, user) = ("2027-03-01", each("ann", "sam"))
  now = day(today).start_of_day()
  expect broken_rule("", today, db => db.set_time_zone("Asia/Tokyo", now)) == ""
  expect broken_rule(user, today, db => db.set_time_zone("Asia/Tokyo", now)).contains("time zone")

  held = HeldDate { day: day("2027-04-01"), since: now }
  expect broken_rule(user, today, db => { db.held_date = held }).contains("time zone")
}

test "once there's a delivery, no change turns the date back" {
  (today, west) = ("2027-03-02", "America/Chicago")
  expect broken_rule("", today, db => { db.time_zone = west }).contains("date back")
  expect broken_rule_in(State {}, "", today, db => { db.time_zone = west }) == ""
}

test "after a move west, the date waits for the new zone and then follows it" {
  // Kiritimati is 25 hours ahead of Pago Pago, so it's March 3 in one and March 1 in the other.
  var db = sample_state()
  now = day("2027-03-02").start_of_day() + 10h + 30m
  for name in ["Pacific/Kiritimati", "UTC", "Pacific/Pago_Pago", "Pacific/Pago_Pago"] {
    db.set_time_zone(name, now)
  }

  expect db.today(now) == day("2027-03-03") and db.today(now + 48h) == day("2027-03-03")
  expect db.today(now + 49h) == day("2027-03-04")
}

test "a wrong clock at a change of zone doesn't hold the date in the future" {
  var db = sample_state()
  db.set_time_zone("America/Chicago", day("2099-01-01").start_of_day())
  expect db.today(day("2027-03-02").start_of_day()) == day("2027-03-01")
}

// ## People

test "only staff can set someone else's name" {
  expect broken_rule(each("ann", "sam"), "2027-03-01", db => db.names.put("ann", "Ann")) == ""
  expect broken_rule("bo", "2027-03-01", db => db.names.put("ann", "Ann")).contains("name")
}

test "an account keeps the address that it began with" {
  taker = each("bo", "sam")
  expect broken_rule(taker, "2027-03-01", db => db.customer_keys.put(taker, key_of("ann")))
    .contains("began with")
  expect broken_rule("bo", "2027-03-01", db => db.customer_keys.remove("ann"))
    .contains("began with")
}

// Returns the rule that's broken if Cy, who has an account, changes her key from `was` to `now`.
fn broken_by_key(role: Role, was: Text?, now: Text?) -> Text {
  var before = sample_state(), tx = saved_state.fake_tx("", Moment.epoch(), role.rank())
  cy = members.add_account(edit tx, "Cy@example.com", members.no_password(), database).id
  saved_state.act_as(edit tx, cy)
  if was is some(key) { before.customer_keys.put(cy, key) }
  var after = copy before
  if now is some(key) { after.customer_keys.put(cy, key) } else { after.customer_keys.remove(cy) }
  rule_broken_by(before, after, edit tx)
}

test "nobody takes another's address by removing their key and then adding one" {
  role = each(Role.customer, Role.staff, Role.admin)
  expect broken_by_key(role, none, key_of("cy")) == ""
  expect broken_by_key(role, key_of("cy"), none).contains("signs in with")
  expect broken_by_key(role, none, key_of("ann")).contains("signs in with")
}

test "a key goes once its account has, and isn't added without one" {
  expect broken_rule("sam", "2027-03-01", db => db.customer_keys.remove("bo")) == ""
  expect broken_rule("sam", "2027-03-01", db => db.customer_keys.put("cy", key_of("cy")))
    .contains("signs in with")
}

test "a disabled account's address gets no other account" {
  var before = sample_state(), tx = saved_state.fake_tx("", Moment.epoch(), Role.admin.rank())
  [first, second] = ["cy@xn--mller-kva.example", "cy@müller.example"].map(
    address => copy members.add_account(edit tx, address, members.no_password(), database).id
  ) else never
  before.add_person(tx, first, "Cy")
  var after = copy before
  after.add_person(tx, second, "Cy")
  is_disabled = each(false, true)
  if is_disabled {
    members.disable(edit tx, first, members.allowed_by_app(), database)
  }

  broken = rule_broken_by(before, after, edit tx)
  expect if is_disabled { broken.contains("no other account") } else { broken == "" }
}

// ## Models and deliveries

test "only staff can change the models" {
  (id, model) = (each("cloud", "new"), Model { name: "Reed" })
  expect broken_rule("sam", "2027-03-01", db => db.models.put(id, model)) == ""
  expect broken_rule("bo", "2027-03-01", db => db.models.put(id, model)).contains("only staff")
  expect broken_rule("bo", "2027-03-01", db => db.models.remove("dune")).contains("only staff")
}

test "only staff can record a delivery, and not before it happens" {
  saved = trial_for("bo", "2027-03-02")
  expect broken_rule("sam", "2027-03-02", db => db.trials.put("2", saved)) == ""
  expect broken_rule("bo", "2027-03-02", db => db.trials.put("2", saved)).contains("only staff")
  expect broken_rule("sam", "2027-03-01", db => db.trials.put("2", saved)).contains("future")
}

test "the store itself refuses an order number twice, whatever its capitals" {
  trials = sample_state().trials
  expect trials.has_conflict("2", Trial { ..trial_for("bo", "2027-03-01"), order: "ANN" })
  expect not trials.has_conflict("2", trial_for("bo", "2027-03-01"))
}

test "a delivery always has its model" {
  stray = Trial { ..trial_for("bo", "2027-03-01"), model_id: "gone" }
  expect broken_rule("sam", "2027-03-01", db => db.trials.put("2", stray)).contains("model exists")
  expect broken_rule("sam", "2027-03-01", db => db.models.remove("cloud")).contains("isn't removed")
  expect broken_rule("sam", "2027-03-01", db => db.models.remove("dune")) == ""
}

test "a trial that's under way keeps its date and model" {
  kind = each("date", "model")
  var before = sample_state()
  expect broken_by_change(before, "2027-03-07", kind) == ""
  expect broken_by_change(before, "2027-03-08", kind).contains("under way")
  expect broken_rule("sam", "2027-03-08", db => db.trials.remove("1")).contains("under way")
  expect broken_by_change(before, "2027-03-07", "stamp").contains("the time")

  if each(true, false) {
    force_answer(edit before, :week)
  } else {
    record_return(edit before, "2027-03-03", "2027-03-03")
  }

  expect broken_by_change(before, "2027-03-03", kind).contains("under way")
}

test "a delivery that's recorded late can be changed for 24 hours, and no longer" {
  var before = sample_state()
  _ = before.trials.update("1", it => { it.recorded = stamp_on("2027-04-01") })
  kind = each("date", "model")
  expect broken_by_change(before, "2027-04-01", kind) == ""
  expect broken_by_change(before, "2027-04-02", kind).contains("under way")
}

// Returns the rule that's broken if Sam moves Ann's delivery to that date.
fn broken_by_date(on: Str, delivered_on: Str) -> Text {
  broken_by_edit(sample_state(), on, saved => {
    saved.note(stamp_on(on), :date_changed(saved.delivered_on))
    saved.delivered_on = day(delivered_on)
  })
}

test "a date that skips a window is only taken while it could be undone" {
  expect broken_by_date("2027-03-01", "2026-03-01") == ""
  expect broken_by_date("2027-03-02", "2027-02-17") == ""
  expect broken_by_date("2027-03-02", "2027-02-16").contains("skips a window")
}

test "an answer at any stage fixes a trial's date and its customer" {
  var before = sample_state()
  force_answer(edit before, each(Stage.week, Stage.month, Stage.three_months))
  expect broken_by_change(before, "2027-03-03", "date").contains("under way")
  expect broken_by_change(before, "2027-03-03", "bo").contains("takes over")
}

test "nobody takes over a customer's trial" {
  var before = sample_state()
  expect broken_by_change(before, "2027-03-09", "bo") == ""
  expect broken_by_change(before, "2027-03-09", "sam").contains("takes over")

  force_answer(edit before, :week)
  expect broken_by_change(before, "2027-03-09", "bo").contains("takes over")
}

// ## Returns

test "only staff record a return, with today's stamp and not before it happens" {
  today = "2027-03-05"
  expect broken_rule("sam", today, db => record_return(edit db, today, today)) == ""
  expect broken_rule("ann", today, db => record_return(edit db, today, today))
    .contains("only staff")
  expect broken_rule("sam", today, db => record_return(edit db, "2027-03-06", today))
    .contains("future")
  expect broken_rule("sam", today, db => record_return(edit db, today, "2030-01-01"))
    .contains("stamp")
}

test "a return stays once it's 24 hours old" {
  var before = sample_state()
  record_return(edit before, "2027-03-05", "2027-03-05")
  (same_day, next_day) = ("2027-03-05", "2027-03-06")
  expect broken_rule_in(before, "sam", same_day, db => take_back(edit db, same_day)) == ""
  expect broken_rule_in(before, "sam", next_day, db => take_back(edit db, next_day))
    .contains("stays")
  expect broken_rule_in(before, "sam", next_day, db => db.trials.remove("1")).contains("stays")
  expect broken_rule_in(before, "sam", next_day, db => record_return(edit db, next_day, next_day))
    .contains("stays")
}

// Returns the rule that's broken if, on March 9, Ann's return of March 5 gets this edit and line.
fn broken_by_move(line: Event?, make_edit: fn(edit Return), by: Str = "sam") -> Text {
  var before = sample_state()
  record_return(edit before, "2027-03-05", "2027-03-05")
  broken_rule_in(before, by, "2027-03-09", db => {
    _ = db.trials.update("1", it => {
      var back = it.returned else never
      make_edit(edit back)
      it.returned = back
      if line is some(event) { it.note(Stamp { ..stamp_on("2027-03-09"), by }, event) }
    })
  })
}

test "an old return's date can only move earlier, by staff, with a line that has both dates" {
  (was, earlier, later) = (day("2027-03-05"), day("2027-03-04"), day("2027-03-06"))
  line = Event.return_moved(was, earlier)
  expect broken_by_move(line, it => { it.day = earlier }) == ""
  expect broken_by_move(line, it => { it.day = earlier }, by: "ann").contains("only staff")
  expect broken_by_move(:return_moved(was, later), it => { it.day = later }).contains("stamp")
  expect broken_by_move(line, it => { (it.day, it.reason) = (earlier, :other) }).contains("stamp")
  expect broken_by_move(line, it => { (it.day, it.recorded) = (earlier, stamp_on("2027-03-09")) })
    .contains("stays")

  wrong: [Event?] = [
    none,
    :returned(earlier),
    :return_moved(later, earlier),
    :return_moved(was, was),
  ]
  for other in wrong {
    expect broken_by_move(other, it => { it.day = earlier }).contains("is noted")
  }
}

// ## Histories

test "a history can't be emptied or rewritten, or given a line with a false stamp" {
  (before, today) = (sample_state(), "2027-03-02")
  forged = each(Stamp { ..stamp_on(today), by: "bo" }, stamp_on("2027-03-01"))
  expect broken_by_edit(before, today, it => it.note(stamp_on(today), :name_changed)) == ""
  expect broken_by_edit(before, today, it => it.history.clear()).contains("only gains")
  expect broken_by_edit(before, today, it => { it.history[0].stamp = stamp_on(today) })
    .contains("only gains")
  expect broken_by_edit(before, today, it => it.note(forged, :name_changed)).contains("only gains")
}

test "a correction has to be noted, and an older line doesn't count" {
  (today, kind) = ("2027-03-02", each("date", "model", "order", "bo"))
  var before = sample_state(), scratch = trial_for("ann", "2027-03-01")
  event = alter(edit scratch, kind)
  _ = before.trials.update("1", it => it.note(stamp_on("2027-03-01"), event))
  expect broken_by_change(before, today, kind) == ""
  expect broken_by_edit(before, today, it => { _ = alter(edit it, kind) }).contains("is noted")
}

test "a delivery, a return and taking one back all have to be noted" {
  today = "2027-03-02"
  unnoted = Trial { ..trial_for("bo", today), history: [] }
  expect broken_rule("sam", today, db => db.trials.put("2", unnoted)).contains("is noted")

  var before = sample_state()
  back = Return { day: day(today), reason: :pain, recorded: stamp_on(today) }
  expect broken_by_edit(before, today, it => { it.returned = back }).contains("is noted")
  record_return(edit before, today, today)
  expect broken_by_edit(before, today, it => { it.returned = none }).contains("is noted")
}

// ## Answers

test "only its customer can answer for a mattress" {
  (other, owner) = (each("bo", "sam", ""), each("ann", "bo"))
  expect broken_rule("ann", "2027-03-08", db => force_answer(edit db, :week)) == ""
  expect broken_rule(other, "2027-03-08", db => force_answer(edit db, :week, owner: owner))
    .contains("only its customer")
  expect broken_rule("ann", "2027-03-08", db => force_answer(edit db, :week, owner: "bo"))
    .contains("only its customer")
}

test "an answer comes within its window, before any return" {
  outside = each("2027-03-07", "2027-03-15", "2027-03-31")
  expect broken_rule("ann", outside, db => force_answer(edit db, :week)).contains("window")
  expect broken_rule("ann", "2027-03-31", db => force_answer(edit db, :month)) == ""

  var returned = sample_state()
  record_return(edit returned, "2027-03-05", "2027-03-05")
  expect broken_rule_in(returned, "ann", "2027-03-08", db => force_answer(edit db, :week))
    .contains("before any return")
}

test "the rule takes an answer on just the nights of its own window" {
  (stage, first, last) =
    each((Stage.week, 7, 13), (Stage.month, 30, 43), (Stage.three_months, 90, 100))
  for night in 0..=110 {
    today = day("2027-03-01").plus_days(night) else never
    broken = broken_rule("ann", "{today}", db => force_answer(edit db, stage))
    expect if first <= night <= last { broken == "" } else { broken.contains("window") }
  }
}

test "an answer is never changed or removed" {
  var before = sample_state()
  force_answer(edit before, :week)
  today = "2027-03-08"
  expect broken_rule_in(
    before,
    "ann",
    today,
    db => force_answer(edit db, :week, rating: :very_happy),
  ).contains("never changed")
  expect broken_rule_in(before, each("ann", "sam"), today, db => db.answers.remove(("1", 0))) != ""
}

// ## Removed deliveries

// The entry for Ann's delivery, if Sam removes it as March 2 begins.
fn anns_removal() -> Removal {
  Removal {
    order: "ann",
    model_id: "cloud",
    model_name: "Cloud",
    delivered_on: day("2027-03-01"),
    removed: stamp_on("2027-03-02"),
    had_return: false,
  }
}

fn broken_by_removal(before: State, entry: Removal?) -> Text {
  broken_rule_in(before, "sam", "2027-03-02", db => {
    db.trials.remove("1")
    if entry is some(listed) { db.removals.put("1", listed) }
  })
}

test "a removed delivery is listed as it was" {
  (before, right) = (sample_state(), anns_removal())
  expect broken_by_removal(before, right) == ""
  expect broken_by_removal(before, none).contains("is listed")
  wrong = each(
    Removal { ..right, order: "bo" },
    Removal { ..right, model_id: "dune" },
    Removal { ..right, model_name: "Dune" },
    Removal { ..right, delivered_on: day("2027-02-28") },
    Removal { ..right, removed: Stamp { ..right.removed, by: "bo" } },
    Removal { ..right, removed: stamp_on("2027-03-01") },
    Removal { ..right, had_return: true },
  )
  expect broken_by_removal(before, wrong).contains("is listed")
}

test "a removed delivery's entry can't hide a return that was taken back" {
  var before = sample_state()
  record_return(edit before, "2027-03-01", "2027-03-01")
  take_back(edit before, "2027-03-01")
  expect broken_by_removal(before, Removal { ..anns_removal(), had_return: true }) == ""
  expect broken_by_removal(before, anns_removal()).contains("is listed")
}

test "only a removal adds to the list, and no entry is changed or removed" {
  var before = sample_state()
  before.removals.put("0", anns_removal())
  (today, other) = ("2027-03-02", Removal { ..anns_removal(), order: "bo" })
  for id in ["0", "1", "2"] {
    expect broken_rule_in(before, "sam", today, db => db.removals.put(id, other))
      .contains("no entry")
  }

  expect broken_rule_in(before, "sam", today, db => db.removals.remove("0")).contains("no entry")
}

// ## Imports

// Sam's entry for importing Bo's delivery and Ann's return, as March 2 begins.
fn sams_import() -> Import {
  confirmed = stamp_on("2027-03-02")
  Import { confirmed, file_name: "week.csv", deliveries: 1, returns: 1, left_out: 0 }
}

// Returns the rule that's broken if Sam makes that import, and then this edit in the same change.
fn broken_by_import(before: State, make_edit: fn(edit State)) -> Text {
  broken_rule_in(before, "sam", "2027-03-02", db => {
    db.trials.insert("2", trial_for("bo", "2027-03-02"))
    record_return(edit db, "2027-03-02", "2027-03-02")
    for id in ["1", "2"] {
      _ = db.trials.update(id, it => mark_last_line(edit it, :by_import("1")))
    }

    db.imports.insert("1", sams_import())
    make_edit(edit db)
  })
}

fn mark_last_line(edit saved: Trial, source: Source) {
  saved.history[saved.history.size - 1].source = source
}

test "only staff list an import, in their own name, and no entry is changed or removed" {
  var before = sample_state()
  (right, today) = (sams_import(), "2027-03-02")
  before.imports.insert("0", right)
  expect broken_by_import(before, _ => {}) == ""
  forged = each(Stamp { ..right.confirmed, by: "bo" }, stamp_on("2027-03-01"))
  expect broken_by_import(before, db => db.imports.put("1", Import { ..right, confirmed: forged }))
    .contains("own name")

  bos = Import { ..right, confirmed: Stamp { ..right.confirmed, by: "bo" } }
  expect broken_rule("bo", today, db => db.imports.put("1", bos)).contains("only staff list")
  changed = Import { ..right, left_out: 1 }
  expect broken_rule_in(before, "sam", today, db => db.imports.put("0", changed))
    .contains("no entry")
  expect broken_rule_in(before, "sam", today, db => db.imports.remove("0")).contains("no entry")
}

test "an import has one entry, with the numbers that it recorded" {
  (before, right) = (sample_state(), sams_import())
  wrong = each(Import { ..right, deliveries: 2 }, Import { ..right, returns: 0 })
  expect broken_by_import(before, db => db.imports.put("1", wrong)).contains("one entry")
  expect broken_by_import(before, db => db.imports.put("2", right)).contains("one entry")
  empty = Import { ..right, deliveries: 0, returns: 0 }
  expect broken_rule("sam", "2027-03-02", db => db.imports.put("1", empty)).contains("one entry")
}

test "an import can't make a correction, even one that staff could type" {
  var before = sample_state()
  before.trials.insert("3", trial_for("cy", "2027-03-01"))
  (kind, stamp) = (each("date", "model", "order", "bo", "name"), stamp_on("2027-03-02"))
  broken = broken_by_import(before, db => {
    _ = db.trials.update("3", saved => {
      if kind == "name" {
        saved.contact =
          Contact { name: "Cy Orr", email: Email.read("cy@example.com") else never }.sealed()
      } else {
        event = alter(edit saved, kind)
        saved.note(stamp, event, source: :by_import("1"))
      }
    })
  })

  expect broken.contains("as it was")
  expect broken_by_import(before, db => db.models.put("reed", Model { name: "Reed" }))
    .contains("as it was")
}

test "an import can't replace a return, even one that could be taken back" {
  var before = sample_state()
  record_return(edit before, "2027-03-01", "2027-03-02")
  broken =
    broken_by_import(before, db => db.imports.put("1", Import { ..sams_import(), returns: 0 }))
  expect broken.contains("as it was")
}

test "a history's line says whether it came from an import, and which" {
  var before = sample_state()
  before.imports.insert("0", sams_import())
  id = each("1", "2")
  wrong: [Source] = [:by_hand, :by_undo, :by_unnamed_import, :by_import("0"), :by_import("2")]
  for source in wrong {
    expect broken_by_import(before, db => {
      _ = db.trials.update(id, it => mark_last_line(edit it, source))
    }).contains("came from an import")
  }

  expect broken_by_import(before, db => db.imports.remove("1")).contains("came from an import")
}

// ## Undoing an import

// As March 2 began, Sam's import "1" recorded a return for Ann, and Bo's delivery with its return.
// Cy's delivery and return are from import "0", which has the same stamp.
fn state_after_imports() -> State {
  var db = sample_state()
  (today, stamp) = ("2027-03-02", stamp_on("2027-03-02"))
  for id in ["0", "1"] { db.imports.insert(id, sams_import()) }
  record_return(edit db, today, today)
  _ = db.trials.update("1", it => mark_last_line(edit it, :by_import("1")))
  for (id, name, import_id) in [("2", "bo", "1"), ("3", "cy", "0")] {
    var saved = trial_for(name, today)
    mark_last_line(edit saved, :by_import(import_id))
    saved.returned = Return { day: day(today), reason: :pain, recorded: stamp }
    saved.note(stamp, :returned(day(today)), source: :by_import(import_id))
    db.trials.insert(id, saved)
  }

  db
}

fn sams_undo(on: Str = "2027-03-02") -> Undo {
  Undo { confirmed: stamp_on(on), deliveries: 1, returns: 2 }
}

// Returns the rule that's broken if Sam undoes import "1", and makes this edit in the same change.
fn broken_by_undo(before: State, make_edit: fn(edit State), on: Str = "2027-03-02") -> Text {
  broken_rule_in(before, "sam", on, db => {
    returns.erase(edit db, "1", stamp_on(on), :by_undo)
    corrections.erase(edit db, "2", stamp_on(on))
    db.undos.put("1", sams_undo(on: on))
    make_edit(edit db)
  })
}

test "only staff undo an import, once, in their own name and for good" {
  var before = state_after_imports()
  (right, today) = (sams_undo(), "2027-03-02")
  expect broken_by_undo(before, _ => {}) == ""
  forged = each(Stamp { ..right.confirmed, by: "bo" }, stamp_on("2027-03-01"))
  expect broken_by_undo(before, db => db.undos.put("1", Undo { ..right, confirmed: forged }))
    .contains("own name")
  expect broken_by_undo(before, db => db.undos.put("gone", right)).contains("undo an import")
  bos = Undo { ..right, confirmed: Stamp { ..right.confirmed, by: "bo" } }
  expect broken_rule_in(before, "bo", today, db => db.undos.put("1", bos))
    .contains("only staff undo")

  before.undos.insert("1", bos)
  expect broken_rule_in(before, "sam", today, db => db.undos.put("1", right)).contains("for good")
  expect broken_rule_in(before, "sam", today, db => db.undos.remove("1")).contains("for good")
}

test "an undo is listed alone, with the numbers that it took" {
  (before, right) = (state_after_imports(), sams_undo())
  wrong = each(Undo { ..right, deliveries: 2 }, Undo { ..right, returns: 1 })
  expect broken_by_undo(before, db => db.undos.put("1", wrong)).contains("listed alone")
  expect broken_by_undo(before, db => db.undos.put("0", right)).contains("listed alone")
  empty = Undo { ..right, deliveries: 0, returns: 0 }
  expect broken_rule_in(before, "sam", "2027-03-02", db => db.undos.put("1", empty))
    .contains("listed alone")
}

type Overreach = others_return | others_delivery | typed_delivery | correction | new_delivery

test "an undo only takes back and removes what its import recorded" {
  (stamp, overreach) = (stamp_on("2027-03-02"), Overreach.all[each(0..Overreach.all.size)])
  broken = broken_by_undo(state_after_imports(), db => {
    match overreach {
      :others_return => returns.erase(edit db, "3", stamp, :by_undo)
      :others_delivery => corrections.erase(edit db, "3", stamp)
      :typed_delivery => corrections.erase(edit db, "1", stamp)
      :correction => {
        _ = db.trials.update("1", it => it.note(stamp, alter(edit it, "order")))
      }
      :new_delivery => db.trials.insert("4", trial_for("di", "2027-03-02"))
    }

    returns_left = db.trials.all().values().count(it => it.returned is not none)
    db.undos.put("1", Undo {
      confirmed: stamp,
      deliveries: 3 - db.trials.size(),
      returns: 3 - returns_left,
    })
  })

  expect broken.contains("what its import recorded")
}

test "only an undo removes a delivery with its return, which has to be its import's and fresh" {
  var before = state_after_imports()
  expect broken_by_undo(before, db => db.undos.remove("1")).contains("under way")
  expect broken_by_undo(before, _ => {}, on: "2027-03-03").contains("24 hours old")

  _ = before.trials.update("2", it => it.note(stamp_on("2027-03-02"), :returned(day("2027-03-02"))))
  expect broken_by_undo(before, _ => {}).contains("what its import recorded")
}

test "an undo can't remove a delivery that has an answer" {
  var before = state_after_imports()
  force_answer(edit before, :week)
  before.answers.put(("2", 0), before.answers.get(("1", 0)) else never)
  expect broken_by_undo(before, _ => {}).contains("under way")
}

test "a history's line says whether it came from an undo" {
  (before, today) = (state_after_imports(), "2027-03-02")
  expect broken_by_undo(before, db => {
    _ = db.trials.update("1", it => { it.history[2].source = :by_hand })
  }).contains("came from an undo")

  expect broken_rule_in(
    before,
    "sam",
    today,
    db => returns.erase(edit db, "1", stamp_on(today), :by_undo),
  ).contains("came from an undo")
}
