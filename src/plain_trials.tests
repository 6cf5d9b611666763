// Runs generated actions on both the server and a plain list of trials, and compares the two after
// each one. The list is written from NOTES.md and README.md, and calls none of the server's code.
import calls
import time { Date }
import extra/data_table { Query }
import server/scenarios { TestClient, kill, start, wait }
import ../share/counting { Category, Tally }
import ../share/questions { Rating }
import ../share/stages { Stage }
import ./deliveries { Delivery }
import ./delivery_list
import ./import_plan { Counts }
import ./main { play }
import ./models
import ./people
import ./removals
import ./results
import ./survey
import ./undo_plan { Amounts }
import ./helpers/accounts { id_of, joined, signed_in }
import ./helpers/files { file_of }
import ./helpers/importing { entries, imported, preview_of, question_about, undo, undone }
import ./helpers/trials {
  correct_with, day, deliver, delivery_to, move_return, open_shop, rate, reassign, remove_delivery,
  send_back, take_back_return,
}

// ## The generated actions

// The admin has a mattress too.
type Person = ann | bo | admin

// These are at the windows' edges.
table Age     | nights: Int {
  tomorrow    | -1
  today       | 0
  before_week | 6
  week_start  | 7
  week_end    | 13
  month_start | 30
  month_end   | 43
  last_start  | 90
  last_end    | 100
  finished    | 101
}

table Pause | hours: Int {
  half_day  | 12
  day       | 24
  week      | 168
  month     | 720
}

// A row of a file. `order` picks from the numbers that have been used, and from three new ones.
data Line { order: u8, customer: Person, age: Age, returned: Age? = none, slip: Slip = :no_slip }

type Slip = no_slip | other_model | unknown_model | reason_given

type Lines = List<Line> where it.size <= 3

// Each u8 picks one of the trials, or one of the imports.
type Action =
  | deliver(Person, is_cloud: Bool, Age)
  | answer_what_is_due(u8, Rating)
  | answer(u8, Person, Stage)
  | send_back(u8, Age)
  | move_return(u8, Age)
  | take_back(u8)
  | change_date(u8, Age)
  | change_model(u8)
  | change_customer(u8, Person)
  | remove(u8)
  | import_lines(Lines)
  | undo_import(u8)
  | set_disabled(Person, Bool)
  | pause(Pause)
  | crash

type Actions = List<Action> where it.size <= 24

// ## The plain list

// Days and hours are counted from midnight on the scene's first day.
data PlainReturn { day: Int, recorded_hour: Int, import_id: Text? = none }

data PlainTrial {
  id: Text,
  order: Int,
  customer: Person,
  is_cloud: Bool,
  day: Int,
  recorded_hour: Int,
  import_id: Text? = none,
  returned: PlainReturn? = none,
  had_return: Bool = false,
  ratings: List<Rating?> = [none, none, none],
  disablings: List<Bool> = [],  // false where its customer was enabled
}

// `numbers` has the deliveries, the returns and the rows left out.
data PlainImport { id: Text, numbers: (Int, Int, Int), undone: Text = "" }

const windows: [(Int, Int)] = [(7, 13), (30, 43), (90, 100)]

type Shop {
  clients: List<TestClient>,  // by Person
  cloud: Text,
  dune: Text,
  hour: Int = 9,
  orders: Int = 0,
  trials: List<PlainTrial> = [],
  removed: List<PlainTrial> = [],
  imports: List<PlainImport> = [],
  is_disabled: List<Bool> = [false, false, false],  // by Person
}

fn date_of(days: Int) -> Date { day("2027-03-01").plus_days(days) else never }

fn Shop.today(self) -> Int { @hour / 24 }

fn Shop.staff(self) -> TestClient { @clients[Int(Person.admin)] }

fn Shop.model_id(self, is_cloud: Bool) -> Text {
  if is_cloud { @cloud } else { @dune }
}

fn Shop.open_stage(self, plain: PlainTrial) -> Stage? {
  night = @today() - plain.day
  Stage.all.first_where(stage => windows[Int(stage)].0 <= night <= windows[Int(stage)].1)
}

// Whether rule 9 lets its date or its model change, or the delivery be removed.
fn Shop.may_change_or_remove(self, plain: PlainTrial) -> Bool {
  plain.ratings.all(it => it is none)
    and plain.returned is none
    and (@today() - plain.day < 7 or @hour - plain.recorded_hour < 24)
}

fn Shop.category(self, plain: PlainTrial, stage: Stage) -> Category? {
  last_day = plain.day + windows[Int(stage)].1
  if @today() <= last_day { return none }
  if plain.returned is some(back) and back.day <= last_day { return :returned }
  match plain.ratings[Int(stage)] {
    none => :silent
    some(:very_happy) | some(:fairly_happy) => :happy
    else => :unhappy
  }
}

// ## Acting on both

// Makes a call, and expects it to be taken if it's allowed and to be refused with a reason if not.
fn attempt(is_allowed: Bool, call: fn() fails calls.CallError) -> Bool {
  if is_allowed {
    expect call() succeeds
  } else {
    expect call() fails e and e.kind is :invalid | :forbidden | :not_found
  }

  is_allowed
}

// An action on a trial or an import is skipped while there's none to pick.
fn Shop.act(edit self, action: Action) {
  match action {
    :deliver(customer, is_cloud, age) => @deliver(customer, is_cloud, age)
    :answer_what_is_due(pick, rating) => @answer_what_is_due(@picked(pick) else return, rating)
    :answer(pick, person, stage) => @answer(@picked(pick) else return, person, stage, :very_happy)
    :send_back(pick, age) => @send_back(@picked(pick) else return, age)
    :move_return(pick, age) => @move_return(@picked(pick) else return, age)
    :take_back(pick) => @take_back(@picked(pick) else return)
    :change_date(pick, age) => @change_date(@picked(pick) else return, age)
    :change_model(pick) => @change_model(@picked(pick) else return)
    :change_customer(pick, person) => @change_customer(@picked(pick) else return, person)
    :remove(pick) => @remove(@picked(pick) else return)
    :import_lines(lines) => @import_lines(lines)
    :undo_import(pick) => if not @imports.is_empty() { @undo_import(Int(pick) % @imports.size) }
    :set_disabled(person, is_disabled) => @set_disabled(person, is_disabled)
    :pause(pause) => @pause(pause.hours)
    :crash => {
      kill()
      start([])
    }
  }
}

// The position of the trial that an action is about.
fn Shop.picked(self, pick: u8) -> Int? {
  if @trials.is_empty() { none } else { Int(pick) % @trials.size }
}

// ## Deliveries, answers and returns

fn Shop.deliver(edit self, customer: Person, is_cloud: Bool, age: Age) {
  (day, staff) = (@today() - age.nights, @staff())
  @orders += 1
  delivery = delivery_to(customer.name, @model_id(is_cloud), "{date_of(day)}")
  recording = Server.deliveries.record(Delivery { ..delivery, order: "{@orders}" })
  var id = ""
  if attempt(age.nights >= 0, () => { id = staff.send(recording) }) {
    @trials.push(PlainTrial { id, order: @orders, customer, is_cloud, day, recorded_hour: @hour })
  }
}

fn Shop.answer(edit self, at: Int, person: Person, stage: Stage, rating: Rating) {
  plain = copy @trials[at]
  if @is_disabled[Int(person)] {
    expect @clients[Int(person)].send(rate(plain.id, stage, rating)) fails e
      and e.kind is :signed_out
    return
  }

  is_allowed = person == plain.customer
    and @open_stage(plain) == stage
    and plain.returned is none
    and plain.ratings[Int(stage)] is none
  if attempt(is_allowed, () => @clients[Int(person)].send(rate(plain.id, stage, rating))) {
    @trials[at].ratings[Int(stage)] = rating
  }
}

fn Shop.answer_what_is_due(edit self, at: Int, rating: Rating) {
  plain = copy @trials[at]
  @answer(at, plain.customer, @open_stage(plain) else :week, rating)
}

fn Shop.send_back(edit self, at: Int, age: Age) {
  (plain, staff) = (copy @trials[at], @staff())
  day = plain.day + age.nights
  is_allowed = plain.returned is none and plain.day <= day <= @today()
  if attempt(is_allowed, () => send_back(staff, plain.id, "{date_of(day)}")) {
    @trials[at].returned = PlainReturn { day, recorded_hour: @hour }
    @trials[at].had_return = true
  }
}

fn Shop.move_return(edit self, at: Int, age: Age) {
  (plain, staff) = (copy @trials[at], @staff())
  day = plain.day + age.nights
  is_allowed = plain.returned is some(back) and plain.day <= day < back.day
  if attempt(is_allowed, () => move_return(staff, plain.id, "{date_of(day)}")) {
    @trials[at].returned = plain.returned.map(back => PlainReturn { ..back, day })
  }
}

fn Shop.take_back(edit self, at: Int) {
  (plain, staff) = (copy @trials[at], @staff())
  is_allowed = plain.returned is some(back) and @hour - back.recorded_hour < 24
  if attempt(is_allowed, () => take_back_return(staff, plain.id)) { @trials[at].returned = none }
}

fn Shop.change_date(edit self, at: Int, age: Age) {
  (plain, staff) = (copy @trials[at], @staff())
  day = @today() - age.nights
  leaves_a_chance = age.nights <= 13 or @hour - plain.recorded_hour < 24
  is_allowed =
    day == plain.day or (@may_change_or_remove(plain) and age.nights >= 0 and leaves_a_chance)
  if attempt(is_allowed, () => correct_with(staff, plain.id, it => {
    it.delivered_on = date_of(day)
  })) {
    @trials[at].day = day
  }
}

fn Shop.change_model(edit self, at: Int) {
  (plain, staff) = (copy @trials[at], @staff())
  (is_allowed, other) = (@may_change_or_remove(plain), @model_id(not plain.is_cloud))
  if attempt(is_allowed, () => correct_with(staff, plain.id, it => { it.model_id = other })) {
    @trials[at].is_cloud = not plain.is_cloud
  }
}

fn Shop.change_customer(edit self, at: Int, person: Person) {
  (plain, staff) = (copy @trials[at], @staff())
  is_allowed =
    person == plain.customer or (person is not :admin and plain.ratings.all(it => it is none))
  if attempt(is_allowed, () => reassign(staff, plain.id, person.name)) {
    @trials[at].customer = person
  }
}

fn Shop.remove(edit self, at: Int) {
  (plain, staff) = (copy @trials[at], @staff())
  if attempt(@may_change_or_remove(plain), () => remove_delivery(staff, plain.id)) {
    @removed.push(@trials.remove(at))
  }
}

// ## Importing and undoing

data PlainRow { order: Int, customer: Person, day: Int, return_day: Int?, slip: Slip }

type Kind = problem | new_delivery | new_return | already_recorded

fn PlainRow.line(self) -> Text {
  model = match @slip {
    :other_model => "Dune"
    :unknown_model => "Clod"
    else => "Cloud"
  }

  returned = @return_day.map(day => "{date_of(day)}") else ""
  reason = if @slip is :reason_given { "Too hot" } else { "" }
  "{@order},A,{@customer.name}@example.com,{model},{date_of(@day)},{returned},{reason}"
}

fn Shop.kind_of(self, row: PlainRow, rows: [PlainRow]) -> Kind {
  if rows.count(it => it.order == row.order) > 1 { return :problem }
  if row.slip is :reason_given and row.return_day is none { return :problem }
  if @trials.first_where(it => it.order == row.order) is some(saved) {
    if saved.returned is not none { return :already_recorded }
    day = row.return_day else return :already_recorded
    return if saved.day <= day <= @today() { :new_return } else { :problem }
  }

  is_valid = row.slip is not :unknown_model and row.day <= (row.return_day else row.day) <= @today()
  if is_valid { :new_delivery } else { :problem }
}

fn Shop.import_lines(edit self, lines: [Line]) {
  @orders += 3
  rows = lines.map(line => PlainRow {
    order: @orders - Int(line.order) % @orders,
    customer: line.customer,
    day: @today() - line.age.nights,
    return_day: line.returned.map(age => @today() - age.nights),
    slip: line.slip,
  })

  (staff, text) = (@staff(), file_of(rows.map(row => row.line())))
  judged = rows.map(row => (row, @kind_of(row, rows)))
  totals = Kind.all.map(kind => judged.count(it => it.1 == kind))
  Counts { problems, new_deliveries, new_returns, already_recorded, .. } =
    preview_of(staff, text).counts
  expect totals == [problems, new_deliveries, new_returns, already_recorded]

  loses_return = judged.any(
    ((row, kind)) => kind is :problem and (row.return_day is not none or row.slip is :reason_given)
  )
  is_allowed = not loses_return and new_deliveries + new_returns > 0
  var id = ""
  if not attempt(is_allowed, () => { id = imported(staff, text) }) { return }
  recorded = judged.filter(it => it.1 is :new_delivery | :new_return)
  for (row, _) in recorded { @take_in(row, id) }
  numbers = (new_deliveries, recorded.count(it => it.0.return_day is not none), problems)
  @imports.push(PlainImport { id, numbers })

  again = preview_of(staff, text).counts
  expect again.new_deliveries == 0 and again.new_returns == 0
}

fn Shop.take_in(edit self, row: PlainRow, import_id: Text) {
  PlainRow { order, customer, day, return_day, slip } = row
  if @trials.all(it => it.order != order) {
    listed = @staff().send(Server.delivery_list.page(Query { page_size: 100 })).rows
    id = listed.first_where(it => it.order == "{order}")?.id else panic("it wasn't recorded")
    is_cloud = slip is not :other_model
    @trials.push(PlainTrial { id, order, customer, is_cloud, day, recorded_hour: @hour, import_id })
  }

  for edit plain in @trials {
    if plain.order == order and return_day is some(asked_on) {
      plain.returned = PlainReturn { day: asked_on, recorded_hour: @hour, import_id }
      plain.had_return = true
    }
  }
}

fn Shop.undo_import(edit self, at: Int) {
  (id, staff) = (copy @imports[at].id, @staff())
  if @imports[at].undone != "" {
    _ = attempt(false, () => undo(staff, id))
    return
  }

  var returns = 0
  for edit plain in @trials {
    if plain.returned is some(back) and back.import_id == id and @hour - back.recorded_hour < 24 {
      plain.returned = none
      returns += 1
    }
  }

  gone = @trials.filter(it => it.import_id == id and @may_change_or_remove(it))
  @trials.retain(it => not gone.has(it))
  @removed.extend(gone)
  asked = question_about(staff, id)
  expect asked.undone == Amounts { deliveries: gone.size, returns }
  expect asked.kept == Amounts {
    deliveries: @trials.count(it => it.import_id == id),
    returns: @trials.count(it => it.returned?.import_id == id),
  }

  if attempt(gone.size + returns > 0, () => undo(staff, id)) {
    @imports[at].undone = "Admin {gone.size} {returns}"
  }
}

// ## Disabling and waiting

fn Shop.set_disabled(edit self, person: Person, is_disabled: Bool) {
  staff = @staff()
  call = Server.people.set_disabled(id_of(staff, person.name), is_disabled)
  if not attempt(person is not :admin, () => { _ = staff.send(call) }) { return }
  if @is_disabled[Int(person)] == is_disabled { return }
  @is_disabled[Int(person)] = is_disabled
  if not is_disabled { @clients[Int(person)] = signed_in(person.name) }
  for edit plain in @trials {
    if plain.customer == person { plain.disablings.push(is_disabled) }
  }
}

fn Shop.enabled(self) -> List<Person> { Person.all.filter(person => not @is_disabled[Int(person)]) }

fn Shop.pause(edit self, hours: Int) {
  wait(1h * hours)
  @hour += hours
  for person in @enabled() { @clients[Int(person)] = signed_in(person.name) }
}

// ## Comparing the two

fn Shop.expect_same_results(self, finished_only: Bool) {
  for model in @staff().send(Server.results.overview(finished_only)) {
    chosen = @trials.filter(it => {
      @model_id(it.is_cloud) == model.id and (not finished_only or @today() - it.day > 100)
    })

    for stage in Stage.all {
      (found, categories) = (model.by_stage[Int(stage)], chosen.map(it => @category(it, stage)))
      expect found.to_come == categories.count(it => it is none)
      expect found.tally == Tally {
        happy: categories.count(it => it == :happy),
        silent: categories.count(it => it == :silent),
        unhappy: categories.count(it => it == :unhappy),
        returned: categories.count(it => it == :returned),
      }
    }
  }
}

fn Shop.expect_same_trials(self, person: Person) {
  courses = @clients[Int(person)].send(Server.survey.mine())
  own = @trials.filter(it => it.customer == person)
  expect courses.map(it => it.id).sorted() == own.map(it => it.id).sorted()
  for plain in own {
    course = courses.first_where(it => it.id == plain.id) else never
    expect course.night == @today() - plain.day
    expect course.steps.map(step => step.answer?.rating) == plain.ratings
    for step in course.steps {
      is_due = @open_stage(plain) == step.stage and plain.returned is none and step.answer is none
      expect (step.reached is :due) == is_due
    }
  }
}

fn Shop.expect_same_disablings(self) {
  for plain in @trials {
    events = @staff().send(Server.deliveries.one(plain.id)).history.map(line => line.event)
    disablings = events.filter(it => it is :customer_disabled | :customer_enabled)
    expect disablings.map(it => it is :customer_disabled) == plain.disablings
  }
}

fn Shop.expect_same_removals(self) {
  rows = @staff().send(Server.removals.page(Query { page_size: 100 })).rows
  expect rows.map(it => (copy it.id, it.model == "Cloud", it.delivered_on, it.had_return))
    == @removed.reversed().map(it => (copy it.id, it.is_cloud, date_of(it.day), it.had_return))
}

fn compare(actions: [Action]) {
  play(() => {
    (admin, cloud) = open_shop()
    dune = admin.send(Server.models.add("Dune"))
    var shop = Shop { clients: [joined("ann"), joined("bo"), admin], cloud, dune }
    shop.deliver(:ann, true, :week_end)
    shop.deliver(:bo, true, :month_end)
    for action in actions {
      shop.act(action)
      for finished_only in [false, true] { shop.expect_same_results(finished_only) }
      for person in shop.enabled() { shop.expect_same_trials(person) }
      shop.expect_same_disablings()
      shop.expect_same_removals()
      expect entries(shop.staff()) == shop.imports.reversed().map(it => it.numbers)
      expect undone(shop.staff()) == shop.imports.reversed().map(it => it.undone)
    }
  })
}

// ## The tests

test "the server agrees with a plain list of trials" (actions: Actions) with scenarios {
  set_time_limit(5m)
  compare(actions)
}

test "a disabled customer is still counted, and just the deliveries that they then have show it"
    with scenarios {
  set_time_limit(2m)
  compare([
    :deliver(:ann, false, :week_start),
    :answer_what_is_due(0, :very_unhappy),
    :send_back(0, :week_end),
    :set_disabled(:ann, true),
    :set_disabled(:admin, true),
    :answer_what_is_due(2, :very_happy),
    :change_customer(1, :ann),
    :deliver(:ann, true, :today),
    :set_disabled(:ann, true),
    :crash,
    :pause(:month),
    :change_customer(2, :bo),
    :set_disabled(:ann, false),
    :answer_what_is_due(3, :fairly_unhappy),
    :pause(:month),
  ])
}

test "the server agrees with a plain list about two files in a row" (first: Lines, second: Lines)
    with scenarios {
  set_time_limit(5m)
  compare([:import_lines(first), :import_lines(second)])
}

test "what's imported can be undone for 24 hours, and is answered for like the rest"
    with scenarios {
  set_time_limit(2m)
  compare([
    :import_lines([
      Line { order: 0, customer: :ann, age: :month_start },
      Line { order: 1, customer: :bo, age: :finished, returned: :month_end, slip: :other_model },
      Line { order: 4, customer: :bo, age: :tomorrow, returned: :today, slip: :unknown_model },
    ]),
    :pause(each(Pause.half_day, Pause.day)),
    :take_back(0),
    :take_back(3),
    :remove(3),
    :change_model(2),
    :answer_what_is_due(2, :very_unhappy),
  ])
}

test "a moved return counts by its new date, and is taken back or undone as it would have been"
    with scenarios {
  set_time_limit(2m)
  compare([
    :answer_what_is_due(1, :very_happy),
    :import_lines([Line { order: 3, customer: :bo, age: :month_end, returned: :today }]),
    :pause(:half_day),
    :move_return(1, :month_start),
    :pause(each(Pause.half_day, Pause.month)),
    :move_return(1, each(Age.tomorrow, Age.week_end, Age.month_end)),
    :crash,
    each(Action.take_back(1), Action.undo_import(0)),
  ])
}

type FewActions = List<Action> where it.size <= 6

// Few generated lists have an import that's accepted, and then undo it.
test "whatever happens after two imports, the server agrees with a plain list about undoing them" (
  meanwhile: FewActions,
  first: u8,
) with scenarios {
  set_time_limit(5m)
  imports: List<Action> = [
    :import_lines([
      Line { order: 0, customer: :ann, age: :week_start },
      Line { order: 1, customer: :bo, age: :today, returned: :today },
      Line { order: 4, customer: :ann, age: :week_end, returned: :today },
    ]),
    :import_lines([
      Line { order: 0, customer: :bo, age: :before_week },
      Line { order: 1, customer: :ann, age: :month_start },
      Line { order: 3, customer: :ann, age: :week_start, returned: :today },
    ]),
  ]

  undos: List<Action> = [:undo_import(first), :undo_import(0), :undo_import(1)]
  compare(imports + meanwhile + undos)
}
