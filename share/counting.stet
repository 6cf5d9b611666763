// Puts each customer in one category at each stage, and works out what satisfaction could be.
import ./stages { Stage }

pub type Mood = happy | unhappy

// These are in the order that they're drawn. With the silent next to the happy, the two ends of the
// silent part of a bar are the lowest and the highest satisfaction.
pub table Category | label: Str {
  happy            | "Happy"
  silent           | "Silent"
  unhappy          | "Unhappy"
  returned         | "Returned"
}

// All that the counts need to know about one trial. `night` is the one that it has reached.
pub data Sleeper {
  night: Int,
  return_night: Int? = none,
  week: Mood? = none,
  month: Mood? = none,
  three_months: Mood? = none,
}

pub fn Sleeper.mood(self, stage: Stage) -> Mood? {
  match stage {
    :week => @week
    :month => @month
    :three_months => @three_months
  }
}

pub fn Sleeper.is_returned_by(self, stage: Stage) -> Bool {
  @return_night is some(night) and night <= stage.last_night
}

// This is none until the window has ended. Counting the quick answers and the early returns before
// then would leave out the people who were delivered to on the same day and haven't spoken yet.
pub fn Sleeper.category(self, stage: Stage) -> Category? {
  spec is_counted = @night > stage.last_night
  spec is_returned = @return_night is some(night) and night <= stage.last_night
  spec said = if stage == :week { @week } else if stage == :month { @month } else { @three_months }
  claim (result is none) == not is_counted
  claim (result == :returned) == (is_counted and is_returned)
  claim (result == :happy) == (is_counted and not is_returned and said == :happy)
  claim (result == :unhappy) == (is_counted and not is_returned and said == :unhappy)
  claim (result == :silent) == (is_counted and not is_returned and said is none)

  if not stage.has_ended(@night) { return none }
  if @is_returned_by(stage) { return :returned }
  match @mood(stage) {
    some(:happy) => :happy
    some(:unhappy) => :unhappy
    none => :silent
  }
}

pub data Tally { happy: Size = 0, silent: Size = 0, unhappy: Size = 0, returned: Size = 0 }

pub fn Tally.total(self) -> Int { @happy + @silent + @unhappy + @returned }

pub fn Tally.count(self, category: Category) -> Size {
  match category {
    :happy => @happy
    :silent => @silent
    :unhappy => @unhappy
    :returned => @returned
  }
}

pub fn tally(sleepers: [Sleeper], stage: Stage) -> Tally {
  claim every category: Category {
    result.count(category) == sleepers.count(it => it.category(stage) == category)
  }

  // Nobody whose window has ended is left out or counted twice.
  claim result.total() == sleepers.count(it => it.night > stage.last_night)

  var counts = Tally {}
  for sleeper in sleepers {
    match sleeper.category(stage) {
      some(:happy) => counts.happy += 1
      some(:silent) => counts.silent += 1
      some(:unhappy) => counts.unhappy += 1
      some(:returned) => counts.returned += 1
      none => {}
    }
  }

  counts
}

// Whole percentages of everyone who is counted.
pub data Bounds { lowest: Int, highest: Int }

// At the lowest none of the silent customers is happy, and at the highest they all are.
pub fn Tally.bounds(self) -> Bounds? {
  spec total = @happy + @silent + @unhappy + @returned
  claim (result is none) == (total == 0)

  // Each is rounded outward, and by less than one point.
  claim if result is some(bounds) {
    bounds.lowest * total <= 100 * @happy < (bounds.lowest + 1) * total
      and (bounds.highest - 1) * total < 100 * (@happy + @silent) <= bounds.highest * total
  }

  if @total() == 0 { return none }
  Bounds { lowest: 100 * @happy / @total(), highest: (100 * (@happy + @silent)).ceil_div(@total()) }
}

// The percentage that an ordinary survey would report, which only counts the people who kept their
// mattress and answered.
pub fn Tally.usual_score(self) -> Int? {
  answered = @happy + @unhappy
  if answered == 0 { none } else { 100 * @happy / answered }
}

// ## What must never happen

pub proof fn a_return_stays_counted(sleeper: Sleeper, earlier: Stage, later: Stage) {
  require Int(earlier) < Int(later) and sleeper.category(earlier) == :returned
  claim if later.has_ended(sleeper.night) { sleeper.category(later) == :returned }
}

pub proof fn the_truth_is_within_the_bounds(counts: Tally, secretly_happy: Size) {
  require secretly_happy <= counts.silent
  claim if counts.bounds() is some(bounds) {
    bounds.lowest * counts.total()
      <= 100 * (counts.happy + secretly_happy)
      <= bounds.highest * counts.total()
  }
}

// Whether `after` is `before`, except that any number of the customers have now made a return.
spec fn differ_by_returns(before: [Sleeper], after: [Sleeper]) -> Bool {
  before.size == after.size and every i in 0..before.size {
    after[i] == before[i] or Sleeper { ..after[i], return_night: none } == before[i]
  }
}

// Someone who wasn't yet counted still isn't.
pub spec fn is_same_or_returned(was: Category?, now: Category?) -> Bool {
  now == was or (was is not none and now == :returned)
}

// Whether the only change to this stage is that some of those who are counted have become returned,
// as when a return is moved to an earlier date.
spec fn only_gains_returns(before: [Sleeper], after: [Sleeper], stage: Stage) -> Bool {
  before.size == after.size and every i in 0..before.size {
    is_same_or_returned(before[i].category(stage), after[i].category(stage))
  }
}

pub proof fn returns_never_raise_satisfaction(before: [Sleeper], after: [Sleeper], stage: Stage) {
  require differ_by_returns(before, after) or only_gains_returns(before, after, stage)
  claim tally(after, stage).total() == tally(before, stage).total()
  claim if tally(before, stage).bounds() is some(was) {
    tally(after, stage).bounds() is some(now)
      and now.lowest <= was.lowest
      and now.highest <= was.highest
  }

  // A return only moves someone into the returned, so neither the happy nor the silent can grow.
  bounds_follow_the_counts(tally(before, stage), tally(after, stage))
}

proof fn bounds_follow_the_counts(before: Tally, after: Tally) {
  require after.total() == before.total()
  require after.happy <= before.happy and after.silent <= before.silent
  claim if before.bounds() is some(was) {
    after.bounds() is some(now) and now.lowest <= was.lowest and now.highest <= was.highest
  }
}
