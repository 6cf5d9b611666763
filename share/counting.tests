test "nobody is counted until their window has ended, even if they've answered or returned" {
  sleeper = each(Sleeper { night: 13, week: :happy }, Sleeper { night: 13, return_night: 2 })
  expect sleeper.category(:week) is none
  expect Sleeper { ..sleeper, night: 14 }.category(:week) is not none
}

test "a return within a window outranks the answer, and a later one leaves it" {
  sleeper = Sleeper { night: 101, week: :happy, month: :happy, return_night: 43 }
  expect Stage.all.map(stage => sleeper.category(stage))
    == [some(Category.happy), some(Category.returned), some(Category.returned)]
  expect Sleeper { ..sleeper, return_night: 44 }.category(:month) == :happy
  expect Sleeper { ..sleeper, return_night: 101 }.category(:three_months) == :silent
}

test "when the unhappy leave, an ordinary survey's score rises and the bounds don't" {
  content = Sleeper { night: 50, week: :happy, month: :happy }
  leaver = Sleeper { night: 50, week: :unhappy, return_night: 20 }
  sleepers = [content, content, content, leaver, leaver, Sleeper { night: 50 }]
  (week, month) = (tally(sleepers, :week), tally(sleepers, :month))
  expect week == Tally { happy: 3, silent: 1, unhappy: 2 }
  expect month == Tally { happy: 3, silent: 1, returned: 2 }
  expect week.usual_score() == 60 and month.usual_score() == 100
  expect week.bounds() == Bounds { lowest: 50, highest: 67 } and month.bounds() == week.bounds()
}

expect Tally {}.bounds() is none
expect Tally { silent: 4 }.bounds() == Bounds { lowest: 0, highest: 100 }
expect Tally { returned: 4 }.bounds() == Bounds { lowest: 0, highest: 0 }
expect Tally { silent: 1, returned: 1 }.usual_score() is none
