// The three questionnaires, and the window in which each can be answered. Time is counted in nights
// since delivery, so the day of the delivery is night 0, and the next day is night 1.
import time { Date }

pub table Stage | first_night: Int | last_night: Int | label: Str {
  week          | 7                | 13              | "One week"
  month         | 30               | 43              | "One month"
  three_months  | 90               | 100             | "Three months"
}

pub fn nights_between(delivered_on: Date, day: Date) -> Int {
  day.day_number() - delivered_on.day_number()
}

pub fn Stage.has_ended(self, night: Int) -> Bool { night > @last_night }

// The stage whose window this night is in, if there is one.
pub fn open_stage(night: Int) -> Stage? {
  claim (result == :week) == (7 <= night <= 13)
  claim (result == :month) == (30 <= night <= 43)
  claim (result == :three_months) == (90 <= night <= 100)

  // So a late answer can't change a count that staff have already seen.
  claim if result is some(stage) { not stage.has_ended(night) }

  Stage.all.first_where(stage => stage.first_night <= night <= stage.last_night)
}

pub data Window { first_day: Date, last_day: Date }

pub fn Stage.window(self, delivered_on: Date) -> Window {
  Window {
    first_day: delivered_on.plus_days(@first_night) else panic("deliveries aren't in the future"),
    last_day: delivered_on.plus_days(@last_night) else panic("deliveries aren't in the future"),
  }
}
