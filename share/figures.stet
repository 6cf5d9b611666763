// Satisfaction as the page prints it. The claims are about the text itself, so that they cover how
// it's rounded and what it leaves out.
import ./counting { Tally }

// A range such as "42% to 72%". It's one figure only if that's exact, so even with nobody silent,
// 2 of 3 is "66% to 67%".
pub fn satisfaction(tally: Tally) -> Text {
  claim if tally.bounds() is some(bounds) { as_read(result) == (bounds.lowest, bounds.highest) }

  bounds = tally.bounds() else return ""
  if bounds.lowest == bounds.highest { return "{bounds.lowest}%" }
  "{bounds.lowest}% to {bounds.highest}%"
}

// Satisfaction to one decimal place, such as "66.7%", if `supposed` of the silent are happy.
pub fn satisfaction_if(tally: Tally, supposed: Int) -> Text {
  require tally.total() > 0 and 0 <= supposed <= tally.silent
  claim tenths_as_read(result) == tenths_if(tally, supposed)

  tenths = tenths_if(tally, supposed)
  if tenths % 10 == 0 { "{tenths / 10}%" } else { "{tenths / 10}.{tenths % 10}%" }
}

fn tenths_if(tally: Tally, supposed: Int) -> Int {
  require tally.total() > 0 and 0 <= supposed <= tally.silent
  spec total = tally.happy + tally.silent + tally.unhappy + tally.returned

  // It's the nearest tenth of a point.
  claim -total < 2 * (result * total - 1000 * (tally.happy + supposed)) <= total

  (2000 * (tally.happy + supposed) + tally.total()) / (2 * tally.total())
}

// ## What a reader takes from the text

// The lowest and the highest percentage. One figure stands for both.
spec fn as_read(text: Str) -> (Int, Int)? {
  (first, some(rest)) = text.cut('%') else return none
  lowest = try first.to_int()
  if rest == "" { return (lowest, lowest) }
  last = try (try rest.strip_prefix(" to ")).strip_suffix("%")
  (lowest, try last.to_int())
}

spec fn tenths_as_read(text: Str) -> Int? {
  (whole, decimal) = (try text.strip_suffix("%")).cut('.')
  10 * (try whole.to_int()) + if decimal is some(digit) { try digit.to_int() } else { 0 }
}

// ## What must never happen

pub proof fn the_truth_is_within_what_is_shown(tally: Tally, secretly_happy: Size) {
  require tally.total() > 0 and secretly_happy <= tally.silent
  claim as_read(satisfaction(tally)) is some((lowest, highest))
    and lowest * tally.total() <= 100 * (tally.happy + secretly_happy) <= highest * tally.total()
}

pub proof fn the_slider_stays_within_what_is_shown(tally: Tally, supposed: Size) {
  require tally.total() > 0 and supposed <= tally.silent
  claim as_read(satisfaction(tally)) is some((lowest, highest))
    and tenths_as_read(satisfaction_if(tally, supposed)) is some(tenths)
    and 10 * lowest <= tenths <= 10 * highest
}

test satisfaction {
  Tally { happy: 2, unhappy: 1 }              => "66% to 67%"
  Tally { happy: 3, returned: 1 }             => "75%"
  Tally { happy: 1, silent: 1, unhappy: 998 } => "0% to 1%"
  Tally { happy: 999, returned: 1 }           => "99% to 100%"
  Tally { silent: 1 }                         => "0% to 100%"
  Tally {}                                    => ""
}

test satisfaction_if {
  Tally { happy: 2, unhappy: 1 }, 0             => "66.7%"
  Tally { happy: 1, silent: 3, returned: 2 }, 2 => "50%"
  Tally { happy: 1, silent: 15 }, 0             => "6.3%"
}
