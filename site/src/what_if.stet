// Lets staff try out what the silent customers might think, and see what satisfaction would be.
import ../../share/counting { Category, Tally }
import ../../share/figures

// Any more wouldn't fit on a phone, and the bars above show the same counts.
const max_dots = 400

pub view WhatIf(tally: Tally) {
  var guess = 0

  // The silent can become fewer while the screen is open, as when a return is recorded late.
  live supposed = min(@guess, tally.silent)
  live happy = tally.happy + @supposed

  <div class="what-if night-sky dark">
    <div class="stack">
      <p class="verdict">
        <strong>{figures.satisfaction_if(tally, @supposed)}</strong>
        " satisfied, or {@happy.with_commas()} of {tally.total().with_commas()}"
      </p>
      if tally.silent == 0 {
        <p>"Nobody is silent, so there's nothing to guess."</p>
      } else {
        <label>
          "Suppose that {@supposed.with_commas()} of the {tally.silent.with_commas()} silent are happy"
          <input
            type="range"
            aria-label="Silent customers who are happy"
            min="0"
            max={tally.silent}
            value={edit @guess}
          />
        </label>
      }
    </div>
    <div class="stack">
      if tally.total() <= max_dots { <Dots tally={tally} supposed={@supposed}/> }
      <div class="row counts">
        for category in Category.all {
          <span class="marked">
            <i class="mark is-{category.name}"></i>
            "{tally.count(category).with_commas()} {category.name}"
          </span>
        }
      </div>
    </div>
  </div>
}

// One dot for each customer.
view Dots(tally: Tally, supposed: Int) {
  <div class="dots" aria-hidden="true">
    for category in Category.all {
      for i in 0..tally.count(category) {
        <i class="is-{category.name}" class.supposed={category is :silent and i < supposed}></i>
      }
    }
  </div>
}
