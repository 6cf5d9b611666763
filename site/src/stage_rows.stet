// The main drawing, which is a bar for each stage with all four categories in it.
import ../../share/counting { Category, Tally }
import ../../share/figures
import ../../src/results { StageResult }

pub view StageRows(by_stage: List<StageResult>) {
  <div class="stage-rows">
    for counts in by_stage { <StageRow counts={counts}/> }
  </div>
}

view StageRow(counts: StageResult) {
  <div class="stage-row">
    <div class="stage-name">
      <h3>{counts.stage.label}</h3>
      <small class="muted counted">{counted_text(counts)}</small>
      if counts.returned_early > 0 {
        <small class="muted">
          "{counts.returned_early.with_noun("of those to come is", "of those to come are")} already returned"
        </small>
      }
    </div>
    if counts.tally.total() == 0 {
      <p class="muted nobody-yet">"Nobody's window has ended yet."</p>
    } else {
      <Bar tally={counts.tally}/>
      <div class="figures">
        <small>"Satisfaction"</small>
        <strong class="bounds">{figures.satisfaction(counts.tally)}</strong>
        if counts.tally.usual_score() is some(score) {
          <small class="muted usual-score">"Answers alone say {score}%"</small>
        }
      </div>
    }
  </div>
}

view Bar(tally: Tally) {
  <div class="drawing" role="img" aria-label={spoken(tally)}>
    <i
      class="bracket"
      style.left="{share(tally, :happy)}%"
      style.width="{share(tally, :silent)}%"
    ></i>
    <div class="bar">
      for category in Category.all if tally.count(category) > 0 {
        count = tally.count(category)
        <span
          class="is-{category.name}"
          style.flex-grow={count}
          data-tip="{category.label}: {count.with_commas()} of {tally.total().with_commas()}"
        >
          if has_room_for_count(tally, category) { <b>{count.with_commas()}</b> }
        </span>
      }
    </div>
    if tally.usual_score() is some(score) { <i class="usual-mark" style.left="{score}%"></i> }
  </div>
}

pub view Legend() {
  <div class="legend">
    for category in Category.all {
      <span class="marked"><i class="mark is-{category.name}"></i>{category.label}</span>
    }
    <span class="marked"><i class="bracket sample"></i>"Where satisfaction could be"</span>
    <span class="marked"><i class="usual-mark sample"></i>"What the answers alone say"</span>
  </div>
}

// A category's width, as a percentage of the bar.
fn share(tally: Tally, category: Category) -> F64 {
  (100.0 * F64(tally.count(category)) / F64(tally.total())).round_to(2)
}

// A digit takes about a fortieth of the bar on a phone. A narrower part still has its tooltip.
fn has_room_for_count(tally: Tally, category: Category) -> Bool {
  count = tally.count(category)
  40 * count >= count.with_commas().size * tally.total()
}

fn spoken(tally: Tally) -> Text {
  Category.all.map(category => "{tally.count(category)} {category.name}").join(", ")
}

fn counted_text(counts: StageResult) -> Text {
  var text = "{counts.tally.total().with_commas()} counted"
  if counts.to_come > 0 { text.add(", {counts.to_come.with_commas()} to come") }
  text
}
