// Every model's results, for staff.
import ../../share/counting { Tally }
import ../../share/stages { Stage }
import ../../src/results { ModelResult, StageResult }
import ./layout { Shell }
import ./stage_rows { Legend, StageRows }

view ResultsScreen(edit finished_only: Bool = false) at "/results" in Shell {
  live by_model = await Server.results.overview(@finished_only)
  live is_unused =
    not @finished_only and @by_model.all(model => model.by_stage[0].tally.total() == 0)

  <title>"Results"</title>
  <header>
    <hgroup>
      <h1>"How many are really happy?"</h1>
      <p>"Everyone whose window has ended is here, including those who left or said nothing."</p>
    </hgroup>
    <FinishedSwitch is_on={edit @finished_only}/>
  </header>
  <Legend/>
  if @by_model.is_empty() {
    <p class="empty">
      <span>
        <a href="/models">"Add a model"</a>
        " and record its deliveries. Each is first counted two weeks later."
      </span>
    </p>
  }
  <div class="stack roomy">
    for model in @by_model {
      <ModelCard model={model} finished_only={@finished_only}/>
    }
    if @is_unused { <Example/> }
  </div>
  <p class="muted footnote">
    "The lowest figure is true if none of the silent customers is happy, and the highest if they all are. Both are shares of everyone who is counted. “Answers alone” leaves out the returned and the silent, as an ordinary survey would."
  </p>
}

pub view FinishedSwitch(edit is_on: Bool) {
  <label data-tip="Leaves out anyone who hasn't passed night 100, so that each stage has the same people">
    <input type="checkbox" role="switch" checked={edit @is_on}/>
    "Only finished trials"
  </label>
}

view ModelCard(model: ModelResult, finished_only: Bool) {
  details: Href = "/results/{model.id}?finished_only={finished_only}"

  <div class="card stack model-result" role="group" aria-label={model.name}>
    <div class="row">
      <h2><a href={details}>{model.name}</a></h2>
      <span class="muted">{model.customers.with_noun("mattress", "mattresses")}</span>
      <a class="end" href={details} aria-label="Answers and returns for {model.name}">
        "Answers and returns"
      </a>
    </div>
    <StageRows by_stage={model.by_stage}/>
  </div>
}

const example: List<StageResult> = [
  example_row(:week, Tally { happy: 60, silent: 20, unhappy: 18, returned: 2 }),
  example_row(:month, Tally { happy: 55, silent: 23, unhappy: 10, returned: 12 }),
  example_row(:three_months, Tally { happy: 50, silent: 26, unhappy: 3, returned: 21 }),
]

fn example_row(stage: Stage, tally: Tally) -> StageResult {
  StageResult { stage, tally, to_come: 0, returned_early: 0 }
}

// A new company has two weeks to wait for its first result, so this shows how to read one.
view Example() {
  <div class="card stack example">
    <hgroup>
      <h2>"A made-up example"</h2>
      <p>
        "The answers get better at each stage, but only because the unhappy customers are leaving."
      </p>
    </hgroup>
    <StageRows by_stage={example}/>
  </div>
}
