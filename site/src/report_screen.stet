// One model's results in detail, for staff.
import locale
import widgets/tabs
import ../../share/questions
import ../../share/stages { Stage }
import ../../src/model_report { Choice, Quote, Report }
import ./layout { Shell }
import ./results_screen { FinishedSwitch }
import ./stage_rows { Legend, StageRows }
import ./what_if { WhatIf }

view ReportScreen(
  id: Text,
  edit stage: Stage = :week,
  edit finished_only: Bool = false,
) at "/results/{id}" in Shell {
  live report = await Server.model_report.one(id, @stage, @finished_only)
  live summary = @report.summary

  <title>{@summary.name}</title>
  <header>
    <hgroup>
      <h1>{@summary.name}</h1>
      <p>{@summary.customers.with_noun("mattress", "mattresses")}</p>
    </hgroup>
    <FinishedSwitch is_on={edit @finished_only}/>
  </header>
  <div class="card stack">
    <Legend/>
    <StageRows by_stage={@summary.by_stage}/>
    if @report.removed > 0 {
      <p class="muted removed">
        "{@report.removed.with_noun("delivery was removed, and is", "deliveries were removed, and are")} in no count. "
        <a href="/deliveries/removed">"Removed deliveries"</a>
      </p>
    }
  </div>
  <div class="stack roomy">
    <tabs.Tabs
      id="stages"
      aria-label="Stage"
      items={Stage.all}
      selected={@stage}
      on.select={@stage = value}
    >
      view label(tab) { "{tab.label}" }
    </tabs.Tabs>
    <tabs.Panel id="stages" class="stack roomy"><StageDetail report={@report}/></tabs.Panel>
  </div>
  <Returns reasons={@report.reasons} late={@report.late_returns}/>
}

view StageDetail(report: Report) {
  live tally = report.summary.by_stage[Int(report.stage)].tally

  if @tally.total() == 0 {
    <p class="empty">"Each customer is counted here after night {report.stage.last_night}."</p>
  } else {
    <WhatIf key={report.stage} tally={@tally}/>
    answered = report.answers.ratings.sum(choice => choice.count)
    <h2>
      "What they said: {answered.with_commas()} of the {@tally.total().with_commas()} answered"
    </h2>
    <div class="columns questions">
      <Breakdown title={questions.rating_question} choices={report.answers.ratings}/>
      <Breakdown title={questions.firmness_question} choices={report.answers.firmness}/>
      <Breakdown title={questions.own_question(report.stage)} choices={report.answers.agreement}/>
    </div>
  }
  if not report.quotes.is_empty() {
    <h2>"The latest comments"</h2>
    <ul class="quotes">
      for quote in report.quotes { <QuoteCard quote={quote}/> }
    </ul>
  }
}

view Breakdown(title: Str, choices: List<Choice>) {
  total = choices.sum(choice => choice.count)

  <div class="breakdown">
    <h3>{title}</h3>
    <ul>
      for choice in choices {
        <li>
          <span>{choice.label}</span>
          <span class="track"><i style.width="{100 * choice.count / max(total, 1)}%"></i></span>
          <b>{choice.count.with_commas()}</b>
        </li>
      }
    </ul>
  </div>
}

view QuoteCard(quote: Quote) {
  <li>
    <p>{quote.text}</p>
    <small class="marked muted">
      <i class="mark is-{quote.rating.mood.name}"></i>
      <span>
        <a href="/deliveries/{quote.trial_id}">{quote.name}</a>
        " · {quote.rating.label} · {locale.moment_date(quote.at)}"
        if quote.is_returned { " · Returned" }
      </span>
    </small>
  </li>
}

view Returns(reasons: List<Choice>, late: Int) {
  total = reasons.sum(reason => reason.count)

  <div class="card stack returns">
    <h2>"Why they came back"</h2>
    if total == 0 {
      <p class="muted">"None has been returned."</p>
    } else {
      <Breakdown title="{total.with_noun("return", "returns")} so far" choices={reasons}/>
    }
    if late > 0 {
      <p class="muted">
        "{late.with_noun("return was", "returns were")} asked for after night 100, too late for any stage to count."
      </p>
    }
  </div>
}
