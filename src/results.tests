import test_tabs { css }
import server/scenarios { kill, start, wait }
import ./main { play }
import ./people
import ./helpers/accounts { invited, joined, signed_in }
import ./helpers/stories { run_trials }
import ./helpers/trials { deliver, open_shop, rate, send_back, tallies }

test "each stage counts the returned and the silent with those who answered" with scenarios {
  play(() => {
    (admin, _) = run_trials()
    kill()
    start([])
    month = Tally { happy: 2, silent: 1, unhappy: 1, returned: 2 }
    three_months = Tally { happy: 1, silent: 3, returned: 2 }
    expect tallies(admin) == [Tally { happy: 3, silent: 2, unhappy: 2 }, month, three_months]
    expect tallies(admin, finished_only: true)
      == [Tally { happy: 3, silent: 1, unhappy: 2 }, month, three_months]
  })
}

test "a customer is counted from midnight after their window, even with a disabled account"
    with scenarios {
  play(() => {
    ((admin, cloud), (ann, ann_id)) = (open_shop(), invited("ann"))
    ann.send(rate(deliver(admin, "ann", cloud, "2027-02-16"), :week, :very_unhappy))
    _ = admin.send(Server.people.set_disabled(ann_id, true))
    wait(14h + 55m)
    expect tallies(admin)[0] == Tally {}
    wait(5m)
    expect tallies(admin)[0] == Tally { unhappy: 1 }
  })
}

test "customers can't see the results" with scenarios, test_tabs {
  play(() => {
    ann = joined("ann")
    expect ann.send(Server.results.overview(false)) fails e and e.kind is :forbidden
    expect ann.open_tab("/").count(css("nav")) == 0
    expect ann.open_tab("/results").count(css(".bar")) == 0
  })
}

test "the results draw each model's categories and bounds" with scenarios, test_tabs {
  play(() => {
    tab = run_trials().0.open_tab("/")
    expect tab.address() == "/results"
    expect tab.texts(css(".model-result h2")) == ["Cloud", "Dune"]
    expect tab.texts(css(".bounds"))
      == ["42% to 72%", "33% to 50%", "16% to 67%", "0% to 100%", "0% to 100%", "0% to 100%"]
    expect tab.texts(css(".usual-score"))
      == ["Answers alone say 60%", "Answers alone say 66%", "Answers alone say 100%"]
    expect tab.texts(css(".counted"))[..3]
      == ["7 counted", "6 counted, 1 to come", "6 counted, 1 to come"]

    month: Text = "[aria-label=Cloud] .stage-row:nth-of-type(2)"
    for (category, count) in [("happy", 2), ("silent", 1), ("unhappy", 1), ("returned", 2)] {
      part = css("{month} .bar .is-{category}")
      expect tab.texts(part) == ["{count}"]
      expect tab.attribute(part, "style")?.contains("flex-grow: {count}") == true
    }

    bracket = tab.attribute(css("{month} .bracket"), "style") else ""
    expect bracket.contains("left: 33.33%") and bracket.contains("width: 16.67%")
    week_bracket = css("[aria-label=Cloud] .stage-row:nth-of-type(1) .bracket")
    expect tab.attribute(week_bracket, "style")?.contains("left: 42.86%") == true
    expect tab.attribute(css("{month} .usual-mark"), "style")?.contains("left: 66%") == true

    tab.click("Only finished trials")
    expect tab.texts(css(".bounds"))[0] == "50% to 67%"
  })
}

test "the results explain themselves before there's anything to count" with scenarios, test_tabs {
  play(() => {
    tab = signed_in("admin").open_tab("/results")
    expect tab.has_text(css(".empty"), "Add a model") and tab.is_visible("A made-up example")
    expect tab.texts(css(".bounds")) == ["60% to 80%", "55% to 78%", "50% to 76%"]

    (admin, cloud) = open_shop()
    send_back(admin, deliver(admin, "ann", cloud, "2027-02-01"), "2027-02-03")
    tab.reload()
    expect tab.texts(css(".model-result .bounds")) == ["0%"]
    expect tab.count(css(".model-result .nobody-yet")) == 2
  })
}

test "a stage says that its early return is among those to come, and what its range is of"
    with scenarios, test_tabs {
  play(() => {
    tab = run_trials().0.open_tab("/results")
    month: Text = "[aria-label=Cloud] .stage-row:nth-of-type(2)"
    expect tab.texts(css("{month} .bar .is-returned")) == ["2"]
    expect tab.texts(css("{month} .stage-name small"))
      == ["6 counted, 1 to come", "1 of those to come is already returned"]
    expect tab.texts(css("{month} .figures > *"))
      == ["Satisfaction", "33% to 50%", "Answers alone say 66%"]
  })
}

test "on both screens, each stage's words keep the counted apart from those to come"
    with scenarios, test_tabs {
  set_time_limit(2m)
  play(() => {
    ((admin, cloud), counted) = (open_shop(), each(0, 3))
    (early, note) = each(
      (0, none),
      (1, some("1 of those to come is already returned")),
      (2, some("2 of those to come are already returned")),
    )

    for i in 0..counted {
      send_back(admin, deliver(admin, "old{i}", cloud, "2026-10-01"), "2026-10-02")
    }

    for i in 0..4 {
      id = deliver(admin, "new{i}", cloud, "2027-02-27")
      if i < early { send_back(admin, id, "2027-03-01") }
    }

    tab = admin.open_tab(each("/results", "/results/{cloud}"))
    for row in 1..=3 {
      stage: Text = ".card:not(.example) .stage-row:nth-of-type({row})"
      words = tab.texts(css("{stage} .stage-name small"))
      expect words[0] == "{counted} counted, 4 to come" and words.get(1) == note
      expect tab.texts(css("{stage} .figures > *")).join(" ")
        == if counted > 0 { "Satisfaction 0%" } else { "" }
    }
  })
}
