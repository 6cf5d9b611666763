import test_tabs { BrowserTab, css }
import server/scenarios { wait }
import ../share/counting { Category }
import ./deliveries { Delivery }
import ./main { play }
import ./helpers/accounts { joined }
import ./helpers/files { many_rows }
import ./helpers/importing { import_text }
import ./helpers/stories { run_trials }
import ./helpers/trials { deliver, delivery_to, open_shop, open_with_sam, rate }

fn counts_in(tab: BrowserTab, section: Str) -> Text { tab.texts(css("{section} b")).join(" ") }

test "a model's screen shows each stage's people, answers and comments" with scenarios, test_tabs {
  play(() => {
    tab = run_trials().0.open_tab("/results")
    tab.click("Cloud")
    expect tab.texts(css(".counts .marked")) == ["3 happy", "2 silent", "2 unhappy", "0 returned"]
    expect counts_in(tab, ".questions") == "1 2 1 1 0 4 1 4 1 0"
    expect tab.texts(css(".quotes p")) == ["Like a plank."]
    expect tab.texts(css(".quotes small")) == ["cy · Very unhappy · Mar 1, 2027 · Returned"]

    // Di's happy answer is listed, though she counts as returned.
    tab.click("One month")
    expect Category.all.map(category => tab.count(css(".dots .is-{category.name}"))) == [2, 1, 1, 2]
    expect counts_in(tab, ".questions") == "1 2 0 1 0 4 0 4 0 0"
    expect tab.is_visible("What they said: 4 of the 6 answered")
    expect tab.texts(css(".quotes p")) == ["It sags."]

    expect tab.is_visible("4 returns so far") and counts_in(tab, ".returns") == "2 0 1 0 1 0"
    expect tab.attribute(css(".returns li:first-child i"), "style")?.contains("width: 50%") == true
    expect tab.is_visible(
      "1 return was asked for after night 100, too late for any stage to count."
    )
  })
}

test "the slider runs from the lowest satisfaction to the highest" with scenarios, test_tabs {
  play(() => {
    (admin, cloud) = run_trials()
    tab = admin.open_tab("/results/{cloud}?stage=three_months")
    expect tab.is_visible("16.7% satisfied, or 1 of 6")
    tab.type("Silent customers who are happy", "2")
    expect tab.is_visible("50% satisfied, or 3 of 6") and tab.count(css(".supposed")) == 2
    tab.type("Silent customers who are happy", "3")
    expect tab.is_visible("66.7% satisfied, or 4 of 6")
    tab.click("One week")
    expect tab.is_visible("42.9% satisfied, or 3 of 7")
    tab.click("Only finished trials")
    expect tab.is_visible("50% satisfied, or 3 of 6") and tab.is_visible("3 returns so far")
  })
}

test "with nobody silent, the range that's shown still holds the exact figure"
    with scenarios, test_tabs {
  play(() => {
    (admin, cloud) = open_shop()
    for name in ["ann", "bo", "cy"] {
      id = deliver(admin, name, cloud, "2027-02-16")
      joined(name).send(rate(id, :week, if name == "cy" { :very_unhappy } else { :very_happy }))
    }

    wait(24h)
    tab = admin.open_tab("/results/{cloud}")
    expect tab.texts(css(".bounds")) == ["66% to 67%"]
    expect tab.is_visible("66.7% satisfied, or 2 of 3")
  })
}

test "comments show at once, newest first, and the answers wait for the window's end"
    with scenarios, test_tabs {
  play(() => {
    (admin, cloud) = open_shop()
    for name in ["ann", "bo"] {
      id = deliver(admin, name, cloud, "2027-02-22")
      joined(name).send(rate(id, :week, :very_unhappy, comment: "Help {name}"))
    }

    tab = admin.open_tab("/results/{cloud}")
    expect tab.texts(css(".quotes p")) == ["Help bo", "Help ann"]
    expect tab.is_visible("Each customer is counted here after night 13.")
    expect tab.is_visible("None has been returned.")
    report = Server.model_report.one(cloud, :week, false)
    expect admin.send(report).answers.ratings.all(choice => choice.count == 0)
    expect joined("cy").send(report) fails e and e.kind is :forbidden
  })
}

test "a stage shows its latest 30 comments" with scenarios, test_tabs {
  play(() => {
    ((sam, _, cloud), ann) = (open_with_sam(), joined("ann"))
    for number in 1..=31 {
      delivery = Delivery { ..delivery_to("ann", cloud, "2027-02-22"), order: "{number}" }
      id = sam.send(Server.deliveries.record(delivery))
      ann.send(rate(id, :week, :very_happy, comment: "No. {number}"))
      wait(1m)
    }

    expect sam.open_tab("/results/{cloud}").texts(css(".quotes p"))
      == List.filled_by(30, i => "No. {31 - i}")
  })
}

test "a stage has a dot for each of 400 customers, and none for more" with scenarios, test_tabs {
  set_time_limit(2m)
  play(() => {
    (sam, _, cloud) = open_with_sam()
    import_text(sam, many_rows(400).replace("2027-02-28", "2027-02-10"))
    tab = sam.open_tab("/results/{cloud}")
    expect tab.count(css(".dots i")) == 400

    _ = deliver(sam, "ann", cloud, "2027-02-10")
    tab.reload()
    expect tab.count(css(".dots i")) == 0 and tab.is_visible("401 silent")
    expect tab.texts(css(".bounds")) == ["0% to 100%"]
  })
}
