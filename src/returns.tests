import tasks
import test_tabs { BrowserTab, css }
import server/scenarios { wait }
import ../share/counting { Tally }
import ./main { play }
import ./survey
import ./helpers/accounts { invited, joined, signed_in }
import ./helpers/trials {
  day, deliver, open_shop, rate, seen_now, send_back, take_back_return, tallies,
}

test "staff record a return, see it at each later stage, and take it back"
    with scenarios, test_tabs {
  play(() => {
    (admin, cloud) = open_shop()
    _ = deliver(admin, "ann", cloud, "2027-01-10")
    tab = admin.open_tab("/deliveries")
    tab.click("ann")
    expect tab.is_visible("Night 50 of 100") and tab.count(css(".ticks .slept")) == 50
    expect tab.texts(css(".dates"))
      == ["Jan 17 to Jan 23, 2027", "Feb 9 to Feb 22, 2027", "Apr 10 to Apr 20, 2027"]

    tab.type("Return asked for on", "2027-01-24")
    tab.type("Reason", "Too hot")
    tab.click("Record the return")
    expect tab.is_visible("Return asked for on Jan 24, 2027. Too hot.")
    expect tab.is_visible("Return asked for on Jan 24, 2027, after 14 nights")
    expect tab.count(css(".ticks .slept")) == 14
    expect tab.texts(css(".steps .marked")) == ["Silent", "Returned", "Returned"]

    tab.click("Take back this return")
    tab.click("Take it back")
    expect tab.texts(css(".steps .marked")) == ["Silent", "Silent", "Not yet"]
  })
}

test "a return is dated from the delivery to today, and only staff record one" with scenarios {
  play(() => {
    (admin, cloud) = open_shop()
    id = deliver(admin, "ann", cloud, "2027-02-20")
    expect send_back(admin, id, "2027-02-19") fails e and e.message.contains("before the mattress")
    expect send_back(admin, id, "2027-03-02") fails e and e.message.contains("been asked for")
    recording = Server.returns.record(seen_now(admin, id), day("2027-03-01"), :other)
    expect joined("ann").send(recording) fails e and e.kind is :forbidden
    send_back(admin, id, each("2027-02-20", "2027-03-01"))
    expect admin.send(recording) fails e and e.message == "That return is already recorded."
  })
}

test "a return can't be taken back after 24 hours" with scenarios {
  play(() => {
    (admin, cloud) = open_shop()
    id = deliver(admin, "ann", cloud, "2027-02-20")
    send_back(admin, id, "2027-03-01")
    wait(23h)
    expect admin.send(Server.deliveries.one(id)).may_take_back_return
    wait(1h)
    expect not admin.send(Server.deliveries.one(id)).may_take_back_return
    expect take_back_return(admin, id) fails e and e.message.contains("stays in the count")
  })
}

test "an old screen can't take back a return that has been recorded again" with scenarios {
  play(() => {
    (admin, cloud) = open_shop()
    id = deliver(admin, "ann", cloud, "2027-02-20")
    send_back(admin, id, "2027-03-01")
    taking_back = Server.returns.take_back(seen_now(admin, id))
    admin.send(taking_back)
    send_back(admin, id, "2027-02-27")
    expect admin.send(taking_back) fails e and e.code == "changed_elsewhere"
  })
}

test "of two people who record a return at once, just one succeeds" with scenarios {
  play(() => {
    simulate(only: [], () => {
      (admin, cloud) = open_shop()
      seen = seen_now(admin, deliver(admin, "ann", cloud, "2027-02-20"))
      days = [day("2027-02-25"), day("2027-02-26")]
      replies =
        tasks.map_index(2, i => admin.post_call(Server.returns.record(seen, days[i], :pain)))
      expect replies.count(reply => reply.status() == 200) == 1
      winner = replies.find_where(reply => reply.status() == 200) else never
      expect seen_now(admin, seen.value.id).value.returned?.day == days[winner]
    })
  })
}

test "a happy answer that comes with its return counts as returned, whichever is first"
    with scenarios {
  play(() => {
    ((admin, cloud), ann) = (open_shop(), joined("ann"))
    id = deliver(admin, "ann", cloud, "2027-02-16")
    answering = rate(id, :week, :very_happy)
    returning = Server.returns.record(seen_now(admin, id), day("2027-03-01"), :pain)
    replies = simulate(only: [], () => {
      tasks.map_index(2, i => if i == 0 {
        ann.post_call(answering)
      } else {
        admin.post_call(returning)
      })
    })

    is_kept = ann.send(Server.survey.mine())[0].steps[0].answer is not none
    expect if is_kept { replies[0].status() == 200 } else { replies[0].contains("been returned") }
    expect replies[1].status() == 200

    wait(24h)
    expect tallies(admin)[0] == Tally { returned: 1 }
  })
}

// ## A return's date is the day on which it was asked for

// Ann is happy on March 1, which is her night 95. Returns Sam's view of her delivery on March 10,
// with the model's id.
fn collect_on_night_104() -> (BrowserTab, Text) {
  ((_, cloud), (sam, _)) = (open_shop(), invited("sam", :staff))
  id = deliver(sam, "ann", cloud, "2026-11-26")
  joined("ann").send(rate(id, :three_months, :fairly_happy))
  wait(24h * 9)
  (sam.open_tab("/deliveries/{id}"), cloud)
}

test "a return that's asked for on night 99 counts, though it's collected on night 104"
    with scenarios, test_tabs {
  play(() => {
    (tab, cloud) = collect_on_night_104()
    expect tab.value(css("[type=date]")) == ""
    expect tab.has_text(css("form"), "not the day of collection")
    tab.type("Reason", "Too hot")
    tab.click("Record the return")
    expect tab.texts(css(".steps .marked")) == ["Silent", "Silent", "Happy"]

    tab.type("Return asked for on", "2027-03-05")
    tab.click("Record the return")
    tab.visit("/results/{cloud}")
    expect tab.texts(css(".bar .is-silent")) == ["1", "1"]
    expect tab.texts(css(".bar .is-returned")) == ["1"]
    expect tab.texts(css(".bounds")) == ["0% to 100%", "0% to 100%", "0%"]
    expect signed_in("ann")
      .open_tab("/")
      .is_visible("Return asked for on Mar 5, 2027, after 99 nights")
  })
}

test "a return that's asked for on night 101 is in no stage, and the report mentions it"
    with scenarios, test_tabs {
  play(() => {
    (tab, cloud) = collect_on_night_104()
    tab.type("Return asked for on", "2027-03-07")
    tab.type("Reason", "Too hot")
    tab.click("Record the return")
    tab.visit("/results/{cloud}")
    expect tab.texts(css(".bar .is-happy")) == ["1"] and tab.texts(css(".bounds"))[2] == "100%"
    expect tab.is_visible(
      "1 return was asked for after night 100, too late for any stage to count."
    )
  })
}

// The lines of a screen that have this date, apart from the windows' own dates.
fn lines_with(tab: BrowserTab, date: Str) -> List<Text> {
  windows = tab.texts(css(".dates"))
  tab.screen()
    .lines()
    .filter(line => line.contains(date) and not windows.any(window => line.contains(window)))
    .map(line => Text(line))
}

test "a return only goes by the day that staff give, which every screen says it was asked for on"
    with scenarios, test_tabs {
  set_time_limit(2m)
  play(() => {
    ((admin, cloud), night) = (open_shop(), each(1, 13, 14, 43, 44, 100, 101))
    id = deliver(admin, "ann", cloud, "{day("2027-02-24").plus_days(-night) else never}")
    tab = admin.open_tab("/deliveries/{id}")

    // The second round follows a return that was taken back.
    for round in 0..2 {
      if round > 0 {
        tab.click("Take back this return")
        tab.click("Take it back")
      }

      tab.type("Reason", "Too hot")
      tab.click("Record the return")
      expect seen_now(admin, id).value.returned is none
      tab.type(css("[type=date]"), "2027-02-24")
      tab.click("Record the return")
    }

    expect tab.texts(css(".steps .marked")).map(mark => mark == "Returned")
      == [night <= 13, night <= 43, night <= 100]
    for (reader, places) in [(tab, 4), (joined("ann").open_tab("/"), 1)] {
      lines = lines_with(reader, "Feb 24, 2027")
      expect lines.size == places and lines.all(line => line.contains("asked for on Feb 24, 2027"))
    }
  })
}
