import tasks
import test_tabs { css }
import server/scenarios { TestClient, becomes_true, start, wait }
import ./main { play }
import ./models
import ./survey
import ./helpers/accounts { invited, joined, signed_in }
import ./helpers/trials {
  correct_with, day, deliver, delivery_to, open_shop, rate, reassign, remove_delivery, seen_now,
  send_back, tallies,
}

fn expect_settled(staff: TestClient, id: Str) {
  dune = staff.send(Server.models.add("Dune"))
  expect staff.send(Server.deliveries.one(id)).is_settled
  expect correct_with(staff, id, it => { it.model_id = dune }) fails e and e.message == settled
  expect correct_with(staff, id, it => { it.delivered_on = day("2027-03-01") }) fails e
    and e.message == settled
  expect remove_delivery(staff, id) fails e and e.message == settled
  correct_with(staff, id, it => { it.name = "Ann Lee" })
}

test "a delivery can be removed until its first questionnaire opens" with scenarios {
  play(() => {
    (admin, cloud) = open_shop()
    (ann, bo) =
      (deliver(admin, "ann", cloud, "2027-02-24"), deliver(admin, "bo", cloud, "2027-02-25"))
    wait(48h)
    expect_settled(admin, ann)
    remove_delivery(admin, bo)
    expect seen_now(admin, bo) fails e and e.kind is :not_found
  })
}

test "a mistyped date can be mended for 24 hours, which a correction doesn't extend"
    with scenarios {
  play(() => {
    (admin, cloud) = open_shop()
    id = deliver(admin, "ann", cloud, "2026-02-01")
    wait(23h)
    expect correct_with(admin, id, it => { it.delivered_on = day("2027-03-09") }) fails e
      and e.message.contains("has happened")
    correct_with(admin, id, it => { it.delivered_on = day("2027-02-01") })
    wait(1h)
    expect_settled(admin, id)
  })
}

test "an answer or a return settles a delivery at once" with scenarios {
  play(() => {
    (admin, cloud) = open_shop()
    id = deliver(admin, "ann", cloud, "2027-02-20")
    removing = Server.corrections.remove(seen_now(admin, id))
    if each(true, false) {
      joined("ann").send(rate(id, :week, :very_unhappy))
    } else {
      send_back(admin, id, "2027-02-25")
    }

    expect admin.send(removing) fails e and e.message == settled
    expect_settled(admin, id)
  })
}

test "a wrong address can be mended until there's an answer, but not to one's own" with scenarios {
  play(() => {
    ((admin, cloud), ann, amy) = (open_shop(), joined("ann"), joined("amy"))
    id = deliver(admin, "amy", cloud, "2027-02-20")
    wait(48h)
    expect reassign(admin, id, "admin") fails e and e.message.contains("ask a colleague")
    reassign(admin, id, "ann")
    expect amy.send(Server.survey.mine()).is_empty()
    expect amy.send(rate(id, :week, :very_happy)) fails e and e.kind is :not_found
    ann.send(rate(id, :week, :very_unhappy))
    expect reassign(admin, id, "amy") fails e and e.message.contains("has answered")
    expect ann.send(Server.corrections.remove(seen_now(admin, id))) fails e and e.kind is :forbidden
  })
}

test "staff correct a delivery, read its history and remove it" with scenarios, test_tabs {
  play(() => {
    (admin, cloud) = open_shop()
    id = deliver(admin, "ann", cloud, "2027-01-26")
    send_back(admin, id, "2027-02-27")
    tab = admin.open_tab("/deliveries/{id}")
    tab.click("Edit")
    expect tab.is_disabled("Delivered on") and not tab.is_visible("Remove")
    tab.click("Cancel")
    tab.click("Take back this return")
    tab.click("Take it back")

    tab.click("Edit")
    tab.type("Delivered on", "2027-02-26")
    tab.type("Customer's name", "Ann Lee")
    tab.click("Save")
    expect tab.is_visible("Night 3 of 100") and tab.texts(css("h1")) == ["Ann Lee"]
    expect tab.texts(css(".history span")) == [
      "Recorded the delivery",
      "Recorded a return asked for on Feb 27, 2027",
      "Took back the return",
      "Changed the date, which was Jan 26, 2027",
      "Changed the name",
    ]
    expect tab.texts(css(".history small"))
      .all(line => line.starts_with("Admin (admin@example.com), Mar 1, 2027"))

    tab.click("Remove")
    tab.click("Remove it")
    expect tab.address() == "/deliveries"
      and tab.is_visible("No deliveries have been recorded yet.")
  })
}

test "a correction gives the history one line for each thing that it changes" with scenarios {
  play(() => {
    (admin, cloud) = open_shop()
    (id, dune) = (deliver(admin, "ann", cloud, "2027-02-26"), admin.send(Server.models.add("Dune")))
    correct_with(admin, id, _ => {})
    correct_with(admin, id, it => { it = delivery_to("amy", dune, "2027-02-27") })
    expect admin.send(Server.deliveries.one(id)).history.map(line => line.event) == [
      :delivered, :date_changed(day("2027-02-26")), :model_changed, :email_changed, :name_changed,
      :order_changed,
    ]
  })
}

test "a correction from an old screen doesn't undo a colleague's" with scenarios {
  play(() => {
    (admin, cloud) = open_shop()
    id = deliver(admin, "ann", cloud, "2027-02-26")
    was = copy seen_now(admin, id).value.delivery
    correct_with(admin, id, it => { it.order = "1042" })
    stale = Server.corrections.correct(id, Edit.of(was, Delivery { ..was, order: "1024" }))
    expect admin.send(stale) fails e and e.code == "changed_elsewhere"
    expect seen_now(admin, id).value.delivery.order == "1042"
  })
}

test "if an answer comes as staff remove or move its delivery, just one of them succeeds"
    with scenarios {
  play(() => {
    ((admin, cloud), ann, amy) = (open_shop(), joined("ann"), joined("amy"))
    (id, is_removal) = (deliver(admin, "ann", cloud, "2027-02-16"), each(true, false))
    seen = seen_now(admin, id)
    moving = Edit.of(seen.value.delivery, delivery_to("amy", cloud, "2027-02-16"))
    statuses = simulate(only: [], () => tasks.map_index(2, i => {
      if i == 0 {
        return ann.post_call(rate(id, :week, :very_unhappy)).status()
      }

      if is_removal {
        return admin.post_call(Server.corrections.remove(seen)).status()
      }

      admin.post_call(Server.corrections.correct(id, moving)).status()
    }))

    (is_answered, refusal) = (statuses[0] == 200, if is_removal { 403 } else { 400 })
    expect statuses == if is_answered { [200, refusal] } else { [404, 200] }
    expect amy.send(Server.survey.mine()).size == Int(not is_answered and not is_removal)

    wait(24h)
    counts = tallies(admin)[0]
    expect counts.unhappy == Int(is_answered)
    expect counts.total() == Int(is_answered or not is_removal)
  })
}

test "a slip in a later correction can't leave a customer silent for good" with scenarios {
  play(() => {
    ((admin, cloud), ann) = (open_shop(), joined("ann"))
    id = deliver(admin, "ann", cloud, "2027-03-01")
    wait(48h)

    // This is the wrong year. If it were saved, nobody could change it back.
    expect correct_with(admin, id, it => { it.delivered_on = day("2026-02-24") }) fails e
      and e.message == silent_for_good
    correct_with(admin, id, it => { it.delivered_on = day("2027-02-24") })
    ann.send(rate(id, :week, :very_unhappy))
  })
}

test "a later correction is taken up to the last night of the first window" with scenarios {
  play(() => {
    (admin, cloud) = open_shop()
    id = deliver(admin, "ann", cloud, "2027-03-01")
    wait(24h)
    expect correct_with(admin, id, it => { it.delivered_on = day("2027-02-16") }) fails e
      and e.field == "delivered_on"
    correct_with(admin, id, it => { it.delivered_on = day("2027-02-17") })
  })
}

test "a history tells apart two people who have the same name" with scenarios, test_tabs {
  play(() => {
    (admin, cloud) = open_shop()
    id = deliver(admin, "ann", cloud, "2027-02-26")

    // Each admin who comes from the settings is called Admin.
    start(["ADMIN_EMAIL=second@example.com"])
    tab = admin.open_tab("/deliveries/{id}")
    reassign(signed_in("second"), id, "amy")
    expect becomes_true(5s, () => tab.count(css(".history small")) == 2)
    lines = tab.texts(css(".history small"))
    expect lines[0] != lines[1]
  })
}

type Clerk = admin | sam | tam
type Clerks = List<Clerk> where it.size <= 5

test "each line of a history has the address of whoever added it" (clerks: Clerks)
    with scenarios, test_tabs {
  set_time_limit(5m)
  play(() => {
    (admin, cloud) = open_shop()
    clients = [copy admin, invited("sam", :staff).0, invited("tam", :admin).0]
    id = deliver(admin, "ann", cloud, "2027-02-26")
    for i, clerk in clerks {
      correct_with(clients[Int(clerk)], id, it => { it.order = "{i}" })
    }

    lines = admin.open_tab("/deliveries/{id}").texts(css(".history small"))
    expect lines.size == clerks.size + 1 and lines[0].contains("admin@example.com")
    for i, clerk in clerks { expect lines[i + 1].contains("{clerk.name}@example.com") }
  })
}

test "a phone shows all of who added a line to a history, and when" with scenarios, test_tabs {
  play(() => {
    ((_, cloud), (clerk, _)) = (open_shop(), invited(each("sam", "s".repeat(60)), :staff))
    tab = clerk.open_tab("/deliveries/{deliver(clerk, "ann", cloud, "2027-02-26")}")
    tab.resize(390, 800)
    expect not tab.overflows_horizontally(css("html, .history small"))
  })
}
