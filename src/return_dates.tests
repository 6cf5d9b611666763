import tasks
import test_tabs { BrowserTab, css }
import server/scenarios { TestClient, wait }
import ../share/counting { Tally }
import ./deliveries
import ./main { play }
import ./models
import ./results
import ./returns
import ./survey
import ./undo_plan { Amounts }
import ./helpers/accounts { joined, signed_in }
import ./helpers/files { file_of, week }
import ./helpers/importing { imported, preview_of, question_about, remarks_in, undo, undone }
import ./helpers/screens { column }
import ./helpers/trials {
  day, deliver, id_of_order, move_return, open_with_sam, rate, seen_now, send_back,
  take_back_return, tallies,
}

// Ann's mattress came on February 18, and she answers "Very happy" on March 1. On March 6, Sam
// records her return with that day's date. Returns him and her delivery's id, 25 hours later.
fn dated_too_late() -> (TestClient, Text) {
  (sam, _, cloud) = open_with_sam()
  id = deliver(sam, "ann", cloud, "2027-02-18")
  joined("ann").send(rate(id, :week, :very_happy))
  wait(24h * 5)
  send_back(sam, id, "2027-03-06", reason: :too_firm)
  wait(25h)
  (sam, id)
}

fn ask_to_move(tab: BrowserTab, to: Str) {
  tab.type("Earlier date", to)
  tab.click("Move the return's date")
}

fn move_by_form(tab: BrowserTab, to: Str) {
  ask_to_move(tab, to)
  tab.click("Move it")
}

fn first_week(staff: TestClient) -> (Tally, Text) {
  tally = tallies(staff)[0]
  (tally, copy staff.open_tab("/results").texts(css(".bounds"))[0])
}

test "staff move a day-old return to an earlier date, which mends the count"
    with scenarios, test_tabs {
  play(() => {
    (sam, id) = dated_too_late()
    shown = preview_of(sam, file_of(["N-ann,ann,ann@example.com,Cloud,2027-02-18,2027-03-02,"]))
    expect shown.counts.already_recorded == 1 and shown.remarks.map(it => it.kind) == [:warning]
    expect first_week(sam) == (Tally { happy: 1 }, "100%")

    tab = sam.open_tab("/deliveries/{id}")
    ask_to_move(tab, "2027-03-03")
    expect tab.has_text(css("dialog"), "from Mar 6, 2027 to Mar 3, 2027?")
    expect tab.has_text(css("dialog"), "can't be moved later again")
    tab.click("Cancel")
    move_by_form(tab, "2027-02-17")
    expect tab.is_visible("That's before the mattress was delivered.")
    move_by_form(tab, "2027-03-04")
    expect first_week(sam) == (Tally { happy: 1 }, "100%")
    move_by_form(tab, "2027-03-03")
    expect first_week(sam) == (Tally { returned: 1 }, "0%")

    expect tab.texts(css(".history span"))[2..] == [
      "Moved the return's date from Mar 6, 2027 to Mar 4, 2027",
      "Moved the return's date from Mar 4, 2027 to Mar 3, 2027",
    ]
    expect tab.texts(css(".history small"))[3]
      .starts_with("sam (sam@example.com), Mar 7, 2027, 10:0")
    expect tab.is_visible("Return asked for on Mar 3, 2027. Too firm.")
    expect not tab.is_visible("Take back this return")
    expect signed_in("ann").send(Server.survey.mine())[0].steps[0].answer?.rating == :very_happy
  })
}

test "only staff move a return, and only earlier, as far back as its delivery" with scenarios {
  play(() => {
    (sam, id) = dated_too_late()
    move_return(sam, id, "2027-03-03")
    page = sam.send(Server.deliveries.one(id))
    for to in ["2027-03-04", "2027-03-03"] {
      expect move_return(sam, id, to) fails e and e.message.contains("only be moved earlier")
    }

    expect move_return(sam, id, "2027-02-17") fails e and e.message.contains("before the mattress")
    expect take_back_return(sam, id) fails e and e.message.contains("stays in the count")
    moving = Server.returns.move_earlier(seen_now(sam, id), day("2027-02-18"))
    expect signed_in("ann").send(moving) fails e and e.kind is :forbidden
    expect sam.send(Server.deliveries.one(id)) == page

    sam.send(moving)
    expect seen_now(sam, id).value.returned?.day == day("2027-02-18")
  })
}

test "a moved return is still its import's, and its 24 hours don't start again" with scenarios {
  play(() => {
    (sam, _, _) = open_with_sam()
    (import_id, cys) = (imported(sam, week), id_of_order(sam, "1003"))
    wait(1h)
    move_return(sam, cys, "2027-02-25")
    expect question_about(sam, import_id).undone == Amounts { deliveries: 4, returns: 2 }
    wait(23h + 30m)
    expect take_back_return(sam, cys) fails e and e.message.contains("stays in the count")
  })
}

test "a return that's moved from night 101 to night 100 counts at three months"
    with scenarios, test_tabs {
  play(() => {
    (sam, _, cloud) = open_with_sam()
    id = deliver(sam, "bo", cloud, "2026-11-20")
    expect sam.open_tab("/deliveries").texts(css("tbody .badge")) == ["Kept"]
    send_back(sam, id, "2027-03-01")
    tab = sam.open_tab("/results/{cloud}")
    expect tab.texts(css(".bounds")) == ["0% to 100%", "0% to 100%", "0% to 100%"]
    expect tab.has_text(css(".returns"), "1 return was asked for after night 100")

    move_return(sam, id, "2027-02-28")
    tab.reload()
    expect tab.texts(css(".bounds")) == ["0% to 100%", "0% to 100%", "0%"]
    expect not tab.has_text(css(".returns"), "after night 100")
  })
}

test "an imported return can go back to the day of delivery, and is then undone with the rest"
    with scenarios, test_tabs {
  play(() => {
    (sam, _, _) = open_with_sam()
    import_id = imported(sam, week)
    wait(1h)
    tab = sam.open_tab("/deliveries/{id_of_order(sam, "1003")}")
    move_by_form(tab, "2027-02-20")
    expect tab.is_visible("Return asked for on Feb 20, 2027, after 0 nights")
    expect not tab.is_visible("Earlier date")
    expect remarks_in(sam, week) == [
      `4 warning: The return's date is "2027-02-27" in the file. It's saved as "2027-02-20", which stays.`,
    ]

    undo(sam, import_id)
    expect undone(sam) == ["sam 4 2"]
    tab.visit("/deliveries/removed")
    (removed, returns) = (column(tab, 1), column(tab, 6))
    expect List.filled_by(removed.size, i => "{removed[i]}: {returns[i]}").sorted() == [
      "1001: Never had a return",
      "1002: Once had a return",
      "1003: Once had a return",
      "1004: Never had a return",
    ]
  })
}

test "an old screen can't move or take back a return that has been taken back" with scenarios {
  play(() => {
    (sam, admin, cloud) = open_with_sam()
    id = deliver(sam, "ann", cloud, "2027-02-18")
    send_back(sam, id, "2027-02-28")
    seen = seen_now(sam, id)
    take_back_return(admin, id)
    expect sam.send(Server.returns.move_earlier(seen, day("2027-02-20"))) fails e
      and e.message == "That return has been taken back."
    expect sam.send(Server.returns.take_back(seen)) fails e
      and e.message == "That return has already been taken back."
    expect sam.send(Server.deliveries.one(id)).history.size == 3
  })
}

test "of two people who move a return at once, just one succeeds" with scenarios {
  play(() => {
    (sam, id) = dated_too_late()
    (seen, days) = (seen_now(sam, id), [day("2027-03-02"), day("2027-03-04")])
    replies = simulate(only: [], () => {
      tasks.map_index(2, i => sam.post_call(Server.returns.move_earlier(seen, days[i])))
    })

    winner = replies.find_where(reply => reply.status() == 200) else panic("neither succeeded")
    expect replies[1 - winner].contains("changed_elsewhere")
    expect seen_now(sam, id).value.returned?.day == days[winner]
    expect sam.send(Server.deliveries.one(id)).history.size == 3
  })
}

test "a return isn't moved if someone else has moved it while staff were being asked"
    with scenarios, test_tabs {
  play(() => {
    (sam, id) = dated_too_late()
    tab = sam.open_tab("/deliveries/{id}")
    ask_to_move(tab, "2027-02-20")
    move_return(signed_in("admin"), id, "2027-03-02")
    wait(each(0s, 5s))
    if tab.is_visible("Move it") { tab.click("Move it") }
    expect tab.screen().contains("changed")
    expect seen_now(sam, id).value.returned?.day == day("2027-03-02")
  })
}

type Night = Int where 0 <= it <= 110
type Hours = Int where 0 <= it <= 2400

test "however late a return was dated, and whenever that's noticed, it can be made to count truly" (
  one: Night,
  other: Night,
  hours: Hours,
) with scenarios, test_tabs {
  set_time_limit(5m)
  if one == other { return }
  play(() => {
    ((sam, _, cloud), came) = (open_with_sam(), day("2026-11-01"))
    [truth, slip] =
      [one, other].sorted().map(night => "{came.plus_days(night) else never}") else never

    // Bo has the other model, and his return's date is right from the start.
    anns = deliver(sam, "ann", cloud, "{came}")
    bos = deliver(sam, "bo", sam.send(Server.models.add("Dune")), "{came}")
    send_back(sam, anns, slip)
    send_back(sam, bos, truth)
    wait(1h * hours)

    staff = signed_in("sam")
    move_by_form(staff.open_tab("/deliveries/{anns}"), truth)
    expect seen_now(staff, anns).value.returned == seen_now(staff, bos).value.returned
    [mended, right] = staff.send(Server.results.overview(false)) else never
    expect mended.by_stage == right.by_stage
  })
}
