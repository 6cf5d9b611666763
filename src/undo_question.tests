import test_tabs { BrowserTab, css }
import server/scenarios { TestClient, becomes_true, kill, start, wait }
import ./main { play }
import ./helpers/files { file_of, more, week }
import ./helpers/importing { import_text, imported, undo, undone }
import ./helpers/screens { column }
import ./helpers/trials {
  deliver, id_of_order, open_with_sam, orders, page_of_order, remove_delivery, send_back,
  take_back_return,
}

fn asking(staff: TestClient) -> BrowserTab {
  tab = staff.open_tab("/deliveries/imports")
  tab.click("Undo week.csv")
  tab
}

fn asks(tab: BrowserTab, text: Str) -> Bool { tab.has_text(css("dialog"), text) }

test "Undo asks first, and then the entry shows who undid it in place of its button"
    with scenarios, test_tabs {
  play(() => {
    (sam, _, _) = open_with_sam()
    import_text(sam, week)
    wait(10m)
    tab = asking(sam)
    expect asks(tab, "Undo the import of week.csv?")
    expect asks(tab, "This will take back 2 returns and remove 4 deliveries. An import can only")
    tab.click("Cancel")
    expect orders(sam).size == 4 and undone(sam) == [""]

    tab.click("Undo week.csv")
    tab.set_network(each(:ok, :lost_reply(1)))
    tab.click("Undo the import")
    expect becomes_true(2m, () => tab.is_visible("The import has been undone."))
    expect orders(sam).is_empty()
    kill()
    start([])

    tab.reload()
    expect [4, 5].map(number => column(tab, number)) == [["4"], ["2"]]
    expect tab.texts(css(".undone span")) == ["Took 4 deliveries and 2 returns"]
    expect tab.has_text(css(".undone small"), "sam (sam@example.com), Mar 1, 2027, 9:10")
    expect tab.count(css("tbody button")) == 0
  })
}

test "each entry has its own button, and a history says that an undo took its return back"
    with scenarios, test_tabs {
  play(() => {
    (sam, admin, cloud) = open_with_sam()
    id = deliver(admin, "ann", cloud, "2027-02-22")
    import_text(sam, file_of(["N-ann,ann,ann@example.com,Cloud,2027-02-22,2027-02-28,"]))
    import_text(sam, more())
    tab = admin.open_tab("/deliveries/imports")
    tab.click(css("tbody tr:nth-child(2) button"))
    expect asks(tab, "take back 1 return and remove 0 deliveries")
    tab.click("Undo the import")
    expect undone(sam) == ["", "Admin 0 1"] and tab.count(css("tbody tr:first-child button")) == 1
    expect tab.has_text(css(".undone small"), "Admin (admin@example.com)")

    tab.visit("/deliveries/{id}")
    expect tab.texts(css(".history span")) == [
      "Recorded the delivery",
      "Recorded a return asked for on Feb 28, 2027, from an import",
      "Took back the return, by undoing an import",
    ]
  })
}

test "if the undo would now do something else, staff are asked afresh" with scenarios, test_tabs {
  play(() => {
    (sam, admin, _) = open_with_sam()
    import_text(sam, week)
    tab = asking(sam)
    remove_delivery(admin, id_of_order(admin, "1004"))
    import_text(admin, more())
    wait(5s)
    tab.click("Undo the import")
    expect asks(
      tab,
      "so nothing was undone. This will take back 2 returns and remove 3 deliveries.",
    )
    expect orders(sam).size == 4 and undone(sam) == ["", ""]
    tab.click("Undo the import")
    expect undone(sam) == ["", "sam 3 2"]
  })
}

test "staff are told if someone else undid it while they were being asked"
    with scenarios, test_tabs {
  play(() => {
    (sam, admin, _) = open_with_sam()
    id = imported(sam, week)
    tab = asking(sam)
    undo(admin, id)
    if each(true, false) {
      tab.click("Undo the import")
      expect tab.screen().contains("That import has already been undone.")
    } else {
      wait(5s)
      expect tab.screen().contains("This page changed before you could answer")
    }

    expect tab.count(css("dialog")) == 0 and undone(sam) == ["Admin 4 2"]
  })
}

test "staff are told if there's nothing to undo, and the entry keeps its button"
    with scenarios, test_tabs {
  play(() => {
    (sam, _, _) = open_with_sam()
    import_text(sam, more())
    remove_delivery(sam, id_of_order(sam, "2000"))
    tab = asking(sam)
    expect tab.is_visible(
      "There's nothing to undo for week.csv. All that it recorded has been removed or taken back."
    )
    expect tab.count(css("dialog, .undone")) == 0 and tab.count(css("tbody button")) == 1
  })
}

test "staff are told how much has to stay, and why" with scenarios, test_tabs {
  play(() => {
    (sam, _, _) = open_with_sam()
    import_text(sam, week)
    wait(24h)
    tab = asking(sam)
    kept = "An undo has to keep 2 returns, since the import is over 24 hours old. An undo has to keep 3 deliveries, since"
    expect asks(tab, "take back 0 returns and remove 1 delivery. {kept}")
    remove_delivery(sam, id_of_order(sam, "1004"))
    tab.click("Undo the import")
    expect tab.screen().contains("There's nothing to undo for week.csv. {kept}")
    expect undone(sam) == [""]
  })
}

test "a partial undo says what went and what stays, until that's dismissed"
    with scenarios, test_tabs {
  play(() => {
    (sam, _, _) = open_with_sam()
    import_text(sam, week)
    wait(25h)
    tab = asking(sam)
    tab.click("Undo the import")
    expect not tab.is_visible("The import has been undone.")
    expect tab.count(css("[data-kind=success]")) == 0

    wait(1m)
    told = "The import was only partly undone: 1 delivery and 0 returns went, and 3 deliveries and 2 returns stay."
    expect tab.is_visible(told)
    tab.click("Dismiss")
    wait(5s)
    expect not tab.is_visible(told)
  })
}

type OrderIndex = Int where 0 <= it < 4
type Handling = return_or_take_back(OrderIndex) | remove(OrderIndex) | wait_a_day

// This skips what the rules would refuse.
fn handle(staff: TestClient, handling: Handling) {
  match handling {
    :wait_a_day => wait(24h)
    :remove(index) | :return_or_take_back(index) => {
      order = "{1001 + index}"
      if not orders(staff).has(order) { return }
      page = page_of_order(staff, order)
      if handling is :remove(_) {
        if not page.is_settled { remove_delivery(staff, page.shown.id) }
      } else if page.shown.returned is none {
        send_back(staff, page.shown.id, "2027-03-01")
      } else if page.may_take_back_return {
        take_back_return(staff, page.shown.id)
      }
    }
  }
}

// How many of week.csv's deliveries and returns are recorded. A typed return has another date.
fn left_of_week(staff: TestClient) -> (Int, Int) {
  days = orders(staff).map(order => page_of_order(staff, order).shown.returned?.day)
  (days.size, days.count(it => it is some(day) and day.month == 2))
}

fn in_words(deliveries: Int, returns: Int) -> Text {
  "{deliveries.with_noun("delivery", "deliveries")} and {returns.with_noun("return", "returns")}"
}

fn expect_true_message(earlier: [Handling], while_asked: [Handling]) {
  play(() => {
    (sam, admin, _) = open_with_sam()
    import_text(sam, week)
    for handling in earlier { handle(admin, handling) }
    tab = asking(sam)
    for handling in while_asked { handle(admin, handling) }
    if not tab.is_visible("Undo the import") { return }
    was = left_of_week(sam)
    tab.click("Undo the import")
    left = left_of_week(sam)

    is_whole = left != was and left == (0, 0)
    expect tab.is_visible("The import has been undone.") == is_whole
    expect tab.count(css("[data-kind=success]")) == if is_whole { 1 } else { 0 }
    went = in_words(was.0 - left.0, was.1 - left.1)
    expect tab.is_visible(
      "The import was only partly undone: {went} went, and {in_words(left.0, left.1)} stay."
    ) == (left != was and not is_whole)
  })
}

type Handlings = List<Handling> where it.size <= 3

// A day is slow to pass while a page is open.
type FewHandlings = List<Handling> where it.size <= 1

test "what staff are told after an undo is what then went and stayed" (
  earlier: Handlings,
  while_asked: FewHandlings,
) with scenarios, test_tabs {
  set_time_limit(5m)
  expect_true_message(earlier, while_asked)
}

// That doesn't make the question stale, so its numbers are no guide to what stays.
test "what staff are told leaves out a kept delivery that went while they were being asked"
    with scenarios, test_tabs {
  expect_true_message([:return_or_take_back(3)], [:return_or_take_back(3), :remove(3)])
}
