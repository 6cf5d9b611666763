import test_tabs { BrowserTab, css }
import server/scenarios { TestClient, becomes_true, kill, start, wait }
import ./deliveries { deliver }
import ./import_file { file_of, week }
import ./imports { import_text, open_with_sam }
import ./main { play }
import ./undos { imported, more, orders, remove_order, undo, undone }

fn asking(staff: TestClient) -> BrowserTab {
  tab = staff.open_tab("/deliveries/imports")
  tab.click("Undo week.csv")
  tab
}

fn asks(tab: BrowserTab, text: Str) -> Bool { tab.has_text(css("dialog"), text) }

test "Undo asks first, and then the entry shows who undid it in place of its button"
    with scenarios, test_tabs {
  play(() => {
    (sam, _, _) = open_with_sam()
    import_text(sam, week)
    wait(10m)
    tab = asking(sam)
    expect asks(tab, "Undo the import of week.csv?")
    expect asks(tab, "This will take back 2 returns and remove 4 deliveries. An import can only")
    tab.click("Cancel")
    expect orders(sam).size == 4 and undone(sam) == [""]

    tab.click("Undo week.csv")
    tab.set_network(each(:ok, :lost_reply(1)))
    tab.click("Undo the import")
    expect becomes_true(2m, () => tab.is_visible("The import has been undone."))
    expect orders(sam).is_empty()
    kill()
    start([])

    tab.reload()
    expect [4, 5].map(number => tab.texts(css("tbody td:nth-child({number})"))) == [["4"], ["2"]]
    expect tab.texts(css(".undone span")) == ["Took 4 deliveries and 2 returns"]
    expect tab.has_text(css(".undone small"), "sam (sam@example.com), Mar 1, 2027, 9:10")
    expect tab.count(css("tbody button")) == 0
  })
}

test "each entry has its own button, and a history says that an undo took its return back"
    with scenarios, test_tabs {
  play(() => {
    (sam, admin, cloud) = open_with_sam()
    id = deliver(admin, "ann", cloud, "2027-02-22")
    import_text(sam, file_of(["N-ann,ann,ann@example.com,Cloud,2027-02-22,2027-02-28,"]))
    import_text(sam, more())
    tab = admin.open_tab("/deliveries/imports")
    tab.click(css("tbody tr:nth-child(2) button"))
    expect asks(tab, "take back 1 return and remove 0 deliveries")
    tab.click("Undo the import")
    expect undone(sam) == ["", "Admin 0 1"] and tab.count(css("tbody tr:first-child button")) == 1
    expect tab.has_text(css(".undone small"), "Admin (admin@example.com)")

    tab.visit("/deliveries/{id}")
    expect tab.texts(css(".history span")) == [
      "Recorded the delivery",
      "Recorded a return asked for on Feb 28, 2027, from an import",
      "Took back the return, by undoing an import",
    ]
  })
}

test "if the undo would now do something else, staff are asked afresh" with scenarios, test_tabs {
  play(() => {
    (sam, admin, _) = open_with_sam()
    import_text(sam, week)
    tab = asking(sam)
    remove_order(admin, "1004")
    import_text(admin, more())
    wait(5s)
    tab.click("Undo the import")
    expect asks(
      tab,
      "so nothing was undone. This will take back 2 returns and remove 3 deliveries.",
    )
    expect orders(sam).size == 4 and undone(sam) == ["", ""]
    tab.click("Undo the import")
    expect undone(sam) == ["", "sam 3 2"]
  })
}

test "staff are told if someone else undid it while they were being asked"
    with scenarios, test_tabs {
  play(() => {
    (sam, admin, _) = open_with_sam()
    id = imported(sam, week)
    tab = asking(sam)
    undo(admin, id)
    if each(true, false) {
      tab.click("Undo the import")
      expect tab.screen().contains("That import has already been undone.")
    } else {
      wait(5s)
      expect tab.screen().contains("This page changed before you could answer")
    }

    expect tab.count(css("dialog")) == 0 and undone(sam) == ["Admin 4 2"]
  })
}

test "staff are told if there's nothing to undo, and the entry keeps its button"
    with scenarios, test_tabs {
  play(() => {
    (sam, _, _) = open_with_sam()
    import_text(sam, more())
    remove_order(sam, "2000")
    tab = asking(sam)
    expect tab.is_visible(
      "There's nothing to undo for week.csv. All that it recorded has been removed or taken back."
    )
    expect tab.count(css("dialog, .undone")) == 0 and tab.count(css("tbody button")) == 1
  })
}

test "staff are told how much has to stay, and why" with scenarios, test_tabs {
  play(() => {
    (sam, _, _) = open_with_sam()
    import_text(sam, week)
    wait(24h)
    tab = asking(sam)
    kept = "An undo has to keep 2 returns, since the import is over 24 hours old. An undo has to keep 3 deliveries, since"
    expect asks(tab, "take back 0 returns and remove 1 delivery. {kept}")
    remove_order(sam, "1004")
    tab.click("Undo the import")
    expect tab.screen().contains("There's nothing to undo for week.csv. {kept}")
    expect undone(sam) == [""]
  })
}

test "a partial undo says what went and what stays, until that's dismissed"
    with scenarios, test_tabs {
  play(() => {
    (sam, _, _) = open_with_sam()
    import_text(sam, week)
    wait(25h)
    tab = asking(sam)
    tab.click("Undo the import")
    expect not tab.is_visible("The import has been undone.")
    expect tab.count(css("[data-kind=success]")) == 0

    wait(1m)
    told = "The import was only partly undone: 1 delivery and 0 returns went, and 3 deliveries and 2 returns stay."
    expect tab.is_visible(told)
    tab.click("Dismiss")
    wait(5s)
    expect not tab.is_visible(told)
  })
}
