import test_tabs { css }
import server/scenarios { becomes_true, kill, start, wait }
import ./imports
import ./main { play }
import ./helpers/accounts { joined }
import ./helpers/files { more, six_problems, week }
import ./helpers/importing { import_text, preview_of, upload }
import ./helpers/screens { column }
import ./helpers/trials { open_with_sam }

test "the list has each import, latest first, and outlasts a restart" with scenarios, test_tabs {
  play(() => {
    (sam, admin, _) = open_with_sam()
    tab = sam.open_tab("/deliveries")
    tab.click("Past imports")
    expect tab.is_visible("Nothing has been imported yet.")
    import_text(sam, week)
    file = upload(six_problems(), name: "late orders.csv")
    admin.send(Server.imports.confirm(file, preview_of(admin, file.bytes).fingerprint))
    expect becomes_true(5s, () => tab.count(css("tbody .two-lines")) == 2)
    kill()
    start([])

    tab.reload()
    columns = [1, 4, 5, 6].map(number => column(tab, number))
    expect columns == [["late orders.csv", "week.csv"], ["1", "4"], ["0", "2"], ["6", "0"]]
    expect column(tab, 2).all(it => it.starts_with("Mar 1, 2027, 9:00"))
    expect tab.texts(css("tbody .two-lines > *"))
      == ["Admin", "admin@example.com", "sam", "sam@example.com"]
    expect sam.send(Server.import_list.page(Query { page: 2, page_size: 1 })).rows[0].confirmed.by
      == "sam"
    expect joined("ann").open_tab(tab.address()).count(css("table")) == 0
  })
}

test "undoing an import on the second page stays on that page" with scenarios, test_tabs {
  play(() => {
    (sam, _, _) = open_with_sam()
    import_text(sam, week)
    for order in 2000..2025 {
      wait(1s)
      file = upload(more().replace("2000", "{order}"), name: "{order}.csv")
      sam.send(Server.imports.confirm(file, preview_of(sam, file.bytes).fingerprint))
    }

    tab = sam.open_tab("/deliveries/imports")
    tab.click("Next page")
    expect column(tab, 1) == ["week.csv"]
    tab.click("Undo week.csv")
    tab.click("Undo the import")
    expect tab.address() == "/deliveries/imports?page=2" and column(tab, 1) == ["week.csv"]
    expect tab.is_visible("Took 4 deliveries and 2 returns")
  })
}

test "a history says which of its lines came from an import" with scenarios, test_tabs {
  play(() => {
    (sam, _, _) = open_with_sam()
    import_text(sam, week)
    tab = sam.open_tab("/deliveries")
    tab.click("Ray, Bo")
    tab.click("Take back this return")
    tab.click("Take it back")
    expect tab.texts(css(".history span")) == [
      "Recorded the delivery, from an import",
      "Recorded a return asked for on Feb 5, 2027, from an import",
      "Took back the return",
    ]
    expect tab.texts(css(".history small")).all(it => it.starts_with("sam (sam@example.com)"))
  })
}
