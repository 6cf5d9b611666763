import test_tabs { BrowserTab, css }
import server/scenarios { anonymous }
import ./main { play }
import ./helpers/accounts { joined, signed_in }
import ./helpers/files { file_of }
import ./helpers/screens { choose_file }
import ./helpers/trials { deliver, open_shop, remove_delivery }

test "staff add, rename and remove models" with scenarios, test_tabs {
  play(() => {
    tab = signed_in("admin").open_tab("/models")
    expect tab.has_text(css(".empty"), "Add the first")
    for name in ["Cloud", "Dune"] {
      tab.type("New model", name)
      tab.click("Add model")
    }

    tab.click("Rename Cloud")
    tab.type("Name", "Cloud Hybrid")
    tab.click("Save")
    expect tab.texts(css("li strong")) == ["Cloud Hybrid", "Dune"]
    tab.click("Remove Dune")
    tab.click("Remove")
    expect tab.texts(css("li strong")) == ["Cloud Hybrid"]
  })
}

test "two models can't have the same name, whatever its capitals" with scenarios {
  play(() => {
    admin = signed_in("admin")
    (cloud, dune) = (admin.send(Server.models.add("Cloud")), admin.send(Server.models.add("Dune")))
    expect admin.send(Server.models.add(" cloud")) fails e
      and e.message == "There's already a model called Cloud."
    expect admin.send(Server.models.rename(dune, Edit.of("Dune", "CLOUD"))) fails e
      and e.message == "There's already a model called Cloud."
    expect admin.send(Server.models.rename(cloud, Edit.of("Cloud", "CLOUD"))) == "CLOUD"
  })
}

test "only staff can see or add models" with scenarios {
  play(() => {
    ann = joined("ann")
    expect ann.send(Server.models.list()) fails e and e.kind is :forbidden
    expect ann.send(Server.models.add("Cloud")) fails e and e.kind is :forbidden
    expect anonymous().send(Server.models.list()) fails e and e.kind is :signed_out
  })
}

test "each model shows its deliveries, and only an unused one offers Remove"
    with scenarios, test_tabs {
  play(() => {
    (admin, cloud) = open_shop()
    _ = (deliver(admin, "ann", cloud, "2027-03-01"), admin.send(Server.models.add("Dune")))
    tab = admin.open_tab("/models")
    expect tab.texts(css("li small")) == ["1 delivery", "0 deliveries"]
    expect tab.is_disabled("Remove Cloud") and not tab.is_disabled("Remove Dune")
  })
}

// ## Long names

test "a name of 60 letters stays in its customer's card on a phone, with all 100 nights"
    with scenarios, test_tabs {
  play(() => {
    admin = signed_in("admin")
    _ = deliver(admin, "ann", admin.send(Server.models.add("W".repeat(60))), "2027-02-01")
    (tab, results) = (joined("ann").open_tab("/"), admin.open_tab("/results"))
    for phone in [tab, results] {
      phone.resize(390, 800)
      expect not phone.overflows_horizontally(css("html"))
    }

    expect tab.has_text(css(".night-track"), "W".repeat(60))
    expect not tab.overflows_horizontally(css(".night-track"))
    (card, nights) = (tab.bounding_box(css(".night-track")), tab.bounding_boxes(css(".ticks i")))
    expect nights.size == 100 and nights[99].x + nights[99].width <= card.x + card.width <= 390.0
  })
}

// The page is measured, and so is each box that could cut the name off or scroll it.
fn expect_to_fit(tab: BrowserTab, name: Str) {
  expect tab.screen().contains(name)
  boxes = css("html, .card, figure, dialog, [popover], [role=alert], div:has(> table)")
  expect not tab.overflows_horizontally(boxes)
}

test "a long name wraps wherever it's shown" with scenarios, test_tabs {
  set_time_limit(5m)
  play(() => {
    (admin, name, unused) = (signed_in("admin"), "W".repeat(60), "M".repeat(60))
    (model, _) = (admin.send(Server.models.add(name)), admin.send(Server.models.add(unused)))
    (kept, removed) =
      (deliver(admin, "ann", model, "2027-02-01"), deliver(admin, "bo", model, "2027-03-01"))
    remove_delivery(admin, removed)
    (tab, home, width) = (admin.open_tab("/results"), joined("ann").open_tab("/"), each(390, 1280))
    for window in [tab, home] {
      window.resize(width, 800)
      expect_to_fit(window, name)
    }

    for address in ["results/{model}", "deliveries/{kept}", "deliveries/removed", "deliveries"] {
      tab.visit("/{address}")
      expect_to_fit(tab, name)
    }

    tab.click(css("button[popovertarget]", text: "Model"))
    expect_to_fit(tab, unused)
    tab.press("escape")
    tab.click("Record a delivery")
    tab.type("Mattress", name)
    expect_to_fit(tab, name)

    tab.visit("/deliveries/import")
    line = "N-ann,ann,ann@example.com,{unused},2027-02-01,2027-03-01,"
    choose_file(tab, file_of([line]), name: "{name}.csv")
    expect_to_fit(tab, "saved as \"{name}\"")
    tab.click("Import")
    expect_to_fit(tab, "{name}.csv")
    tab.click("Undo {name}.csv")
    expect_to_fit(tab, "import of {name}.csv")
    tab.click("Undo the import")
    expect_to_fit(tab, "Took 0 deliveries and 1 return")

    tab.visit("/models")
    tab.type("New model", name)
    tab.click("Add model")
    expect_to_fit(tab, "already a model called {name}")
    tab.click("Remove {unused}")
    expect_to_fit(tab, "Remove {unused}?")
  })
}
