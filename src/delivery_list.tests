import test_tabs { css }
import server/scenarios { TestClient, becomes_true }
import ./main { play }
import ./models
import ./helpers/files { week }
import ./helpers/importing { import_text }
import ./helpers/trials { deliver, open_shop, open_with_sam }

fn names_in(staff: TestClient, query: Query) -> List<Text> {
  staff.send(Server.delivery_list.page(query)).rows.map(row => row.name)
}

test "deliveries can be searched, filtered, sorted and paged" with scenarios {
  play(() => {
    (admin, cloud) = open_shop()
    _ = deliver(admin, "Bo", cloud, "2027-02-22")
    _ = deliver(admin, "cy", cloud, "2026-10-01")
    _ = deliver(admin, "ann", admin.send(Server.models.add("Dune")), "2027-02-23")
    expect names_in(admin, Query {}) == ["ann", "Bo", "cy"]
    expect names_in(admin, Query { sort: "-name" }) == ["cy", "Bo", "ann"]
    expect names_in(admin, Query { sort: "model" }) == ["Bo", "cy", "ann"]
    expect names_in(admin, Query { search: each("n-bo", "BO@example") }) == ["Bo"]
    expect names_in(admin, Query { filter: "model:Cloud" }) == ["Bo", "cy"]
    expect names_in(admin, Query { filter: "model:Cloud,status:kept" }) == ["cy"]
    expect names_in(admin, Query { page: 2, page_size: 2 }) == ["cy"]
  })
}

test "the table goes by the filter, the order and the search in its address"
    with scenarios, test_tabs {
  play(() => {
    (sam, _, _) = open_with_sam()
    import_text(sam, week)
    tab = sam.open_tab("/deliveries?filter=status:returned&sort=-name")
    expect tab.texts(css(".row-link")) == ["Ray, Bo", "Cy Orr"]
    tab.reload()
    expect tab.texts(css(".row-link")) == ["Ray, Bo", "Cy Orr"]
    tab.visit("/deliveries?filter=status:returned&sort=-name&search=ray")
    expect tab.texts(css(".row-link")) == ["Ray, Bo"]
  })
}

test "staff record a delivery, and a colleague's table shows it" with scenarios, test_tabs {
  play(() => {
    (admin, _) = open_shop()
    (tab, colleague) = (admin.open_tab("/deliveries"), admin.open_tab("/deliveries", browser: "b"))
    expect tab.is_visible("No deliveries have been recorded yet.")
    tab.click("Record a delivery")
    expect tab.value("Delivered on") == "2027-03-01"
    tab.type("Customer's name", "Ann Lee")
    tab.type("Customer's email", "Ann@Example.com")
    tab.type("Order number", "1042")
    tab.type("Mattress", "Cloud")
    tab.type("Delivered on", "2027-01-30")
    expect tab.has_text(
      css(".alert"),
      "30 nights ago, so this customer has missed 1 questionnaire,",
    )
    tab.click("Record")
    expect tab.count(css("dialog")) == 0
    expect becomes_true(5s, () => colleague.is_visible("ann@example.com"))
    expect colleague.texts(css("tbody td"))[1..]
      == ["1042", "Cloud", "Jan 30, 2027", "Answer due", "Silent", "Due", "Not yet"]
  })
}

test "a refused delivery is explained, and what was typed stays" with scenarios, test_tabs {
  play(() => {
    (admin, cloud) = open_shop()
    _ = deliver(admin, "ann", cloud, "2027-02-22")
    tab = admin.open_tab("/deliveries")
    tab.click("Record a delivery")
    tab.type("Customer's name", "Bo")
    tab.type("Customer's email", "bo@example.com")
    tab.type("Order number", "n-ann")
    tab.type("Mattress", "Cloud")
    tab.click("Record")
    expect tab.is_visible("Order N-ann is already recorded.")
      and tab.value("Customer's name") == "Bo"
  })
}
