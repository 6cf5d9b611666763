import calls { Edit }
import tasks
import test_tabs { css }
import server/scenarios { TestClient, becomes_true, kill, start }
import ./corrections
import ./deliveries { Delivery }
import ./main { play }
import ./models
import ./helpers/accounts { invited, joined }
import ./helpers/screens { column }
import ./helpers/trials {
  correct_with, deliver, delivery_to, open_shop, remove_delivery, seen_now, send_back,
  take_back_return,
}

fn record_1042(staff: TestClient, model_id: Str) -> Text {
  delivery = Delivery { ..delivery_to("ann", model_id, "2027-02-26"), order: "1042" }
  staff.send(Server.deliveries.record(delivery))
}

// Sam removes a delivery after taking back its return. Returns him and the model's id.
fn hide_a_return() -> (TestClient, Text) {
  ((_, cloud), (sam, _)) = (open_shop(), invited("sam", :staff))
  id = record_1042(sam, cloud)
  send_back(sam, id, "2027-03-01")
  take_back_return(sam, id)
  remove_delivery(sam, id)
  (sam, cloud)
}

test "a removed delivery is listed for staff, and its model's report counts it apart"
    with scenarios, test_tabs {
  play(() => {
    (sam, cloud) = hide_a_return()
    tab = sam.open_tab("/deliveries")
    tab.click("Removed deliveries")
    expect [1, 2, 3, 6].flat_map(number => column(tab, number))
      == ["1042", "Cloud", "Feb 26, 2027", "Once had a return"]
    expect column(tab, 4)[0].starts_with("Mar 1, 2027, 9:00")
    expect tab.texts(css("tbody .two-lines > *")) == ["sam", "sam@example.com"]

    ann = joined("ann")
    expect ann.send(Server.removals.page(Query {})) fails e and e.kind is :forbidden
    expect ann.open_tab(tab.address()).count(css("table")) == 0

    tab.visit("/results/{cloud}")
    expect tab.has_text(css(".removed"), "1 delivery was removed, and is in no count.")
    expect tab.texts(css(".counted")) == ["0 counted", "0 counted", "0 counted"]
  })
}

test "removed deliveries outlast their order number, their model and a restart"
    with scenarios, test_tabs {
  play(() => {
    (sam, cloud) = hide_a_return()
    remove_delivery(sam, record_1042(sam, cloud))
    tab = sam.open_tab("/models")
    tab.click("Remove Cloud")
    tab.click("Remove")
    expect tab.has_text(css(".empty"), "Add the first")
    kill()
    start([])

    tab.visit("/deliveries")
    tab.click("Removed deliveries")
    expect column(tab, 1) == ["1042", "1042"] and column(tab, 2) == ["Cloud", "Cloud"]
    expect column(tab, 6) == ["Never had a return", "Once had a return"]
  })
}

fn orders_in(staff: TestClient, query: Query) -> List<Text> {
  staff.send(Server.removals.page(query)).rows.map(row => row.order)
}

test "the list goes by the time of removal, and can be searched and paged"
    with scenarios, test_tabs {
  play(() => {
    (admin, cloud) = open_shop()
    tab = admin.open_tab("/deliveries/removed")
    expect tab.is_visible("No removals have been recorded.")
    ids = ["ann", "bo", "cy"].map(name => deliver(admin, name, cloud, "2027-03-01"))
    for at in [1, 2, 0] { remove_delivery(admin, ids[at]) }
    expect becomes_true(5s, () => column(tab, 1) == ["N-ann", "N-cy", "N-bo"])
    tab.type(css("[type=search]"), "n-c")
    expect becomes_true(5s, () => column(tab, 1) == ["N-cy"])
    expect orders_in(admin, Query { page: 2, page_size: 2 }) == ["N-bo"]
  })
}

test "a removal stays with the model that it had, under the name that it had"
    with scenarios, test_tabs {
  play(() => {
    (admin, cloud) = open_shop()
    dune = admin.send(Server.models.add("Dune"))
    for _ in 0..2 {
      id = record_1042(admin, dune)
      correct_with(admin, id, it => { it.model_id = cloud })
      remove_delivery(admin, id)
    }

    _ = admin.send(Server.models.rename(cloud, Edit.of("Cloud", "Reed")))
    _ = admin.send(Server.models.rename(dune, Edit.of("Dune", "Cloud")))
    expect admin.send(Server.removals.page(Query {})).rows.map(row => row.model)
      == ["Cloud", "Cloud"]
    tab = admin.open_tab("/results/{cloud}?finished_only={each(false, true)}")
    expect tab.has_text(css(".removed"), "2 deliveries were removed, and are in no count.")
    expect admin.open_tab("/results/{dune}").count(css(".removed")) == 0
  })
}

test "a delivery that two people remove at once is listed once" with scenarios {
  play(() => {
    ((admin, cloud), (sam, _)) = (open_shop(), invited("sam", :staff))
    (removing, staff) =
      (Server.corrections.remove(seen_now(sam, record_1042(sam, cloud))), [copy admin, sam])
    statuses =
      simulate(only: [], () => tasks.map_index(2, i => staff[i].post_call(removing).status()))
    expect statuses.sorted() == [200, 404]
    expect admin.send(Server.removals.page(Query {})).rows.map(row => row.removed.by)
      == [if statuses[0] == 200 { "Admin" } else { "sam" }]
  })
}
