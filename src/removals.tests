import test_tabs { BrowserTab, css }
import server/scenarios { TestClient, kill, start }
import ./account { joined }
import ./corrections
import ./deliveries { Delivery, delivery_to, open_shop, seen_now }
import ./main { play }
import ./people { invited }
import ./returns { send_back }

fn record_1042(staff: TestClient, model_id: Str) -> Text {
  delivery = Delivery { ..delivery_to("ann", model_id, "2027-02-26"), order: "1042" }
  staff.send(Server.deliveries.record(delivery))
}

fn remove(staff: TestClient, id: Str) { staff.send(Server.corrections.remove(seen_now(staff, id))) }

// Sam removes a delivery after taking back its return. Returns him and the model's id.
fn hide_a_return() -> (TestClient, Text) {
  ((_, cloud), (sam, _)) = (open_shop(), invited("sam", :staff))
  id = record_1042(sam, cloud)
  send_back(sam, id, "2027-03-01")
  sam.send(Server.returns.take_back(seen_now(sam, id)))
  remove(sam, id)
  (sam, cloud)
}

fn column(tab: BrowserTab, number: Int) -> List<Text> {
  tab.texts(css("tbody td:nth-child({number})"))
}

test "a removed delivery is listed for staff, and its model's report counts it apart"
    with scenarios, test_tabs {
  play(() => {
    (sam, cloud) = hide_a_return()
    tab = sam.open_tab("/deliveries")
    tab.click("Removed deliveries")
    expect [1, 2, 3, 6].flat_map(number => column(tab, number))
      == ["1042", "Cloud", "Feb 26, 2027", "Once had a return"]
    expect column(tab, 4)[0].starts_with("Mar 1, 2027, 9:00")
    expect tab.texts(css("tbody .two-lines > *")) == ["sam", "sam@example.com"]
    expect joined("ann").open_tab(tab.address()).count(css("table")) == 0

    tab.visit("/results/{cloud}")
    expect tab.has_text(css(".removed"), "1 delivery was removed, and is in no count.")
    expect tab.texts(css(".counted")) == ["0 counted", "0 counted", "0 counted"]
  })
}

test "removed deliveries outlast their order number, their model and a restart"
    with scenarios, test_tabs {
  play(() => {
    (sam, cloud) = hide_a_return()
    remove(sam, record_1042(sam, cloud))
    tab = sam.open_tab("/models")
    tab.click("Remove Cloud")
    tab.click("Remove")
    expect tab.has_text(css(".empty"), "Add the first")
    kill()
    start([])

    tab.visit("/deliveries")
    tab.click("Removed deliveries")
    expect column(tab, 1) == ["1042", "1042"] and column(tab, 2) == ["Cloud", "Cloud"]
    expect column(tab, 6) == ["Never had a return", "Once had a return"]
  })
}
