// What staff and customers do to trials in a scene, and what they then read back.
import calls { Edit, ExportCall, Seen }
import email { Email }
import time { Date }
import extra/data_table { Query }
import server/scenarios { TestClient }
import ../../share/counting { Tally }
import ../../share/questions { Answer, Rating }
import ../../share/return_reasons { ReturnReason }
import ../../share/stages { Stage }
import ../corrections
import ../deliveries { Delivery, DeliveryPage, Shown }
import ../delivery_list
import ../models
import ../results { StageResult }
import ../returns
import ../survey
import ./accounts { invited, signed_in }

pub fn day(text: Str) -> Date { Date.parse(text) else panic("not a date") }

// Signs the admin in, and returns them with the id of a new model called Cloud.
pub fn open_shop() -> (TestClient, Text) {
  admin = signed_in("admin")
  (copy admin, admin.send(Server.models.add("Cloud")))
}

// Returns Sam, who is staff, the admin, and the id of the only model, which is Cloud.
pub fn open_with_sam() -> (TestClient, TestClient, Text) {
  (admin, cloud) = open_shop()
  (invited("sam", :staff).0, admin, cloud)
}

// ## Deliveries

// The order number is made from the customer's name.
pub fn delivery_to(name: Str, model_id: Str, on: Str) -> Delivery {
  address = Email.read("{name}@example.com") else panic("not an address")
  Delivery { name, email: address, order: "N-{name}", model_id, delivered_on: day(on) }
}

pub fn deliver(staff: TestClient, name: Str, model_id: Str, on: Str) -> Text {
  staff.send(Server.deliveries.record(delivery_to(name, model_id, on)))
}

pub fn seen_now(staff: TestClient, id: Str) -> Seen<Shown> {
  Seen.of(staff.send(Server.deliveries.one(id)).shown)
}

pub fn correct_with(staff: TestClient, id: Str, make_edit: fn(edit Delivery)) {
  was = copy seen_now(staff, id).value.delivery
  var wanted = copy was
  make_edit(edit wanted)
  _ = staff.send(Server.corrections.correct(id, Edit.of(was, wanted)))
}

pub fn reassign(staff: TestClient, id: Str, name: Str) {
  address = Email.read("{name}@example.com") else panic("not an address")
  correct_with(staff, id, delivery => { delivery.email = address })
}

pub fn remove_delivery(staff: TestClient, id: Str) {
  staff.send(Server.corrections.remove(seen_now(staff, id)))
}

// ## Returns and answers

pub fn send_back(staff: TestClient, id: Str, on: Str, reason: ReturnReason = :too_firm) {
  staff.send(Server.returns.record(seen_now(staff, id), day(on), reason))
}

pub fn move_return(staff: TestClient, id: Str, to: Str) {
  staff.send(Server.returns.move_earlier(seen_now(staff, id), day(to)))
}

pub fn take_back_return(staff: TestClient, id: Str) {
  staff.send(Server.returns.take_back(seen_now(staff, id)))
}

pub fn rate(id: Str, stage: Stage, rating: Rating, comment: Str = "") -> ExportCall<()> {
  Server.survey.answer(id, stage, Answer {
    rating,
    firmness: :just_right,
    agreement: :yes,
    comment,
  })
}

// ## Reading back

pub fn orders(staff: TestClient) -> List<Text> {
  staff.send(Server.delivery_list.page(Query {})).rows.map(row => row.order).sorted()
}

pub fn id_of_order(staff: TestClient, order: Str) -> Text {
  staff.send(Server.delivery_list.page(Query { search: order })).rows[0].id
}

pub fn page_of_order(staff: TestClient, order: Str) -> DeliveryPage {
  staff.send(Server.deliveries.one(id_of_order(staff, order)))
}

// These three are of the first model.
pub fn delivery_count(staff: TestClient) -> Int { staff.send(Server.models.list())[0].deliveries }

pub fn stage_results(staff: TestClient, finished_only: Bool = false) -> List<StageResult> {
  staff.send(Server.results.overview(finished_only))[0].by_stage
}

pub fn tallies(staff: TestClient, finished_only: Bool = false) -> List<Tally> {
  stage_results(staff, finished_only: finished_only).map(it => it.tally)
}
