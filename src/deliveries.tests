import calls { Seen }
import tasks
import server/scenarios { TestClient, kill, start }
import ./main { play, play_in }
import ./models
import ./helpers/accounts { joined, signed_in }

pub fn day(text: Str) -> Date { Date.parse(text) else panic("not a date") }

// The order number is made from the customer's name.
pub fn delivery_to(name: Str, model_id: Str, on: Str) -> Delivery {
  address = Email.read("{name}@example.com") else panic("not an address")
  Delivery { name, email: address, order: "N-{name}", model_id, delivered_on: day(on) }
}

pub fn deliver(staff: TestClient, name: Str, model_id: Str, on: Str) -> Text {
  staff.send(Server.deliveries.record(delivery_to(name, model_id, on)))
}

pub fn seen_now(staff: TestClient, id: Str) -> Seen<Shown> {
  Seen.of(staff.send(Server.deliveries.one(id)).shown)
}

// Signs the admin in, and returns them with the id of a new model called Cloud.
pub fn open_shop() -> (TestClient, Text) {
  admin = signed_in("admin")
  (copy admin, admin.send(Server.models.add("Cloud")))
}

test "a delivery is kept through a restart, and isn't saved twice if it's sent again"
    with scenarios {
  play(() => {
    (admin, cloud) = open_shop()
    same_call = admin.with_header("idempotency-key", "k1")
    id = deliver(same_call, "ann", cloud, "2027-02-20")
    kill()
    start([])
    expect deliver(same_call, "ann", cloud, "2027-02-20") == id
    expect seen_now(admin, id).value.delivery == delivery_to("ann", cloud, "2027-02-20")
    expect admin.send(Server.models.list())[0].deliveries == 1
  })
}

test "a delivery needs a real model, a date that has come, and a new order number" with scenarios {
  play(() => {
    (admin, cloud) = open_shop()
    expect deliver(admin, "ann", "gone", "2027-03-01") fails e and e.message.contains("Choose one")
    expect deliver(admin, "ann", cloud, "2027-03-02") fails e and e.message.contains("has happened")
    expect deliver(admin, "ann", cloud, "0027-03-01") fails e and e.message == "Check the year."
    _ = deliver(admin, "ann", cloud, "2027-03-01")
    expect deliver(admin, "ANN", cloud, "2027-03-01") fails e
      and e.message == "Order N-ann is already recorded."
    expect deliver(joined("bo"), "bo", cloud, "2027-03-01") fails e and e.kind is :forbidden
  })
}

test "three people record the same order at once, and it's counted once" with scenarios {
  play(() => {
    simulate(only: [], () => {
      (admin, cloud) = open_shop()
      recording = Server.deliveries.record(delivery_to("ann", cloud, "2027-03-01"))
      replies = tasks.map_index(3, _ => admin.post_call(recording))
      expect replies.count(reply => reply.status() == 200) == 1
      expect admin.send(Server.models.list())[0].deliveries == 1
    })
  })
}

test "a model can't be removed once it has a delivery, even from an old screen" with scenarios {
  play(() => {
    (admin, cloud) = open_shop()
    unused = copy admin.send(Server.models.list())[0]
    _ = deliver(admin, "ann", cloud, "2027-03-01")
    expect admin.send(Server.models.remove(Seen.of(unused))) fails e
      and e.message == "Cloud has deliveries, so it stays in the results."
  })
}

test "today is the date in the company's time zone" with scenarios {
  play_in("Pacific/Honolulu", () => {
    (admin, cloud) = open_shop()
    expect admin.send(Server.deliveries.today()) == day("2027-02-28")
    expect deliver(admin, "ann", cloud, "2027-03-01") fails e and e.message.contains("has happened")
  })
}
