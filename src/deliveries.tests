import calls { Seen }
import tasks
import server/scenarios { kill, start }
import ./main { play, play_in }
import ./models
import ./helpers/accounts { joined }
import ./helpers/trials { day, deliver, delivery_count, delivery_to, open_shop, seen_now }

test "a delivery is kept through a restart, and isn't saved twice if it's sent again"
    with scenarios {
  play(() => {
    (admin, cloud) = open_shop()
    same_call = admin.with_header("idempotency-key", "k1")
    id = deliver(same_call, "ann", cloud, "2027-02-20")
    kill()
    start([])
    expect deliver(same_call, "ann", cloud, "2027-02-20") == id
    expect seen_now(admin, id).value.delivery == delivery_to("ann", cloud, "2027-02-20")
    expect delivery_count(admin) == 1
  })
}

test "a delivery needs a real model, a date that has come, and a new order number" with scenarios {
  play(() => {
    (admin, cloud) = open_shop()
    expect deliver(admin, "ann", "gone", "2027-03-01") fails e and e.message.contains("Choose one")
    expect deliver(admin, "ann", cloud, "2027-03-02") fails e and e.message.contains("has happened")
    expect deliver(admin, "ann", cloud, "0027-03-01") fails e and e.message == "Check the year."
    _ = deliver(admin, "ann", cloud, "2027-03-01")
    expect deliver(admin, "ANN", cloud, "2027-03-01") fails e
      and e.message == "Order N-ann is already recorded."
    expect deliver(joined("bo"), "bo", cloud, "2027-03-01") fails e and e.kind is :forbidden
  })
}

test "three people record the same order at once, and it's counted once" with scenarios {
  play(() => {
    simulate(only: [], () => {
      (admin, cloud) = open_shop()
      recording = Server.deliveries.record(delivery_to("ann", cloud, "2027-03-01"))
      replies = tasks.map_index(3, _ => admin.post_call(recording))
      expect replies.count(reply => reply.status() == 200) == 1
      expect delivery_count(admin) == 1
    })
  })
}

test "a model can't be removed once it has a delivery, even from an old screen" with scenarios {
  play(() => {
    (admin, cloud) = open_shop()
    unused = copy admin.send(Server.models.list())[0]
    _ = deliver(admin, "ann", cloud, "2027-03-01")
    expect admin.send(Server.models.remove(Seen.of(unused))) fails e
      and e.message == "Cloud has deliveries, so it stays in the results."
  })
}

test "today is the date in the company's time zone" with scenarios {
  play_in("Pacific/Honolulu", () => {
    (admin, cloud) = open_shop()
    expect admin.send(Server.deliveries.today()) == day("2027-02-28")
    expect deliver(admin, "ann", cloud, "2027-03-01") fails e and e.message.contains("has happened")
  })
}
