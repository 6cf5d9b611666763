import email { Email }
import tasks
import extra/data_table { Query }
import server/scenarios { TestClient, anonymous, as_user, checkpoint, wait }
import ../share/questions { Rating }
import ./account
import ./deliveries
import ./main { play, play_in }
import ./people
import ./helpers/accounts {
  code_to_join, id_of, invited, joined, post_join, send_invitation, signed_in,
}
import ./helpers/trials { day, deliver, delivery_to, open_shop, rate, send_back }

fn rating_at(customer: TestClient, stage: Stage) -> Rating? {
  customer.send(Server.survey.mine())[0].steps[Int(stage)].answer?.rating
}

test "each questionnaire is taken on its first and last nights, and not a day outside them"
    with scenarios {
  play(() => {
    ((admin, cloud), ann) = (open_shop(), joined("ann"))
    windows = [(Stage.week, 7, 13), (Stage.month, 30, 43), (Stage.three_months, 90, 100)]
    for night in [0, 6, 7, 13, 14, 29, 30, 43, 44, 89, 90, 100, 101] {
      delivered_on = day("2027-03-01").plus_days(-night) else never
      delivery = delivery_to("ann", cloud, "{delivered_on}")
      id = admin.send(Server.deliveries.record(deliveries.Delivery {
        ..delivery,
        order: "{night}",
      }))

      for (stage, first, last) in windows {
        reply = ann.post_call(rate(id, stage, :very_happy))
        expect (reply.status() == 200) == (first <= night <= last)
        expect reply.contains("isn't open yet") == (night < first)
        expect reply.contains("has closed") == (night > last)
      }
    }
  })
}

test "a window closes at the company's midnight" with scenarios {
  // It's just after 18:00 in Tokyo, on night 13.
  play_in("Asia/Tokyo", () => {
    ((admin, cloud), ann, bo) = (open_shop(), joined("ann"), joined("bo"))
    anns = deliver(admin, "ann", cloud, "2027-02-16")
    bos = deliver(admin, "bo", cloud, "2027-02-16")
    wait(355m)
    ann.send(rate(anns, :week, :very_happy))
    wait(5m)
    expect bo.send(rate(bos, :week, :very_happy)) fails e and e.message.contains("has closed")
  })
}

test "nobody else can see a customer's trial as their own, or answer for it" with scenarios {
  play(() => {
    ((admin, cloud), ann, bo) = (open_shop(), joined("ann"), joined("bo"))
    id = deliver(admin, "ann", cloud, "2027-02-22")
    for other in [bo, admin] {
      expect other.send(Server.survey.mine()).is_empty()
      expect other.send(rate(id, :week, :very_happy)) fails e and e.kind is :not_found
    }

    expect anonymous().send(rate(id, :week, :very_happy)) fails e and e.kind is :signed_out
    expect rating_at(ann, :week) is none
  })
}

test "a customer finds their trial whether they join later or are invited" with scenarios {
  play(() => {
    (admin, cloud) = open_shop()
    id = deliver(admin, "ann", cloud, "2027-02-22")
    ann = if each(true, false) { joined("ANN") } else { invited("ann").0 }
    ann.send(rate(id, :week, :fairly_unhappy))
    expect rating_at(ann, :week) == :fairly_unhappy
  })
}

test "a trial stays with its address when an invitation is repeated, or withdrawn" with scenarios {
  play(() => {
    (admin, cloud) = open_shop()
    id = deliver(admin, "ann", cloud, "2027-02-22")
    admin.send(Server.people.invite("Anne", "ann@example.com", :customer))
    wait(1m)
    is_withdrawn = each(true, false)
    if is_withdrawn { admin.send(Server.people.withdraw(id_of(admin, "ann"))) }
    ann = if is_withdrawn { joined("ann") } else { invited("ann").0 }
    ann.send(rate(id, :week, :fairly_unhappy))
    expect rating_at(ann, :week) == :fairly_unhappy
  })
}

test "a returned mattress gets no more answers, and keeps the one that it has" with scenarios {
  play(() => {
    ((admin, cloud), ann) = (open_shop(), joined("ann"))
    id = deliver(admin, "ann", cloud, "2027-02-16")
    ann.send(rate(id, :week, :very_unhappy))
    send_back(admin, id, "2027-03-01")
    wait(408h)
    again = signed_in("ann")
    expect again.send(rate(id, :month, :very_happy)) fails e and e.message.contains("been returned")
    expect rating_at(again, :week) == :very_unhappy
  })
}

test "of two answers that are sent at once, one is kept and the other is told" with scenarios {
  play(() => {
    simulate(only: [], () => {
      ((admin, cloud), ann) = (open_shop(), joined("ann"))
      id = deliver(admin, "ann", cloud, "2027-02-22")
      ratings = [Rating.very_happy, Rating.very_unhappy]
      replies = tasks.map_index(2, i => ann.post_call(rate(id, :week, ratings[i])))
      winner = replies.find_where(reply => reply.status() == 200) else panic("one succeeds")
      expect replies[1 - winner].contains("already answered")
      expect rating_at(ann, :week) == ratings[winner]
    })
  })
}

test "an answer is saved once, even if the server crashes or its disk fails" with scenarios {
  play(() => {
    ((admin, cloud), ann) = (open_shop(), joined("ann"))
    id = deliver(admin, "ann", cloud, "2027-02-22")
    same_call = ann.with_header("idempotency-key", "first-answer")
    _ = simulate(() => same_call.post_call(rate(id, :week, :fairly_happy)))
    same_call.send(rate(id, :week, :fairly_happy))
    expect rating_at(ann, :week) == :fairly_happy
  })
}

type Prelude = invite | withdraw | disable | enable | wait_a_week
type Preludes = List<Prelude> where it.size <= 6

test "whatever staff did first, a customer who isn't disabled can join and answer" (
  preludes: Preludes,
) with scenarios {
  set_time_limit(5m)
  play(() => {
    var is_invited = false, is_disabled = false
    for prelude in preludes {
      admin = signed_in("admin")
      match prelude {
        :invite if not is_disabled => {
          send_invitation(admin, "ann", :customer)
          is_invited = true
        }
        :withdraw if is_invited => {
          admin.send(Server.people.withdraw(id_of(admin, "ann")))
          (is_invited, is_disabled) = (false, false)
        }
        :disable | :enable if is_invited => {
          is_disabled = prelude is :disable
          _ = admin.send(Server.people.set_disabled(id_of(admin, "ann"), is_disabled))
        }
        :wait_a_week => wait(24h * 7 + 1h)
        else => {}
      }
    }

    // This lets any invitation arrive, so that it isn't taken for the code.
    wait(1m)
    expect (post_join("ann", code_to_join("ann")).status() == 200) == not is_disabled
    if is_disabled { return }

    (admin, cloud) = open_shop()
    week_ago = admin.send(Server.deliveries.today()).plus_days(-7) else never
    signed_in("ann").send(rate(deliver(admin, "ann", cloud, "{week_ago}"), :week, :very_unhappy))
  })
}

test "a customer who was invited on the day of delivery can join when the first mail comes"
    with scenarios {
  play(() => {
    (admin, cloud) = open_shop()
    id = deliver(admin, "ann", cloud, "2027-03-01")
    send_invitation(admin, "ann", :customer)
    wait(24h * 7 + 1h)
    expect joined("ann").send(rate(id, :week, :fairly_unhappy)) succeeds
  })
}

// Joins as `typed`, and returns them with the address that their code was sent to.
fn joined_as(typed: Str) -> (TestClient, Text) {
  since = checkpoint()
  anonymous().send(Server.account.join("Ann", typed, "a-password", none))
  wait(10s)
  [sent] = since.outgoing_calls("MAIL") else panic("one code is sent")
  joining = Server.account.join("Ann", typed, "a-password", sent.body.lines()[0])
  (as_user("ann").with_login(anonymous().post_call(joining)), sent.text.words().list()[1])
}

fn deliver_to(address: Str) -> Text {
  (admin, cloud) = open_shop()
  email = Email.read(address) else panic("not an address")
  delivery = delivery_to("ann", cloud, "2027-02-22")
  admin.send(Server.deliveries.record(deliveries.Delivery { ..delivery, email }))
}

test "a customer whose domain has an accent finds their mattress" with scenarios {
  play(() => {
    // Some browsers send the first form for the second, and a delivery only takes that one.
    (ann, _) = joined_as("ann@müller.example")
    expect ann.send(rate(deliver_to("ann@xn--mller-kva.example"), :week, :very_unhappy)) succeeds
  })
}

test "however an address is spelled, its account has the mattresses of the mailbox that it reaches"
    with scenarios {
  play(() => {
    local_part = each("kim", "KIM", "kim+1", "\u{212A}im")
    domain = each(
      "xn--mller-kva.example",
      "XN--MLLER-KVA.example",
      "müller.example",
      "MÜLLER.example",
      "mu\u{308}ller.example",
      "muller.example",
    )

    (customer, mailbox) = joined_as("{local_part}@{domain}")
    _ = deliver_to("kim@xn--mller-kva.example")
    expect customer.send(Server.survey.mine()).size == Int(mailbox == "kim@xn--mller-kva.example")
  })
}

test "however a disabled account's address is spelled, its mailbox gets no questionnaire"
    with scenarios {
  play(() => {
    _ = joined_as(each("KIM@xn--mller-kva.example", "kim@müller.example", "kim@MÜLLER.example"))
    (admin, since) = (signed_in("admin"), checkpoint())
    kim = copy admin.send(Server.people.list(Query { search: "kim" })).rows[0]
    _ = admin.send(Server.people.set_disabled(kim.id, true))
    _ = deliver_to("kim@xn--mller-kva.example")
    wait(24h)
    expect since.outgoing_calls("MAIL").is_empty()
    _ = admin.send(Server.people.set_disabled(kim.id, false))
    wait(1h)
    expect since.outgoing_calls("MAIL").size == 1
  })
}

test "a disabled customer can't get back in by another spelling of their address" with scenarios {
  play(() => {
    (first, second) = each(
      ("kim@xn--mller-kva.example", "kim@müller.example"),
      ("kim@müller.example", "kim@xn--mller-kva.example"),
    )

    (_, admin) = (joined_as(first), signed_in("admin"))
    kim = copy admin.send(Server.people.list(Query { search: "kim" })).rows[0]
    _ = admin.send(Server.people.set_disabled(kim.id, true))
    since = checkpoint()
    anonymous().send(Server.account.join("Kim", second, "a-password", none))
    wait(10s)
    code = copy since.outgoing_calls("MAIL")[0].body.lines()[0]
    expect anonymous().send(Server.account.join("Kim", second, "a-password", code)) fails e
      and e.kind is :forbidden
    expect admin.send(Server.people.invite("Kim", second, :customer)) fails e
      and e.kind is :forbidden
  })
}
