import server/scenarios { Checkpoint, checkpoint, kill, set_peer, start, wait }
import ./account { joined }
import ./corrections { correct_with, reassign }
import ./deliveries { day, deliver, open_shop, seen_now }
import ./main { play, play_in }
import ./returns { send_back }
import ./survey { rate }

fn letters_to(name: Str, since: Checkpoint) -> List<Text> {
  since.outgoing_calls("MAIL {name}@example.com").map(call => call.body)
}

test "a customer gets one mail for each window, on its first morning" with scenarios {
  // 09:00 in Berlin is 08:00 UTC, so an hour less than a day from now.
  play_in("Europe/Berlin", () => {
    ((admin, cloud), since) = (open_shop(), checkpoint())
    _ = deliver(admin, "ann", cloud, "2027-02-23")
    wait(22h + 55m)
    expect letters_to("ann", since).is_empty()
    wait(10m)
    expect letters_to("ann", since).size == 1
    kill()
    start([])
    wait(24h * 120)
    [week, month, three_months] = letters_to("ann", since) else panic("there should be three")
    expect week.contains("your Cloud?") and week.contains("https://app.example")
    expect week.contains("Monday, March 8") and month.contains("Wednesday, April 7")
    expect three_months.contains("Thursday, June 3")
  })
}

test "nobody is asked once they've answered or returned, or for a removed delivery" with scenarios {
  play_in("America/Chicago", () => {
    ((admin, cloud), ann) = (open_shop(), joined("ann"))
    since = checkpoint()
    [anns, bos, cys, _] =
      ["ann", "bo", "cy", "di"].map(name => deliver(admin, name, cloud, "2027-02-23")) else never
    send_back(admin, bos, "2027-03-01")
    admin.send(Server.corrections.remove(seen_now(admin, cys)))

    // Ann answers in the night, before her mail would go.
    wait(23h)
    ann.send(rate(anns, :week, :very_unhappy))
    wait(24h)
    expect ["ann", "bo", "cy", "di"].map(name => letters_to(name, since).size) == [0, 0, 0, 1]
  })
}

test "a correction that makes a questionnaire due sends its mail at once" with scenarios {
  play(() => {
    ((admin, cloud), since) = (open_shop(), checkpoint())
    id = deliver(admin, "amy", cloud, "2027-03-01")
    correct_with(admin, id, it => { it.delivered_on = day("2027-02-20") })
    wait(1m)
    reassign(admin, id, "ann")
    wait(1m)
    correct_with(admin, id, it => { it.name = "Ann Lee" })
    wait(1m)
    expect letters_to("amy", since).size == 1 and letters_to("ann", since).size == 1
  })
}

test "a mail waits for the relay for as long as its window is open" with scenarios {
  play(() => {
    (admin, cloud) = open_shop()
    set_peer("smtp", each(:down, :status(550)))
    _ = deliver(admin, "ann", cloud, "2027-01-30")
    wait(24h * 12)
    since = checkpoint()
    set_peer("smtp", :ok)
    wait(2h)
    expect letters_to("ann", since).size == 1
  })
}

test "a customer is still asked if a mistaken return is taken back" with scenarios {
  play(() => {
    ((admin, cloud), since) = (open_shop(), checkpoint())
    id = deliver(admin, "ann", cloud, "2027-02-23")
    wait(8h)
    send_back(admin, id, "2027-03-01")
    wait(18h)
    expect letters_to("ann", since).is_empty()
    admin.send(Server.returns.take_back(seen_now(admin, id)))
    wait(1h)
    expect letters_to("ann", since).size == 1
  })
}

test "a correction while the relay is down doesn't double the mail" with scenarios {
  play(() => {
    ((admin, cloud), since) = (open_shop(), checkpoint())
    set_peer("smtp", :down)
    id = deliver(admin, "amy", cloud, "2027-01-30")
    wait(1m)
    reassign(admin, id, "ann")
    wait(1m)
    set_peer("smtp", :ok)
    wait(2h)
    expect letters_to("amy", since).is_empty() and letters_to("ann", since).size == 1
  })
}
