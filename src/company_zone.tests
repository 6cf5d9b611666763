import server/scenarios { kill, start, wait }
import ./account { joined, signed_in }
import ./deliveries { day, deliver, open_shop }
import ./main { play_in }
import ./survey { rate }

test "the zone is kept through a restart, unless its setting changes" with scenarios {
  play_in("Pacific/Honolulu", () => {
    (setting, today) = each(("", "2027-02-28"), ("Asia/Tokyo", "2027-03-01"))
    kill()
    start(["TIME_ZONE={setting}"])
    expect signed_in("admin").send(Server.deliveries.today()) == day(today)
  })
}

test "a window closes at midnight by summer time, once the clocks have gone forward"
    with scenarios {
  // Night 13 is March 14, which has 23 hours in Chicago, and ends at 05:00 UTC.
  play_in("America/Chicago", () => {
    ((admin, cloud), _, _) = (open_shop(), joined("ann"), joined("bo"))
    [anns, bos] = ["ann", "bo"].map(name => deliver(admin, name, cloud, "2027-03-01")) else never
    wait(24h * 13 + 19h + 55m)
    signed_in("ann").send(rate(anns, :week, :very_happy))
    wait(5m)
    expect signed_in("bo").send(rate(bos, :week, :very_happy)) fails e
      and e.message.contains("has closed")
  })
}
