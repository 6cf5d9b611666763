import server/scenarios { kill, start, wait }
import ./deliveries
import ./main { play, play_in }
import ./results
import ./helpers/accounts { joined, signed_in }
import ./helpers/trials { day, deliver, open_shop, rate }

test "the zone is kept through a restart, unless its setting changes" with scenarios {
  play_in("Pacific/Honolulu", () => {
    (setting, today) = each(("", "2027-02-28"), ("Asia/Tokyo", "2027-03-01"))
    kill()
    start(["TIME_ZONE={setting}"])
    expect signed_in("admin").send(Server.deliveries.today()) == day(today)
  })
}

test "a window closes at midnight by summer time, once the clocks have gone forward"
    with scenarios {
  // Night 13 is March 14, which has 23 hours in Chicago, and ends at 05:00 UTC.
  play_in("America/Chicago", () => {
    ((admin, cloud), _, _) = (open_shop(), joined("ann"), joined("bo"))
    [anns, bos] = ["ann", "bo"].map(name => deliver(admin, name, cloud, "2027-03-01")) else never
    wait(24h * 13 + 19h + 55m)
    signed_in("ann").send(rate(anns, :week, :very_happy))
    wait(5m)
    expect signed_in("bo").send(rate(bos, :week, :very_happy)) fails e
      and e.message.contains("has closed")
  })
}

test "a restart in a zone where it's still yesterday doesn't reopen a window" with scenarios {
  // It's March 1 in UTC, and February 28 in Honolulu for another hour.
  play(() => {
    ((admin, cloud), ann, bo) = (open_shop(), joined("ann"), joined("bo"))
    (anns, bos) =
      (deliver(admin, "ann", cloud, "2027-02-15"), deliver(admin, "bo", cloud, "2027-02-16"))
    counted = admin.send(Server.results.overview(false))
    expect counted[0].by_stage[0].tally.silent == 1

    kill()
    start(["TIME_ZONE=Pacific/Honolulu"])
    expect ann.send(rate(anns, :week, :very_happy)) fails e and e.message.contains("has closed")
    expect admin.send(Server.results.overview(false)) == counted

    // Bo's window is still open, so it lasts until midnight in the new zone.
    wait(24h)
    bo.send(rate(bos, :week, :very_happy))
    wait(1h)
    expect admin.send(Server.deliveries.today()) == day("2027-03-02")
  })
}
