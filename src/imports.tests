import calls { Edit }
import tasks
import time
import extra/data_table { Query }
import server/scenarios { TestClient, anonymous, checkpoint, count_writes_containing, wait }
import ../share/counting { Tally }
import ../share/figures
import ./deliveries { Delivery, DeliveryPage }
import ./import_list
import ./main { play }
import ./models
import ./removals
import ./trial { Source }
import ./helpers/accounts { joined, signed_in }
import ./helpers/files { bo_has_a_problem, file_of, six_problems, week, week_saved_again }
import ./helpers/importing {
  confirming, entries, import_text, imported, preview_of, remarks_in, type_in_1004,
}
import ./helpers/trials {
  correct_with, day, deliver, delivery_count, delivery_to, id_of_order, open_with_sam,
  page_of_order, rate, reassign, remove_delivery, send_back, stage_results, take_back_return,
  tallies,
}

fn week_pages(staff: TestClient) -> List<DeliveryPage> {
  ["1001", "1002", "1003", "1004"].map(order => page_of_order(staff, order))
}

test "a preview counts the rows, and saves and sends nothing" with scenarios {
  play(() => {
    ((sam, _, _), since) = (open_with_sam(), checkpoint())
    shown = preview_of(sam, week)
    expect shown.counts == Counts { new_deliveries: 4, past_night_13: 1, with_return: 2, due: 1 }
    expect shown.remarks.is_empty()
    wait(1h)
    expect delivery_count(sam) == 0 and since.outgoing_calls("MAIL").is_empty()
    expect count_writes_containing("Ann Lee") == 0 and count_writes_containing("week.csv") == 0
  })
}

test "a file may have 5 MB, and no more" with scenarios {
  set_time_limit(2m)
  play(() => {
    (sam, _, _) = open_with_sam()
    padded = week + " ".repeat(5_000_000 - week.size)
    expect preview_of(sam, padded).counts.new_deliveries == 4
    expect preview_of(sam, padded + " ") fails e and e.message == "That file is too large."
  })
}

test "what's imported is counted, noted and listed" with scenarios {
  play(() => {
    (sam, _, _) = open_with_sam()
    source = Source.by_import(imported(sam, week))
    [week_stage, month, _] = stage_results(sam) else never
    expect (week_stage.tally, month.tally) == (Tally { silent: 1 }, Tally { returned: 1 })
    for stage in [week_stage, month] { expect stage.to_come == 3 and stage.returned_early == 1 }

    pages = week_pages(sam)
    expect pages.map(it => it.shown.returned?.reason) == [none, :too_firm, :other, none]
    expect pages[1].shown.delivery.name == "Ray, Bo"
    expect pages[1].history.map(line => (copy line.added.by, line.event, line.source))
      == [("sam", :delivered, source), ("sam", :returned(day("2027-02-05")), source)]

    [entry] = sam.send(Server.import_list.page(Query {})).rows else never
    expect (entry.confirmed.by, time.date(entry.confirmed.at), entry.file_name)
      == ("sam", day("2027-03-01"), "week.csv")
    expect entries(sam) == [(4, 2, 0)]
  })
}

test "an imported delivery is emailed as a typed one is, and not while it has a return"
    with scenarios {
  play(() => {
    ((sam, _, _), since) = (open_with_sam(), checkpoint())
    import_text(sam, week)

    // Di's goes at 9:00 on March 7.
    for (pause, to_di) in [(1m, 0), (24h * 6 - 10m, 0), (20m, 1)] {
      wait(pause)
      expect ["ann", "bo", "cy", "di"].map(it => since.outgoing_calls("MAIL {it}@example.com").size)
        == [1, 0, 0, to_di]
    }
  })
}

test "the same rows again record nothing, and the file isn't kept" with scenarios {
  play(() => {
    (sam, _, _) = open_with_sam()
    import_text(sam, week)
    (pages, shown) = (week_pages(sam), preview_of(sam, week_saved_again))
    expect shown.counts == Counts { already_recorded: 4 } and shown.remarks.is_empty()
    expect sam.send(confirming(week_saved_again, shown)) fails e and e.message == shown.obstacle
    expect week_pages(sam) == pages and entries(sam) == [(4, 2, 0)]
    expect count_writes_containing("Ann Lee") > 0 and count_writes_containing("Changed mind") == 0
  })
}

test "a later file adds its returns, and all that's saved stays" with scenarios {
  play(() => {
    (at_first, _, _) = open_with_sam()
    import_text(at_first, week)
    joined("ann").send(rate(id_of_order(at_first, "1001"), :week, :very_happy))
    reassign(at_first, id_of_order(at_first, "1004"), "di.fox")
    wait(48h)

    sam = signed_in("sam")
    later = week
      .replace("2027-02-22,,", "2027-02-22,2027-03-02,")
      .replace("2027-02-05,too firm", ",")
      .replace("2027-02-28,,", "2027-02-28,2027-03-03,")
      .replace("2027-02-27", "2027-02-28")
    expect preview_of(sam, later).counts == Counts { new_returns: 2, already_recorded: 2 }
    [cy, di] = remarks_in(sam, later) else panic("there should be two")
    expect cy.starts_with("4 warning: The return's date")
      and di.starts_with("5 warning: The address")
    import_text(sam, later)

    pages = week_pages(sam)
    expect pages.map(it => it.shown.returned?.day)
      == ["2027-03-02", "2027-02-05", "2027-02-27", "2027-03-03"].map(it => some(day(it)))
    expect pages[0].shown.returned?.reason == :other
    expect "{pages[3].shown.delivery.email}" == "di.fox@example.com"
    expect pages[3].history.map(line => line.source is :by_import(_)) == [true, false, true]
    expect pages[0].course.steps[0].answer?.rating == :very_happy
    expect entries(sam) == [(0, 2, 0), (4, 2, 0)]

    wait(24h * 5)
    tally = tallies(signed_in("sam"))[0]
    expect tally == Tally { silent: 1, returned: 2 } and figures.satisfaction(tally) == "0% to 34%"
  })
}

test "rows with problems are left out, and no model is created" with scenarios {
  play(() => {
    (sam, _, _) = open_with_sam()
    import_text(sam, six_problems())
    expect sam.send(Server.models.list()).map(it => (copy it.name, it.deliveries)) == [("Cloud", 1)]
    expect page_of_order(sam, "A-").shown.delivery.order == "A-2" and entries(sam) == [(1, 0, 6)]
  })
}

test "nothing is imported if a return would be left out" with scenarios {
  play(() => {
    (sam, _, _) = open_with_sam()
    expect import_text(sam, bo_has_a_problem()) fails e and e.message.contains("file is mended")
    expect delivery_count(sam) == 0 and entries(sam).is_empty()
  })
}

test "what staff have undone can be imported again, and stays among the removed" with scenarios {
  play(() => {
    (sam, _, _) = open_with_sam()
    import_text(sam, week)
    remove_delivery(sam, id_of_order(sam, "1004"))
    take_back_return(sam, id_of_order(sam, "1003"))
    expect preview_of(sam, week).counts
      == Counts { new_deliveries: 1, new_returns: 1, already_recorded: 2 }
    expect remarks_in(sam, week) == [
      "4 warning: A return was taken back on this order, and this records one again.",
      "5 warning: A delivery with this order number was removed, and this records it again.",
    ]
    import_text(sam, week)
    expect delivery_count(sam) == 4 and entries(sam) == [(1, 1, 0), (4, 2, 0)]
    expect sam.send(Server.removals.page(Query {})).rows.map(row => row.order) == ["1004"]
  })
}

test "only staff can preview, import or see the list" with scenarios {
  play(() => {
    (sam, _, _) = open_with_sam()
    shown = preview_of(sam, week)
    for (outsider, kind) in [
      (joined("ann"), calls.CallErrorKind.forbidden),
      (anonymous(), calls.CallErrorKind.signed_out),
    ] {
      expect preview_of(outsider, week) fails e and e.kind == kind
      expect outsider.send(confirming(week, shown)) fails e and e.kind == kind
      expect entries(outsider) fails e and e.kind == kind
    }

    expect delivery_count(sam) == 0
  })
}

// ## Between a preview and its confirmation

fn is_stale(staff: TestClient, text: Str, shown: Preview) -> Bool {
  staff.send(confirming(text, shown)) catch e {
    expect e.code == "stale_preview"
    return true
  }

  false
}

test "typing in one of a file's orders stops its import, and typing in another doesn't"
    with scenarios {
  play(() => {
    (sam, admin, cloud) = open_with_sam()
    first = preview_of(sam, week)
    _ = type_in_1004(admin, cloud)
    expect is_stale(sam, week, first) and delivery_count(sam) == 1 and entries(sam).is_empty()

    second = preview_of(sam, week)
    expect (second.counts.new_deliveries, second.counts.already_recorded) == (3, 1)
    other = Delivery { ..delivery_to("ed", cloud, "2027-02-28"), order: "2000" }
    _ = admin.send(Server.deliveries.record(other))
    expect not is_stale(sam, week, second)
    expect delivery_count(sam) == 5 and entries(sam) == [(3, 2, 0)]
  })
}

table Meanwhile         | stops_it: Bool {
  model_added           | false
  model_names_swapped   | true
  untouched_renamed     | false
  untouched_returned    | false
  untouched_removed     | true
  returning_answered    | false
  returning_returned    | true
  returning_redated     | true
  returning_replaced    | true
  new_order_was_removed | true
  one_midnight          | false
  questionnaire_opened  | true
}

test "an import is stopped by just the changes that bear on what it records" with scenarios {
  set_time_limit(2m)
  play(() => {
    ((sam, admin, cloud), change) = (open_with_sam(), Meanwhile.all[each(0..Meanwhile.all.size)])
    (returning, untouched) =
      (deliver(sam, "ann", cloud, "2027-02-22"), deliver(sam, "bo", cloud, "2027-02-22"))
    text = file_of([
      "N-ann,ann,ann@example.com,Cloud,2027-02-22,2027-02-28,",
      "N-bo,bo,bo@example.com,Cloud,2027-02-22,,",
      "N-cy,cy,cy@example.com,Cloud,2027-02-24,,",
    ])

    shown = preview_of(sam, text)
    match change {
      :model_added => { _ = admin.send(Server.models.add("Dune")) }
      :model_names_swapped => {
        _ = admin.send(Server.models.rename(cloud, Edit.of("Cloud", "Reed")))
        other = admin.send(Server.models.add("Cloud"))
        for id in [returning, untouched] {
          correct_with(admin, id, it => { it.model_id = other })
        }
      }
      :untouched_renamed => correct_with(admin, untouched, it => { it.name = "Bo Ray" })
      :untouched_returned => send_back(admin, untouched, "2027-03-01")
      :untouched_removed => remove_delivery(admin, untouched)
      :returning_answered => joined("ann").send(rate(returning, :week, :very_unhappy))
      :returning_returned => send_back(admin, returning, "2027-02-28", reason: :other)
      :returning_redated =>
        correct_with(admin, returning, it => { it.delivered_on = day("2027-02-01") })
      :returning_replaced => {
        correct_with(admin, returning, it => { it.order = "1042" })
        _ = deliver(admin, "ann", cloud, "2027-02-22")
      }
      :new_order_was_removed => remove_delivery(admin, deliver(admin, "cy", cloud, "2027-02-24"))
      :one_midnight => wait(24h)
      :questionnaire_opened => wait(48h)
    }

    expect is_stale(signed_in("sam"), text, shown) == change.stops_it
    expect entries(signed_in("sam")) == if change.stops_it { [] } else { [(1, 1, 0)] }
  })
}

test "a preview doesn't let in another file" with scenarios {
  play(() => {
    (sam, _, _) = open_with_sam()
    (was, now) =
      each(("Ann Lee", "Ann Li"), ("di@", "dee@"), ("too firm", "too soft"), ("02-27", "02-26"))
    expect is_stale(sam, week.replace(was, now), preview_of(sam, week))
  })
}

test "two people confirm the same file at once, and it's imported once" with scenarios {
  play(() => {
    (sam, admin, _) = open_with_sam()
    staff = [copy sam, admin]
    requests = staff.map(person => confirming(week, preview_of(person, week)))
    statuses =
      simulate(only: [], () => tasks.map_index(2, i => staff[i].post_call(requests[i]).status()))
    expect statuses.sorted() == [200, 400]
    expect delivery_count(sam) == 4 and entries(sam) == [(4, 2, 0)]
  })
}

test "whatever fails, an import saves all of its rows and its entry, or nothing" with scenarios {
  set_time_limit(5m)
  play(() => {
    (sam, _, _) = open_with_sam()
    (request, same_call) =
      (confirming(week, preview_of(sam, week)), sam.with_header("idempotency-key", "k1"))
    is_acknowledged = simulate(() => same_call.post_call(request).end is :status(200))
    saved = (delivery_count(sam), entries(sam))
    expect saved == (4, [(4, 2, 0)]) or (saved == (0, []) and not is_acknowledged)

    // The page sends it again if it had no reply.
    same_call.send(request)
    expect delivery_count(sam) == 4 and entries(sam) == [(4, 2, 0)]
    expect week_pages(sam).map(it => it.history.size) == [1, 2, 2, 1]
  })
}
