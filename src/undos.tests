import calls
import tasks
import extra/data_table { Query }
import server/scenarios { TestClient, anonymous, checkpoint, wait }
import ../share/counting { Tally }
import ./deliveries { Delivery }
import ./main { play }
import ./removals
import ./helpers/accounts { joined, signed_in }
import ./helpers/files { more, week }
import ./helpers/importing {
  entries, import_text, imported, preview_of, question_about, type_in_1004, undo, undoing, undone,
}
import ./helpers/trials {
  correct_with, day, deliver, delivery_to, id_of_order, open_with_sam, orders, page_of_order, rate,
  remove_delivery, send_back, stage_results, take_back_return,
}

// The deliveries and returns that would go, and then those that would be kept.
fn numbers(staff: TestClient, import_id: Str) -> ((Int, Int), (Int, Int)) {
  Question { undone, kept, .. } = question_about(staff, import_id)
  ((undone.deliveries, undone.returns), (kept.deliveries, kept.returns))
}

test "an undo takes what's left of its import, even if that was corrected" with scenarios {
  play(() => {
    (sam, admin, cloud) = open_with_sam()
    id = imported(sam, week)
    expect question_about(admin, id).file_name == "week.csv"
    expect numbers(admin, id) == ((4, 2), (0, 0))

    correct_with(sam, id_of_order(sam, "1001"), it => { it.order = "1001-A" })
    take_back_return(sam, id_of_order(sam, "1003"))
    remove_delivery(sam, id_of_order(sam, "1004"))
    _ = type_in_1004(sam, cloud)
    expect numbers(sam, id) == ((3, 1), (0, 0))
    undo(sam, id)
    expect orders(sam) == ["1004"] and undone(sam) == ["sam 3 1"]
  })
}

test "a return that was recorded again isn't the import's, and keeps its delivery" with scenarios {
  play(() => {
    (sam, _, _) = open_with_sam()
    id = imported(sam, week)
    take_back_return(sam, id_of_order(sam, "1003"))
    if each(true, false) {
      send_back(sam, id_of_order(sam, "1003"), "2027-02-27", reason: :other)
    } else {
      expect numbers(sam, imported(sam, week)) == ((0, 1), (0, 0))
    }

    expect numbers(sam, id) == ((3, 1), (1, 0))
    cys = page_of_order(sam, "1003")
    undo(sam, id)
    expect orders(sam) == ["1003"] and page_of_order(sam, "1003") == cys
  })
}

test "an answer keeps a delivery, and so does a day once its questionnaire has opened"
    with scenarios {
  play(() => {
    (sam, _, _) = open_with_sam()
    (id, has_answered) = (imported(sam, week), each(false, true))
    if has_answered {
      joined("ann").send(rate(id_of_order(sam, "1001"), :week, :very_unhappy))
    }

    wait(24h - 1m)
    expect numbers(sam, id) == if has_answered { ((3, 2), (1, 0)) } else { ((4, 2), (0, 0)) }
    wait(1m)
    expect numbers(sam, id) == ((1, 0), (3, 2))

    // Di's opens on March 7.
    wait(24h * 4 + 14h)
    expect numbers(signed_in("sam"), id) == ((1, 0), (3, 2))
    wait(1h)
    expect numbers(signed_in("sam"), id) == ((0, 0), (4, 2))
  })
}

test "only staff can see the question, or undo an import" with scenarios {
  play(() => {
    (sam, _, _) = open_with_sam()
    id = imported(sam, week)
    for (outsider, kind) in [
      (joined("ann"), calls.CallErrorKind.forbidden),
      (anonymous(), calls.CallErrorKind.signed_out),
    ] {
      expect question_about(outsider, id) fails e and e.kind == kind
      expect outsider.send(undoing(sam, id)) fails e and e.kind == kind
    }

    expect orders(sam).size == 4 and undone(sam) == [""]
    expect question_about(sam, "a-guess") fails e and e.kind is :not_found
  })
}

test "what's undone is in no count, is listed as removed, and gets no more mail" with scenarios {
  play(() => {
    (sam, _, _) = open_with_sam()
    id = imported(sam, week)
    wait(10m)
    since = checkpoint()
    undo(sam, id)
    expect orders(sam).is_empty() and entries(sam) == [(4, 2, 0)] and undone(sam) == ["sam 4 2"]
    for stage in stage_results(sam) { expect stage.tally == Tally {} and stage.to_come == 0 }

    removed = sam.send(Server.removals.page(Query {})).rows
    expect removed.map(it => "{it.order} {it.removed.by} {it.had_return}").sorted()
      == ["1001 sam false", "1002 sam true", "1003 sam true", "1004 sam false"]
    wait(24h * 100)
    expect since.outgoing_calls("MAIL").is_empty()
  })
}

test "if an import only added a return, its delivery stays" with scenarios {
  play(() => {
    (sam, admin, cloud) = open_with_sam()
    typed = Delivery { ..delivery_to("ann", cloud, "2027-02-22"), name: "Ann Lee", order: "1001" }
    _ = admin.send(Server.deliveries.record(typed))
    id = imported(sam, week.replace("2027-02-22,,", "2027-02-22,2027-02-28,"))
    undo(admin, id)
    expect entries(sam) == [(3, 3, 0)] and undone(sam) == ["Admin 3 3"] and orders(sam) == ["1001"]

    anns = page_of_order(sam, "1001")
    expect anns.shown.returned is none and anns.course.steps[0].reached is :due
    expect anns.history.map(it => (copy it.added.by, it.event, it.source)) == [
      ("Admin", :delivered, :by_hand),
      ("sam", :returned(day("2027-02-28")), :by_import(id)),
      ("Admin", :return_taken_back, :by_undo),
    ]
  })
}

test "an undo leaves other imports alone, and happens once, though its file can be imported again"
    with scenarios {
  play(() => {
    (sam, _, _) = open_with_sam()
    (id, _) = (imported(sam, week), imported(sam, more()))
    (eves, request) = (page_of_order(sam, "2000"), undoing(sam, id))
    expect sam.send(request).kept == Amounts {}
    expect orders(sam) == ["2000"] and page_of_order(sam, "2000") == eves
    expect preview_of(sam, week).counts.new_deliveries == 4
    import_text(sam, week)

    expect question_about(sam, id) fails e and e.message == "That import has already been undone."
    expect sam.send(request) fails e and e.message == "That import has already been undone."
    expect orders(sam).size == 5 and undone(sam) == ["", "", "sam 4 2"]
  })
}

test "if there's nothing to undo, nothing is saved" with scenarios {
  play(() => {
    (sam, _, _) = open_with_sam()
    id = imported(sam, more())
    remove_delivery(sam, id_of_order(sam, "2000"))
    expect numbers(sam, id) == ((0, 0), (0, 0))
    expect undo(sam, id) fails e and e.message == "There's nothing to undo."
    expect undone(sam) == [""]
  })
}

test "an undo doesn't take out an unhappy answer or a day-old return" with scenarios {
  play(() => {
    (sam, _, _) = open_with_sam()
    id = imported(sam, week)
    joined("ann").send(rate(id_of_order(sam, "1001"), :week, :very_unhappy))
    wait(24h)
    kept: List<Text> = ["1001", "1002", "1003"]
    pages = kept.map(order => page_of_order(sam, order))
    undo(sam, id)
    expect orders(sam) == kept and kept.map(order => page_of_order(sam, order)) == pages
    expect undone(sam) == ["sam 1 0"]
  })
}

// ## Between the question and its answer

table Meanwhile          | stops_it: Bool {
  order_corrected        | false
  other_order_typed      | false
  other_file_imported    | false
  kept_one_removed       | false
  one_midnight           | false
  one_day                | true
  removed                | true
  removed_and_typed      | true
  answered               | true
  returned               | true
  return_taken_back      | true
  kept_one_freed         | true
  other_one_kept_instead | true
}

test "an undo is stopped by just the changes that bear on what it does" with scenarios {
  set_time_limit(2m)
  play(() => {
    ((sam, admin, cloud), change) = (open_with_sam(), Meanwhile.all[each(0..Meanwhile.all.size)])
    id = imported(sam, week + "1005,Ed,ed@example.com,Cloud,2027-02-28,,")
    anns = id_of_order(sam, "1001")
    send_back(sam, id_of_order(sam, "1005"), "2027-03-01")
    request = undoing(sam, id)
    match change {
      :order_corrected => correct_with(admin, anns, it => { it.order = "1042" })
      :other_order_typed => { _ = deliver(admin, "fi", cloud, "2027-02-28") }
      :other_file_imported => import_text(admin, more())
      :kept_one_removed => {
        take_back_return(admin, id_of_order(admin, "1005"))
        remove_delivery(admin, id_of_order(admin, "1005"))
      }
      :one_midnight => wait(23h)
      :one_day => wait(24h)
      :removed => remove_delivery(admin, id_of_order(admin, "1004"))
      :removed_and_typed => {
        remove_delivery(admin, id_of_order(admin, "1004"))
        _ = type_in_1004(admin, cloud)
      }
      :answered => joined("ann").send(rate(anns, :week, :very_unhappy))
      :returned => send_back(admin, anns, "2027-03-01")
      :return_taken_back => take_back_return(admin, id_of_order(admin, "1003"))
      :kept_one_freed => take_back_return(admin, id_of_order(admin, "1005"))
      :other_one_kept_instead => {
        take_back_return(admin, id_of_order(admin, "1005"))
        send_back(admin, anns, "2027-03-01")
        expect numbers(sam, id) == ((4, 2), (1, 0))
      }
    }

    if change.stops_it {
      pages = orders(sam).map(order => page_of_order(sam, order))
      expect sam.send(request) fails e and e.code == "stale_question"
      expect orders(sam).map(order => page_of_order(sam, order)) == pages and undone(sam) == [""]
    } else {
      kept = Amounts { deliveries: if change is :kept_one_removed { 0 } else { 1 } }
      expect sam.send(request) == Outcome { undone: Amounts { deliveries: 4, returns: 2 }, kept }
      expect undone(sam).last() == "sam 4 2"
    }
  })
}

test "one import's question doesn't undo another" with scenarios {
  play(() => {
    (sam, _, _) = open_with_sam()
    (first, second) = (imported(sam, more()), imported(sam, more().replace("2000", "2001")))
    expect sam.send(Server.undos.confirm(second, question_about(sam, first).fingerprint)) fails e
      and e.code == "stale_question"
  })
}

test "two people confirm the same undo at once, and one of them undoes it" with scenarios {
  play(() => {
    (sam, admin, _) = open_with_sam()
    (id, staff) = (imported(sam, week), [copy sam, admin])
    requests = staff.map(person => undoing(person, id))
    statuses =
      simulate(only: [], () => tasks.map_index(2, i => staff[i].post_call(requests[i]).status()))
    expect statuses.sorted() == [200, 400] and orders(sam).is_empty()
    expect undone(sam) == [if statuses[0] == 200 { "sam 4 2" } else { "Admin 4 2" }]
  })
}

test "if a customer answers just as their delivery is undone, only one of the two is saved"
    with scenarios {
  play(() => {
    ((sam, _, _), ann) = (open_with_sam(), joined("ann"))
    request = undoing(sam, imported(sam, week))
    answering = rate(id_of_order(sam, "1001"), :week, :very_unhappy)
    statuses = simulate(only: [], () => {
      tasks.map_index(2, i => if i == 0 {
        sam.post_call(request).status()
      } else {
        ann.post_call(answering).status()
      })
    })

    saved = (orders(sam).size, undone(sam)[0])
    expect (statuses == [200, 404] and saved == (0, "sam 4 2"))
      or (statuses == [400, 200] and saved == (4, ""))
  })
}

test "whatever fails, an undo takes all that it showed and is listed, or does nothing"
    with scenarios {
  set_time_limit(5m)
  play(() => {
    (sam, _, _) = open_with_sam()
    (request, same_call) =
      (undoing(sam, imported(sam, week)), sam.with_header("idempotency-key", "k1"))
    is_acknowledged = simulate(() => same_call.post_call(request).end is :status(200))
    saved = (orders(sam).size, sam.send(Server.removals.page(Query {})).rows.size, undone(sam)[0])
    expect saved == (0, 4, "sam 4 2") or (saved == (4, 0, "") and not is_acknowledged)

    // The page sends it again if it had no reply.
    expect same_call.send(request).undone == Amounts { deliveries: 4, returns: 2 }
    expect orders(sam).is_empty() and undone(sam) == ["sam 4 2"]
  })
}
