import calls { Edit }
import email { Email }
import server/scenarios
import ./import_plan { Counts }
import ./main { play }
import ./models
import ./helpers/files { file_of, week }
import ./helpers/importing { import_text, preview_of, remarks_in }
import ./helpers/trials {
  correct_with, deliver, delivery_count, id_of_order, open_with_sam, reassign, remove_delivery,
  send_back, take_back_return,
}

test "each difference from a recorded order is a warning that shows both values" with scenarios {
  play(() => {
    (sam, _, cloud) = open_with_sam()
    send_back(sam, deliver(sam, "ann", cloud, "2027-02-20"), "2027-02-25")
    text = file_of(["N-ann,Ann,amy@example.com,Clod,2027-02-21,2027-02-26,Too hot"])
    expect preview_of(sam, text).counts == Counts { already_recorded: 1 }
    expect remarks_in(sam, text) == [
      `2 warning: The name is "Ann" in the file. It's saved as "ann", which stays.`,
      `2 warning: The address is "amy@example.com" in the file. It's saved as "ann@example.com", which stays.`,
      `2 warning: The model is "Clod" in the file. It's saved as "Cloud", which stays.`,
      `2 warning: The delivery's date is "2027-02-21" in the file. It's saved as "2027-02-20", which stays.`,
      `2 warning: The return's date is "2027-02-26" in the file. It's saved as "2027-02-25", which stays.`,
    ]
  })
}

test "another spelling of the same thing is no difference, and nor is an empty return"
    with scenarios {
  play(() => {
    (sam, _, cloud) = open_with_sam()
    id = deliver(sam, "ann", cloud, "2027-02-20")
    send_back(sam, id, "2027-02-25")
    correct_with(sam, id, it => {
      it.name = " Ann "
      it.email = Email.read("ann@xn--mller-kva.de") else never
    })

    (address, returned) =
      (each("ANN@xn--mller-kva.de", "ann@müller.de"), each(",", "2027-02-25,Too hot"))
    expect remarks_in(sam, file_of(["n-ANN,Ann,{address},CLOUD,2027-02-20,{returned}"])).is_empty()
  })
}

test "a row has a warning just when it brings back what staff have undone" with scenarios {
  play(() => {
    (sam, _, cloud) = open_with_sam()
    (was_taken_back, is_removed, has_return) =
      (each(false, true), each(false, true), each(false, true))
    id = deliver(sam, "ann", cloud, "2027-02-20")
    if was_taken_back {
      send_back(sam, id, "2027-02-25")
      take_back_return(sam, id)
    }

    if is_removed { remove_delivery(sam, id) }
    text = file_of([
      "n-ANN,ann,ann@example.com,Cloud,2027-02-20,{if has_return { "2027-02-26" } else { "" }},",
    ])
    remarks = remarks_in(sam, text)
    expect remarks.any(it => it.contains("was removed")) == is_removed
    expect remarks.any(it => it.contains("taken back")) == (was_taken_back and has_return)

    // Once it's recorded again, there's nothing to bring back.
    again = if is_removed { deliver(sam, "ann", cloud, "2027-02-20") } else { id }
    send_back(sam, again, "2027-02-26")
    expect remarks_in(sam, text).is_empty()
  })
}

test "a file that still has a corrected order number names the order, and can be imported"
    with scenarios {
  play(() => {
    (sam, _, _) = open_with_sam()
    import_text(sam, week)
    correct_with(sam, id_of_order(sam, "1004"), it => { it.order = "1004-A" })
    text = week.replace("di@", each("di@", "DI@"))
    expect preview_of(sam, text).counts == Counts { new_deliveries: 1, already_recorded: 3 }
    expect remarks_in(sam, text) == [
      "5 warning: Order 1004-A has the same address, model and delivery date, so this may be the same mattress.",
    ]
    import_text(sam, text)
    expect delivery_count(sam) == 5
  })
}

test "a new delivery is only like one that now has its address, its model and its date"
    with scenarios {
  play(() => {
    (sam, _, _) = open_with_sam()
    _ = sam.send(Server.models.add("Dune"))
    row = "Di Fox,di@example.com,Cloud,2027-02-28,,"
    pair = file_of(["1,{row}", "2,{row}"])
    expect remarks_in(sam, pair).is_empty()
    import_text(sam, pair)
    for (was, now) in [("di@", "dee@"), ("Cloud", "Dune"), ("02-28", "02-27")] {
      expect remarks_in(sam, file_of(["3,{row.replace(was, now)}"])).is_empty()
    }

    third = file_of(["3,{row.replace("Di Fox", "D. Fox")}"])
    expect remarks_in(sam, third).map(it => it.first_bytes(18)) == ["2 warning: Order 1"]
    reassign(sam, id_of_order(sam, "1"), "dee")
    expect remarks_in(sam, third).map(it => it.first_bytes(18)) == ["2 warning: Order 2"]
    remove_delivery(sam, id_of_order(sam, "2"))
    expect remarks_in(sam, third).is_empty()
  })
}

test "once a model is renamed, its old name on a recorded order is only a warning" with scenarios {
  play(() => {
    (sam, _, cloud) = open_with_sam()
    import_text(sam, week)
    _ = sam.send(Server.models.rename(cloud, Edit.of("Cloud", "Cirrus")))
    shown = preview_of(sam, week)
    expect shown.counts == Counts { already_recorded: 4 }
    expect shown.remarks.map(it => it.row) == [2, 3, 4, 5]
    expect shown.remarks.all(it => it.kind is :warning and it.text.starts_with("The model is"))
  })
}
