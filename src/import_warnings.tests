import email { Email }
import server/scenarios
import ./corrections { correct_with }
import ./deliveries { deliver, seen_now }
import ./import_file { file_of }
import ./import_plan { Counts, remarks_in }
import ./imports { open_with_sam, preview_of }
import ./main { play }
import ./returns { send_back }

test "each difference from a recorded order is a warning that shows both values" with scenarios {
  play(() => {
    (sam, _, cloud) = open_with_sam()
    send_back(sam, deliver(sam, "ann", cloud, "2027-02-20"), "2027-02-25")
    text = file_of(["N-ann,Ann,amy@example.com,Clod,2027-02-21,2027-02-26,Too hot"])
    expect preview_of(sam, text).counts == Counts { already_recorded: 1 }
    expect remarks_in(sam, text) == [
      `2 warning: The name is "Ann" in the file. It's saved as "ann", which stays.`,
      `2 warning: The address is "amy@example.com" in the file. It's saved as "ann@example.com", which stays.`,
      `2 warning: The model is "Clod" in the file. It's saved as "Cloud", which stays.`,
      `2 warning: The delivery's date is "2027-02-21" in the file. It's saved as "2027-02-20", which stays.`,
      `2 warning: The return's date is "2027-02-26" in the file. It's saved as "2027-02-25", which stays.`,
    ]
  })
}

test "another spelling of the same thing is no difference, and nor is an empty return"
    with scenarios {
  play(() => {
    (sam, _, cloud) = open_with_sam()
    id = deliver(sam, "ann", cloud, "2027-02-20")
    send_back(sam, id, "2027-02-25")
    correct_with(sam, id, it => {
      it.name = " Ann "
      it.email = Email.read("ann@xn--mller-kva.de") else never
    })

    (address, returned) =
      (each("ANN@xn--mller-kva.de", "ann@müller.de"), each(",", "2027-02-25,Too hot"))
    expect remarks_in(sam, file_of(["n-ANN,Ann,{address},CLOUD,2027-02-20,{returned}"])).is_empty()
  })
}

test "a row has a warning just when it brings back what staff have undone" with scenarios {
  play(() => {
    (sam, _, cloud) = open_with_sam()
    (was_taken_back, is_removed, has_return) =
      (each(false, true), each(false, true), each(false, true))
    id = deliver(sam, "ann", cloud, "2027-02-20")
    if was_taken_back {
      send_back(sam, id, "2027-02-25")
      sam.send(Server.returns.take_back(seen_now(sam, id)))
    }

    if is_removed { sam.send(Server.corrections.remove(seen_now(sam, id))) }
    text = file_of([
      "n-ANN,ann,ann@example.com,Cloud,2027-02-20,{if has_return { "2027-02-26" } else { "" }},",
    ])
    remarks = remarks_in(sam, text)
    expect remarks.any(it => it.contains("was removed")) == is_removed
    expect remarks.any(it => it.contains("taken back")) == (was_taken_back and has_return)

    // Once it's recorded again, there's nothing to bring back.
    again = if is_removed { deliver(sam, "ann", cloud, "2027-02-20") } else { id }
    send_back(sam, again, "2027-02-26")
    expect remarks_in(sam, text).is_empty()
  })
}
