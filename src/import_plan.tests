import server/scenarios
import ./main { play, play_in }
import ./helpers/files { bo_has_a_problem, file_of, six_problems }
import ./helpers/importing { preview_of, remarks_in }
import ./helpers/trials { day, deliver, open_with_sam, send_back }

test "each problem is given with its row's number" with scenarios {
  play(() => {
    (sam, _, _) = open_with_sam()
    expect preview_of(sam, six_problems()).counts == Counts { new_deliveries: 1, problems: 6 }
    expect remarks_in(sam, six_problems()) == [
      `3 problem: There's no model called "Clod".`,
      `4 problem: The delivery's date is "02/03/2027", and has to be a real one, written like 2027-02-22.`,
      "5 problem: The delivery is dated 2027-03-02. Record a delivery once it has happened.",
      `6 problem: "ann" isn't an email address.`,
      "7 problem: Row 8 has the same order number.",
      "8 problem: Row 7 has the same order number.",
    ]
  })
}

test "a problem in a row that has anything in a return cell is told apart" with scenarios {
  play(() => {
    shown = preview_of(open_with_sam().0, bo_has_a_problem())
    expect shown.counts
      == Counts { new_deliveries: 3, with_return: 1, due: 1, problems: 1, lost_returns: 1 }
    expect shown.remarks.map(it => (it.row, it.kind)) == [(3, :lost_return)]
  })
}

test "a row has the same limits as the forms, and all of its problems are given" with scenarios {
  play(() => {
    ((sam, _, _), order, name) = (open_with_sam(), "é".repeat(40), "é".repeat(100))
    expect remarks_in(sam, file_of([
      "{order},{name},a@example.com,CLOUD,2000-01-01,2027-03-01,",
      "{order}1,{name}1,a@müller.de,Cloud,1999-12-31,,",
      "4,A,a@example.com,Cloud,2027-03-01,2027-03-01,",
      "5,A,a@example.com,Cloud,2027-03-01,2027-03-02,",
      "6,A,a@example.com,Cloud,2027-02-01,2027-02-30,",
      ",,a@example.com,Cloud,2027-03-01,,",
      ",A,a@example.com,Cloud,2027-03-01,,",
    ]))
      == [
        "3 problem: It needs an order number of up to 40 characters.",
        "3 problem: It needs a name of up to 100 characters.",
        `3 problem: "a@müller.de" has to be written in ASCII, as müller.de is in xn--mller-kva.de.`,
        "3 problem: The delivery is dated 1999-12-31. Check the year.",
        "5 lost_return: The return is dated 2027-03-02. Record a return once it has been asked for.",
        `6 lost_return: The return's date is "2027-02-30", and has to be a real one, written like 2027-02-22.`,
        "7 problem: It needs an order number of up to 40 characters.",
        "7 problem: It needs a name of up to 100 characters.",
        "8 problem: It needs an order number of up to 40 characters.",
      ]
  })
}

test "a recorded order's return is checked against the saved date, and the rest isn't checked"
    with scenarios {
  play(() => {
    (sam, _, cloud) = open_with_sam()
    _ = deliver(sam, "ann", cloud, "2027-02-20")
    send_back(sam, deliver(sam, "bo", cloud, "2027-02-20"), "2027-02-25")
    (line, counts) = each(
      ("n-ANN,,ann,Clod,2027-02-28,2027-02-20,", Counts { new_returns: 1 }),
      ("N-ann,,ann,Clod,soon,,", Counts { already_recorded: 1 }),
      ("N-ann,,,,2027-02-01,2027-02-19,", Counts { problems: 1, lost_returns: 1 }),
      ("N-bo,,,,,soon,", Counts { already_recorded: 1 }),
      ("N-bo,,,,,,", Counts { already_recorded: 1 }),
      ("N-bo,,,,,,Too hot", Counts { problems: 1, lost_returns: 1 }),
      ("N-ann,,,,,,\nN-ann,,,,,2027-02-25,", Counts { problems: 2, lost_returns: 1 }),
    )
    expect preview_of(sam, file_of([line])).counts == counts
  })
}

test "the nights that are past or due go by the company's date" with scenarios {
  // It's still February 28 there.
  play_in("Pacific/Honolulu", () => {
    (sam, _, _) = open_with_sam()
    lines = [-1, 6, 7, 13, 14, 29, 30, 43, 44, 90, 100, 101].map(night => {
      delivered_on = day("2027-02-28").plus_days(-night) else never
      "{night},A,a@example.com,Cloud,{delivered_on},,"
    })

    expect preview_of(sam, file_of(lines)).counts
      == Counts { new_deliveries: 11, past_night_13: 8, due: 6, problems: 1 }
  })
}
