import test_tabs { BrowserTab, css }
import server/scenarios { TestClient, becomes_true }
import ../share/counting { Tally }
import ./main { play }
import ./helpers/accounts { joined }
import ./helpers/files {
  bo_has_a_problem, file_of, header, many_rows, six_problems, week, week_saved_again,
}
import ./helpers/importing { entries, import_text, type_in_1004 }
import ./helpers/screens { choose_file, column }
import ./helpers/trials { delivery_count, open_with_sam, page_of_order, tallies }

fn previewing(staff: TestClient, bytes: [u8]) -> BrowserTab {
  tab = staff.open_tab("/deliveries")
  tab.click("Import a file")
  choose_file(tab, bytes)
  tab
}

// The new deliveries, the new returns, those already recorded and the problems.
fn figures(tab: BrowserTab) -> Text { tab.texts(css(".stats dd")).join(" ") }

test "staff choose a file, read its preview and confirm it" with scenarios, test_tabs {
  play(() => {
    (sam, _, _) = open_with_sam()
    tab = previewing(sam, week)
    expect tab.is_visible("Preview of week.csv") and figures(tab) == "4 0 0 0"
    expect tab.texts(css(".stats dt"))
      == ["New deliveries", "New returns", "Already recorded", "Problems"]
    expect tab.is_visible(
      "Of the new deliveries, 1 is past night 13, 2 have a return, and 1 has a questionnaire due."
    )
    expect delivery_count(sam) == 0

    tab.set_network(each(:ok, :lost_reply(1)))
    tab.click("Import")
    expect becomes_true(2m, () => tab.address() == "/deliveries/imports")
    expect column(tab, 1) == ["week.csv"] and entries(sam) == [(4, 2, 0)]
  })
}

test "the screen's example can be imported, and each of the preview's figures is its own"
    with scenarios, test_tabs {
  play(() => {
    (sam, _, _) = open_with_sam()
    tab = sam.open_tab("/deliveries/import")
    import_text(sam, tab.texts(css("pre"))[0].replace(" 100", "\n100"))
    expect entries(sam) == [(2, 1, 0)]

    import_text(sam, many_rows(1))
    days = ["01-01,", "01-01,", "01-01,2027-01-02", "02-20,", "02-20,", "03-01,"]
    new = List.filled_by(days.size, i => "B{i},B,b@example.com,Cloud,2027-{days[i]},")
    old = ["0,,,,,,", "1001,,,,,2027-03-01,", "1002,,,,,,"].map(line => "{line}")
    choose_file(tab, file_of(new + old))
    expect figures(tab) == "6 1 2 0"
    expect tab.has_text(css(".among-new"), "3 are past night 13, 1 has a return, and 2 have a")
  })
}

test "each problem is listed, and the button says how many rows are left out"
    with scenarios, test_tabs {
  play(() => {
    (sam, _, _) = open_with_sam()
    tab = previewing(sam, six_problems())
    expect figures(tab) == "1 0 0 6" and column(tab, 1) == [3, 4, 5, 6, 7, 8].map(it => "Row {it}")
    expect (column(tab, 2)[0], column(tab, 3)[0], column(tab, 4)[0])
      == ("A-3", "Problem", `There's no model called "Clod".`)
    tab.click("Import, leaving out 6 rows")
    expect entries(sam) == [(1, 0, 6)]
  })
}

test "the last of many problems can be reached" with scenarios, test_tabs {
  play(() => {
    tab = previewing(open_with_sam().0, many_rows(60).replace("Cloud", "Clod"))
    for _ in 0..2 { tab.click("Next page") }
    expect column(tab, 1).last() == "Row 61"
  })
}

test "a file can't be confirmed until it's mended, or if it has nothing new"
    with scenarios, test_tabs {
  play(() => {
    (sam, _, _) = open_with_sam()
    tab = previewing(sam, bo_has_a_problem())
    expect figures(tab) == "3 0 0 1" and column(tab, 3) == ["Problem with a return"]
    expect tab.is_disabled(css(".preview .primary")) and tab.has_text(css(".obstacle"), "is mended")

    choose_file(tab, week)
    tab.click("Import")
    again = previewing(sam, week_saved_again)
    expect figures(again) == "0 0 4 0" and again.is_visible("There are no problems or warnings.")
    expect again.is_disabled("Import") and again.is_visible("This file has nothing new to record.")
  })
}

test "if a row has changed since its preview, staff see a fresh one" with scenarios, test_tabs {
  play(() => {
    (sam, admin, cloud) = open_with_sam()
    tab = previewing(sam, week)
    _ = type_in_1004(admin, cloud)
    tab.click("Import")
    expect figures(tab) == "3 0 1 0" and tab.has_text(css(".preview [role=alert]"), "nothing was")
    expect delivery_count(sam) == 1
    tab.click("Import")
    expect entries(sam) == [(3, 2, 0)]
  })
}

test "a file that's refused says why, and takes the last preview away" with scenarios, test_tabs {
  set_time_limit(2m)
  play(() => {
    tab = previewing(open_with_sam().0, week)
    (bytes, why) = each(
      (concat([week, [0xff]]), "isn't UTF-8 text"),
      (concat([week.replace("email", "mail")]), "has no email column"),
      (List.filled(5_000_001, u8(' ')), "is larger than 5 MB"),
    )
    choose_file(tab, bytes, name: "bad.csv")
    expect tab.has_text(css(".alert"), "bad.csv: That file {why}")
    expect tab.count(css(".preview")) == 0
  })
}

test "a file is refused if its return_asked_on column is misspelled or cut off"
    with scenarios, test_tabs {
  play(() => {
    text = each(
      week.replace("return_asked_on,return_reason", "Return asked on,Return reason"),
      week.lines().map(line => Text(line.cut_last(',').0.cut_last(',').0)).join("\n"),
    )
    tab = previewing(open_with_sam().0, text)
    expect tab.count(css(".preview")) == 0
    expect tab.has_text(css(".alert"), "week.csv: That file has no return_asked_on column.")
    expect tab.has_text(css(".alert"), "cells may be empty")
  })
}

test "the preview names a column that it ignores, and the file can still be imported"
    with scenarios, test_tabs {
  play(() => {
    (sam, _, _) = open_with_sam()
    tab = previewing(sam, week)
    expect not tab.has_text(css(".preview"), "ignores")

    choose_file(tab, week.replace("return_reason", "Return reason"))
    expect figures(tab) == "4 0 0 0" and tab.has_text(css(".among-new"), "2 have a return")
    expect tab.is_visible(`The import ignores the column "Return reason".`)
    tab.click("Import")
    for order in ["1002", "1003"] {
      expect page_of_order(sam, order).shown.returned?.reason == :other
    }

    expect tallies(sam)[1] == Tally { returned: 1 }
    tab.visit("/results")
    expect tab.texts(css(".bounds"))[1] == "0%"
  })
}

test "the preview names several ignored columns, and mentions those with no name"
    with scenarios, test_tabs {
  play(() => {
    tab = previewing(open_with_sam().0, "Price,,{header},Notes\n9,,1,,,,,,,")
    expect tab.texts(css(".ignored"))
      == [`The import ignores the columns "Price", "Notes". A column with no name is ignored.`]
  })
}

test "an ignored column may have line ends" with scenarios, test_tabs {
  play(() => {
    (sam, _, _) = open_with_sam()
    text = week
      .replace("\n", ",\n")
      .replace("reason,", "reason,address")
      .replace("02-22,,,", "02-22,,,\"1 Elm Road\nLeeds\"")
    tab = previewing(sam, text)
    expect figures(tab) == "4 0 0 0" and tab.is_visible("There are no problems or warnings.")
    expect tab.is_visible(`The import ignores the column "address".`)
    tab.click("Import")
    expect entries(sam) == [(4, 2, 0)]
  })
}

test "a customer can't open the screen" with scenarios, test_tabs {
  play(() => {
    expect joined("ann").open_tab("/deliveries/import").count(css("input[type=file]")) == 0
  })
}
