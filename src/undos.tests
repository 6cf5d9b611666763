import calls
import extra/data_table { Query }
import server/scenarios { TestClient, anonymous, wait }
import ./account { joined, signed_in }
import ./corrections { correct_with }
import ./deliveries { seen_now }
import ./import_file { file_of, week }
import ./import_list
import ./imports { id_of_order, import_text, open_with_sam, type_in_1004 }
import ./main { play }
import ./returns { send_back }
import ./survey { rate }

// Imports that file, and returns its entry's id.
pub fn imported(staff: TestClient, text: Str) -> Text {
  import_text(staff, text)
  staff.send(Server.import_list.page(Query {})).rows[0].id
}

pub fn question_about(staff: TestClient, import_id: Str) -> Question {
  staff.send(Server.undos.question(import_id))
}

// The deliveries and returns that would go, and then those that would be kept.
fn numbers(staff: TestClient, import_id: Str) -> ((Int, Int), (Int, Int)) {
  Question { undone, kept, .. } = question_about(staff, import_id)
  ((undone.deliveries, undone.returns), (kept.deliveries, kept.returns))
}

pub fn remove_order(staff: TestClient, order: Str) {
  staff.send(Server.corrections.remove(seen_now(staff, id_of_order(staff, order))))
}

fn take_back_on(staff: TestClient, order: Str) {
  staff.send(Server.returns.take_back(seen_now(staff, id_of_order(staff, order))))
}

test "the question has the file's name, and counts what's left of its import" with scenarios {
  play(() => {
    (sam, admin, cloud) = open_with_sam()
    id = imported(sam, week)
    expect question_about(admin, id).file_name == "week.csv"
    expect numbers(admin, id) == ((4, 2), (0, 0))

    correct_with(sam, id_of_order(sam, "1001"), it => { it.order = "1001-A" })
    take_back_on(sam, "1003")
    remove_order(sam, "1004")
    _ = type_in_1004(sam, cloud)
    expect numbers(sam, id) == ((3, 1), (0, 0))
  })
}

test "a return that was recorded again isn't the import's, and keeps its delivery" with scenarios {
  play(() => {
    (sam, _, _) = open_with_sam()
    id = imported(sam, week)
    take_back_on(sam, "1003")
    if each(true, false) {
      send_back(sam, id_of_order(sam, "1003"), "2027-02-27", reason: :other)
    } else {
      expect numbers(sam, imported(sam, week)) == ((0, 1), (0, 0))
    }

    expect numbers(sam, id) == ((3, 1), (1, 0))
  })
}

test "an answer keeps a delivery, and so does a day once its questionnaire has opened"
    with scenarios {
  play(() => {
    (sam, _, _) = open_with_sam()
    (id, has_answered) = (imported(sam, week), each(false, true))
    if has_answered {
      joined("ann").send(rate(id_of_order(sam, "1001"), :week, :very_unhappy))
    }

    wait(24h - 1m)
    expect numbers(sam, id) == if has_answered { ((3, 2), (1, 0)) } else { ((4, 2), (0, 0)) }
    wait(1m)
    expect numbers(sam, id) == ((1, 0), (3, 2))

    // Di's opens on March 7.
    wait(24h * 4 + 14h)
    expect numbers(signed_in("sam"), id) == ((1, 0), (3, 2))
    wait(1h)
    expect numbers(signed_in("sam"), id) == ((0, 0), (4, 2))
  })
}

test "only staff can see the question" with scenarios {
  play(() => {
    (sam, _, _) = open_with_sam()
    id = imported(sam, week)
    for (outsider, kind) in [
      (joined("ann"), calls.CallErrorKind.forbidden),
      (anonymous(), calls.CallErrorKind.signed_out),
    ] {
      expect question_about(outsider, id) fails e and e.kind == kind
    }

    expect question_about(sam, "a-guess") fails e and e.kind is :not_found
  })
}
