import server/scenarios { TestClient, checkpoint, count_writes_containing, wait }
import ./deliveries { open_shop }
import ./import_file { week }
import ./main { play }
import ./models
import ./people { invited }

pub fn upload(bytes: [u8], name: Str = "week.csv") -> calls.Upload<max_bytes> {
  calls.Upload { client_file_name: name, client_content_type: "text/csv", bytes }
}

pub fn preview_of(staff: TestClient, bytes: [u8]) -> Preview {
  staff.send(Server.imports.preview(upload(bytes)))
}

// Returns Sam, who is staff, the admin, and the id of the only model, which is Cloud.
pub fn open_with_sam() -> (TestClient, TestClient, Text) {
  (admin, cloud) = open_shop()
  (invited("sam", :staff).0, admin, cloud)
}

fn delivery_count(staff: TestClient) -> Int { staff.send(Server.models.list())[0].deliveries }

test "a preview counts the rows, and saves and sends nothing" with scenarios {
  play(() => {
    ((sam, _, _), since) = (open_with_sam(), checkpoint())
    shown = preview_of(sam, week)
    expect shown.counts == Counts { new_deliveries: 4, past_night_13: 1, with_return: 2, due: 1 }
    expect shown.remarks.is_empty()
    wait(1h)
    expect delivery_count(sam) == 0 and since.outgoing_calls("MAIL").is_empty()
    expect count_writes_containing("Ann Lee") == 0 and count_writes_containing("week.csv") == 0
  })
}

test "a file may have 5 MB, and no more" with scenarios {
  set_time_limit(2m)
  play(() => {
    (sam, _, _) = open_with_sam()
    padded = week + " ".repeat(5_000_000 - week.size)
    expect preview_of(sam, padded).counts.new_deliveries == 4
    expect preview_of(sam, padded + " ") fails e and e.message == "That file is too large."
  })
}
