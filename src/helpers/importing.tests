// Importing a file in a scene, and undoing that.
import calls { ExportCall, Upload }
import extra/data_table { Query }
import server/scenarios { TestClient }
import ../../share/import_limits { max_bytes }
import ../deliveries { Delivery }
import ../import_list
import ../imports { Preview }
import ../undos { Outcome, Question }
import ./trials { delivery_to }

pub fn upload(bytes: [u8], name: Str = "week.csv") -> Upload<max_bytes> {
  Upload { client_file_name: name, client_content_type: "text/csv", bytes }
}

pub fn preview_of(staff: TestClient, bytes: [u8]) -> Preview {
  staff.send(Server.imports.preview(upload(bytes)))
}

pub fn remarks_in(staff: TestClient, text: Str) -> List<Text> {
  preview_of(staff, text).remarks.map(it => "{it.row} {it.kind.name}: {it.text}")
}

pub fn confirming(text: Str, shown: Preview) -> ExportCall<()> {
  Server.imports.confirm(upload(text), shown.fingerprint)
}

pub fn import_text(staff: TestClient, text: Str) {
  staff.send(confirming(text, preview_of(staff, text)))
}

// Imports that file, and returns its entry's id.
pub fn imported(staff: TestClient, text: Str) -> Text {
  import_text(staff, text)
  staff.send(Server.import_list.page(Query {})).rows[0].id
}

// Each import's deliveries, returns and rows left out.
pub fn entries(staff: TestClient) -> List<(Int, Int, Int)> {
  staff.send(Server.import_list.page(Query {})).rows
    .map(it => (it.deliveries, it.returns, it.left_out))
}

// Records week.csv's last row by hand.
pub fn type_in_1004(staff: TestClient, model_id: Str) -> Text {
  typed = Delivery { ..delivery_to("di", model_id, "2027-02-28"), name: "Di Fox", order: "1004" }
  staff.send(Server.deliveries.record(typed))
}

// ## Undoing

pub fn question_about(staff: TestClient, import_id: Str) -> Question {
  staff.send(Server.undos.question(import_id))
}

pub fn undoing(staff: TestClient, import_id: Str) -> ExportCall<Outcome> {
  Server.undos.confirm(import_id, question_about(staff, import_id).fingerprint)
}

pub fn undo(staff: TestClient, import_id: Str) { _ = staff.send(undoing(staff, import_id)) }

// For each import, latest first, who undid it and the deliveries and returns that took, or "".
pub fn undone(staff: TestClient) -> List<Text> {
  staff.send(Server.import_list.page(Query {})).rows
    .map(row => row.undo.map(it => "{it.confirmed.by} {it.deliveries} {it.returns}") else "")
}
