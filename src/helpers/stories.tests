// Stories that several tests begin with.
import server/scenarios { TestClient, wait }
import ../../share/questions { Answer }
import ../models
import ../survey
import ./accounts { id_of, invited, joined, signed_in }
import ./trials { deliver, open_shop, rate, send_back }

// Plays out six Cloud trials that began on February 22, and returns the admin and the model's id on
// June 3, which follows their night 100. A seventh began on May 10, and Dune has one from January.
//
//          One week         One month      Three months
//   Ann    very happy       very happy     very happy
//   Bo     fairly happy     fairly happy   silent
//   Cy     very unhappy     returned       returned
//   Di     fairly unhappy   happy, and then returned within that window
//   Ed     silent           silent         silent, and returned on night 101
//   Flo    fairly happy     very unhappy   silent
//   Gus    silent           still to come, and returned on night 20
pub fn run_trials() -> (TestClient, Text) {
  (admin, cloud) = open_shop()
  _ = deliver(admin, "hal", admin.send(Server.models.add("Dune")), "2027-01-01")
  [ann, bo, cy, di, ed, flo] = ["ann", "bo", "cy", "di", "ed", "flo"].map(
    name => deliver(admin, name, cloud, "2027-02-22")
  ) else never
  joined("ann").send(rate(ann, :week, :very_happy))
  joined("bo").send(rate(bo, :week, :fairly_happy))
  joined("cy").send(rate(cy, :week, :very_unhappy, comment: "Like a plank."))
  too_firm = Answer { rating: :fairly_unhappy, firmness: :too_firm, agreement: :unsure }
  joined("di").send(Server.survey.answer(di, :week, too_firm))
  joined("flo").send(rate(flo, :week, :fairly_happy))

  wait(24h * 23)
  signed_in("ann").send(rate(ann, :month, :very_happy))
  signed_in("bo").send(rate(bo, :month, :fairly_happy))
  signed_in("di").send(rate(di, :month, :fairly_happy))
  signed_in("flo").send(rate(flo, :month, :very_unhappy, comment: "It sags."))

  wait(24h * 60)
  signed_in("ann").send(rate(ann, :three_months, :very_happy, comment: "Bliss."))

  wait(24h * 11)
  staff = signed_in("admin")
  send_back(staff, cy, "2027-03-10")
  send_back(staff, di, "2027-04-06")
  send_back(staff, ed, "2027-06-03", reason: :fault)
  send_back(staff, deliver(staff, "gus", cloud, "2027-05-10"), "2027-05-30", reason: :too_hot)
  (staff, cloud)
}

// Ann's mattress was delivered on February 22, and she has just answered unhappily.
pub data UnhappyAnn { admin: TestClient, sam: TestClient, account_id: Text, trial_id: Text }

pub fn unhappy_ann() -> UnhappyAnn {
  ((admin, cloud), (sam, _)) = (open_shop(), invited("sam", :staff))
  trial_id = deliver(sam, "ann", cloud, "2027-02-22")
  joined("ann").send(rate(trial_id, :week, :very_unhappy))
  UnhappyAnn { admin: copy admin, sam, account_id: id_of(admin, "ann"), trial_id }
}
