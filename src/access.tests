import calls { Seen }
import server/access_test { Customer }
import server/request_search
import server/scenarios { TestClient, anonymous, checkpoint }
import server/two_worlds
import ./deliveries { Delivery }
import ./imports
import ./main { play }
import ./model_report
import ./models { ListedModel }
import ./people
import ./reset
import ./returns
import ./helpers/accounts { id_of, invited, joined, mailed_code, send_invitation, signed_in }
import ./helpers/files { file_of }
import ./helpers/importing { import_text, imported, undo, upload }
import ./helpers/trials {
  correct_with, day, deliver, move_return, open_shop, rate, remove_delivery, seen_now, send_back,
  take_back_return,
}

// This fails if a user can see or change what's another's, or use what's only for staff. It finds
// each export by itself.
test "each route keeps users apart" with scenarios {
  set_time_limit(5m)
  access_test.run(play, set_up_with_import, [
    :shared("/_calls/account/join"),
    :shared("/_calls/reset/*"),
  ])
}

// The test above lets a `:shared` route send anything. This one plays a scene twice, changing only
// a secret, and fails if any route then sends an outsider something different.
test "only staff can tell what a member's email address is" with scenarios {
  set_time_limit(5m)
  two_worlds.run(play, worlds => {
    (admin, (bo, _)) = (signed_in("admin"), invited("bo"))
    _ = worlds.secretly_either(
      owner: admin,
      outsiders: [bo, anonymous()],
      () => admin.post_call(Server.people.invite("Ann", "ann@example.com", :customer)),
      () => admin.post_call(Server.people.invite("Ann", "amy@example.com", :customer)),
    )
    try_importing_for_ann([bo, anonymous()])
  })
}

test "no other customer can tell what someone has answered, or whether they have" with scenarios {
  set_time_limit(5m)
  two_worlds.run(play, worlds => {
    ((admin, cloud), ann, bo) = (open_shop(), joined("ann"), joined("bo"))
    (anns, bos) =
      (deliver(admin, "ann", cloud, "2027-02-22"), deliver(admin, "bo", cloud, "2027-02-22"))
    _ = worlds.secretly(
      owner: ann,
      outsiders: [bo, anonymous()],
      () => ann.post_call(rate(anns, :week, :very_unhappy, comment: "My back hurts")),
    )
    expect bo.send(rate(anns, :week, :very_happy)) fails e and e.kind is :not_found
    for outsider in [copy bo, anonymous()] {
      expect outsider.send(Server.model_report.one(cloud, :week, false)) fails _
    }

    bo.send(rate(bos, :week, :very_happy))
    try_importing_for_ann([bo, anonymous()])
    expect anonymous().send(Server.reset.set_password("a-guess", "a-password")) fails _
    reset_a_password()
  })
}

test "no other customer can tell that someone has returned their mattress" with scenarios {
  set_time_limit(5m)
  two_worlds.run(play, worlds => {
    ((admin, cloud), bo) = (open_shop(), joined("bo"))
    (anns, bos) =
      (deliver(admin, "ann", cloud, "2027-02-22"), deliver(admin, "bo", cloud, "2027-02-22"))
    seen = seen_now(admin, anns)
    returning = Server.returns.record(seen, day("2027-02-27"), :pain)
    _ = worlds.secretly(
      owner: admin,
      outsiders: [bo, anonymous()],
      () => admin.post_call(returning),
    )
    for outsider in [copy bo, anonymous()] {
      expect outsider.send(rate(anns, :week, :very_happy)) fails _
      expect outsider.send(Server.returns.take_back(seen)) fails _
      expect outsider.send(Server.returns.move_earlier(seen, day("2027-02-26"))) fails _
      expect outsider.send(Server.model_report.one(cloud, :week, false)) fails _
    }

    bo.send(rate(bos, :week, :very_happy))
    try_importing_for_ann([bo, anonymous()])
    expect anonymous().send(Server.reset.set_password("a-guess", "a-password")) fails _
    reset_a_password()
  })
}

// A preview would show what's saved for her order, and the two worlds can't make up a file.
fn try_importing_for_ann(outsiders: [TestClient]) {
  file = upload(file_of(["N-ann,,,,,2027-02-28,"]))
  for outsider in outsiders {
    expect outsider.send(Server.imports.preview(file)) fails _
    expect outsider.send(Server.imports.confirm(file, "a-guess")) fails _
  }
}

// The two worlds can't guess a mailed code, so a visitor uses one in the scene.
fn reset_a_password() {
  (_, since) = (joined("cy"), checkpoint())
  anonymous().send(Server.reset.send_link("cy@example.com"))
  anonymous().send(Server.reset.set_password(mailed_code("cy", since), "another-password"))
}

// This sends generated requests, moves the clock and restarts the server. It fails at any 500,
// which would mean that a rule stopped something that its mutation should have explained.
test "no request breaks a rule" (seed: request_search.Seed) with scenarios {
  set_time_limit(20m)
  request_search.run(play, seed, set_up_users)
}

// List what a lower role may use after `except`, so that a route that's added later is refused too.
const only_for_admins = """
  /_calls/people/* except /_calls/people/list /_calls/people/invite /_calls/people/withdraw
  """

// This is called for each of two users, on one server. If the test can't make an export work, it
// prints a line to add here, and a release waits for that.
fn set_up_users(name: Str) -> Customer {
  (user, signed_out, admin) = (joined(name), joined("old-{name}"), signed_in("admin"))
  expect signed_out.post("/_calls/sign_out", "").status() == 204
  ((clerk, _), (leaver, leaver_id)) =
    (invited("clerk-{name}", :staff), invited("left-{name}", :staff))
  id = deliver(admin, name, admin.send(Server.models.add("Model {name.size}")), "2027-02-22")
  send_back(admin, id, "2027-03-01")
  move_return(admin, id, "2027-02-28")
  take_back_return(admin, id)
  user.send(rate(id, :week, :fairly_happy, comment: "{name} sleeps well"))
  second = Delivery { ..seen_now(admin, id).value.delivery, order: "{name}-B" }
  _ = admin.send(Server.deliveries.record(second))
  mistake = deliver(admin, "not-{name}", second.model_id, "2027-03-01")
  correct_with(admin, mistake, it => { it.order = "{name}-C" })
  remove_delivery(admin, mistake)
  send_invitation(admin, "gone-{name}", :customer)
  admin.send(Server.people.withdraw(id_of(admin, "gone-{name}")))
  spare = ListedModel { id: admin.send(Server.models.add("Spare")), name: "Spare", deliveries: 0 }
  admin.send(Server.models.remove(Seen.of(spare)))
  Customer {
    people: [user],
    staff: [copy admin, copy clerk],  // They may see every user's data.
    staff_only: [
      "/_calls/people/*", "/_calls/models/*", "/_calls/deliveries/*", "/_calls/delivery_list/*",
      "/_calls/returns/*", "/_calls/results/*", "/_calls/corrections/*", "/_calls/model_report/*",
      "/_calls/removals/*", "/_calls/imports/*", "/_calls/import_list/*", "/_calls/undos/*",
    ],
    refused: [(signed_out, "/_calls/account/profile"), (clerk, only_for_admins)],
    leavers: [(leaver, admin.new_call(Server.people.set_disabled(leaver_id, true)))],
  }
}

// The request search does without this, since it can't replay a preview's fingerprint. Generated
// imports and undos are in plain_trials.tests.
fn set_up_with_import(name: Str) -> Customer {
  users = set_up_users(name)
  line = "{name}-D,{name},{name}@example.com,Model {name.size},2027-02-28,2027-03-01,"
  undo(users.staff[1], imported(users.staff[1], file_of([line])))
  import_text(users.staff[1], file_of([line]))
  users
}
