import tasks
import test_tabs { css }
import server/scenarios { TestClient, anonymous, checkpoint, wait }
import ./deliveries
import ./main { play }
import ./people
import ./reset
import ./survey
import ./helpers/accounts { id_of, invited, mailed_code, send_invitation, signed_in }
import ./helpers/stories { UnhappyAnn, unhappy_ann }
import ./helpers/trials { deliver, open_shop }

test "an admin invites someone as staff, demotes them, and disables them"
    with scenarios, test_tabs {
  play(() => {
    (office, since) = (signed_in("admin").open_tab("/account"), checkpoint())
    office.click("People")
    office.click("Invite someone")
    office.type("Their name", "ann")
    office.type("Their email", "ann@example.com")
    office.type("Their role", "staff")
    office.click("Invite")
    anonymous().send(Server.reset.set_password(mailed_code("ann", since), "a-password"))

    ann = signed_in("ann")
    expect ann.send(Server.people.list(Query {})).total == 2
    office.click("Change ann@example.com")
    office.click("Make customer")
    office.click("Change the role")
    expect ann.send(Server.people.list(Query {})) fails e and e.kind is :forbidden
    office.click("Change ann@example.com")
    office.click("Disable")
    expect office.texts(css("tbody .badge")) == ["admin", "customer", "disabled"]
    expect ann.send(Server.people.list(Query {})) fails e and e.kind is :signed_out
  })
}

test "staff can't give a role, or change their equals or an admin" with scenarios {
  play(() => {
    ((ann, _), _) = (invited("ann", :staff), invited("bo", :staff))
    inviting = Server.people.invite("cy", "cy@example.com", :staff)
    expect ann.send(inviting) fails e and e.kind is :forbidden
    for person in ann.send(Server.people.list(Query {})).rows {
      expect ann.send(Server.people.set_disabled(person.id, true)) fails e and e.kind is :forbidden
    }
  })
}

test "an admin can disable another, even the first, but not themselves" with scenarios {
  play(() => {
    ((ann, ann_id), first) = (invited("ann", :admin), signed_in("admin"))
    _ = ann.send(Server.people.set_disabled(id_of(ann, "admin"), true))
    expect first.send(Server.people.list(Query {})) fails e and e.kind is :signed_out
    expect ann.send(Server.people.set_disabled(ann_id, true)) fails e and e.kind is :forbidden
  })
}

test "accounts can be searched, filtered and sorted" with scenarios {
  play(() => {
    ((bo, _), _) = (invited("bo", :staff), invited("cy"))
    (query, names) = each(
      (Query {}, "Admin bo cy"),
      (Query { sort: "-name" }, "cy bo Admin"),
      (Query { search: "CY@" }, "cy"),
      (Query { filter: "role:staff" }, "bo"),
    )
    expect bo.send(Server.people.list(query)).rows.map(person => person.name).join(" ") == names
  })
}

// ## Disabling

fn is_shut_out(staff: TestClient, name: Str) -> Bool {
  staff.send(Server.people.list(Query { search: "{name}@" })).rows.any(it => it.is_disabled)
}

test "staff who aren't admins can't disable or enable a customer" with scenarios, test_tabs {
  play(() => {
    UnhappyAnn { admin, sam, account_id, trial_id } = unhappy_ann()
    expect sam.send(Server.people.set_disabled(account_id, true)) fails e and e.kind is :forbidden
    expect signed_in("ann").send(Server.survey.mine()).size == 1
    expect sam.send(Server.deliveries.one(trial_id)).history.size == 1
    tab = sam.open_tab("/people")
    expect tab.is_visible("ann@example.com") and not tab.is_visible("Change ann@example.com")

    _ = admin.send(Server.people.set_disabled(account_id, true))
    expect sam.send(Server.people.set_disabled(account_id, false)) fails e and e.kind is :forbidden
    expect is_shut_out(admin, "ann")
  })
}

test "only an admin can withdraw a disabled person's invitation, which lets them join"
    with scenarios, test_tabs {
  play(() => {
    (admin, (sam, _)) = (signed_in("admin"), invited("sam", :staff))
    for name in ["ann", "bo"] { send_invitation(sam, name, :customer) }

    ann_id = id_of(admin, "ann")
    _ = admin.send(Server.people.set_disabled(ann_id, true))
    expect sam.send(Server.people.withdraw(ann_id)) fails e and e.kind is :forbidden

    tab = sam.open_tab("/people")
    expect not tab.is_visible("Change ann@example.com")
    tab.click("Change bo@example.com")
    expect tab.texts(css("[role=menuitem]")) == ["Withdraw the invitation"]
    tab.click("Withdraw the invitation")
    expect not tab.is_visible("bo@example.com") and is_shut_out(admin, "ann")
    admin.send(Server.people.withdraw(ann_id))
    expect not is_shut_out(admin, "ann")
  })
}

test "a history says who disabled or enabled its customer, once for each change"
    with scenarios, test_tabs {
  play(() => {
    UnhappyAnn { admin, sam, account_id, trial_id } = unhappy_ann()
    for is_disabled in [false, true, true] {
      _ = admin.send(Server.people.set_disabled(account_id, is_disabled))
    }

    wait(24h * 25)
    _ = admin.send(Server.people.set_disabled(account_id, false))
    tab = sam.open_tab("/deliveries/{trial_id}")
    expect tab.texts(css(".history span")) == [
      "Recorded the delivery",
      "Disabled the customer's account",
      "Enabled the customer's account",
    ]

    stamps = tab.texts(css(".history small"))
    expect stamps[1].starts_with("Admin (admin@example.com), Mar 1, 2027")
    expect stamps[2].starts_with("Admin (admin@example.com), Mar 26, 2027")
  })
}

test "withdrawing a disabled person's invitation is in their history too" with scenarios {
  play(() => {
    (admin, cloud) = open_shop()
    id = deliver(admin, "ann", cloud, "2027-02-22")
    send_invitation(admin, "ann", :customer)
    _ = admin.send(Server.people.set_disabled(id_of(admin, "ann"), true))
    admin.send(Server.people.withdraw(id_of(admin, "ann")))
    expect admin.send(Server.deliveries.one(id)).history.size == 3
  })
}

test "two admins who disable someone at once add one line" with scenarios {
  play(() => {
    UnhappyAnn { admin, account_id, trial_id, .. } = unhappy_ann()
    admins = [copy admin, invited("tam", :admin).0]
    disabling = Server.people.set_disabled(account_id, true)
    statuses =
      simulate(only: [], () => tasks.map_index(2, i => admins[i].post_call(disabling).status()))
    expect statuses == [200, 200]
    expect admin.send(Server.deliveries.one(trial_id)).history.size == 2
  })
}
