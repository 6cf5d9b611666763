import test_tabs { BrowserTab, css }
import extra/data_table { Query }
import server/scenarios { TestClient, anonymous, checkpoint, kill, start, wait }
import ./account { mailed_code, post_join, signed_in }
import ./main { play }
import ./people { id_of, invited }
import ./reset
import ./roles { Role }

// Returns the code in the link that they're mailed.
fn invite(inviter: TestClient, name: Str, role: Role) -> Text {
  since = checkpoint()
  inviter.send(Server.people.invite(name, "{name}@example.com", role))
  mailed_code(name, since)
}

// Returns the role that they sign in with, if the link works.
fn accept(name: Str, link: Str) -> Role? {
  anonymous().send(Server.reset.set_password(link, "a-password")) catch _ { return none }
  profile = signed_in(name).send(Server.account.profile())
  if profile.is_admin { :admin } else if profile.is_staff { :staff } else { :customer }
}

fn disable(admin: TestClient, name: Str, is_disabled: Bool = true) {
  _ = admin.send(Server.people.set_disabled(id_of(admin, name), is_disabled))
}

fn give_role(admin: TestClient, name: Str, role: Role) {
  _ = admin.send(Server.people.set_role(id_of(admin, name), role))
}

test "disabling or demoting an admin ends the invitations to be staff or an admin, and says whose"
    with scenarios, test_tabs {
  play(() => {
    (admin, (bea, _), is_demoted) = (signed_in("admin"), invited("bea", :admin), each(false, true))
    eves = invite(bea, "eve", :customer)
    links = [
      ("bea2", invite(bea, "bea2", :admin)),
      ("bea3", invite(bea, "bea3", :customer)),
      ("tom", invite(admin, "tom", :staff)),
    ]
    give_role(bea, "bea3", :admin)

    // Her row leaves the table if she's demoted.
    tab = admin.open_tab("/people?filter=role:admin")
    tab.click("Change bea@example.com")
    if is_demoted {
      tab.click("Make staff")
      tab.click("Change the role")
    } else {
      tab.click("Disable")
    }

    for (name, link) in links { expect accept(name, link) is none }
    wait(1m)
    expect tab.is_visible(
      "That ended the invitations to be staff or an admin for bea2@example.com, bea3@example.com, tom@example.com. You can invite them again."
    )

    if is_demoted {
      give_role(admin, "bea", :admin)
    } else {
      disable(admin, "bea", is_disabled: false)
    }

    kill()
    start([])
    for (name, link) in links { expect accept(name, link) is none }
    expect accept("eve", eves) == :customer
    expect accept("tom", invite(admin, "tom", :staff)) == :staff
  })
}

test "disabling staff ends no invitation" with scenarios {
  play(() => {
    (admin, _) = (signed_in("admin"), invited("sam", :staff))
    link = invite(admin, "tom", :staff)
    disable(admin, "sam")
    expect accept("tom", link) == :staff
  })
}

test "someone who is disabled stays so when their invitation ends" with scenarios {
  play(() => {
    (admin, _) = (signed_in("admin"), invited("bea", :admin))
    link = invite(admin, "una", :staff)
    disable(admin, "una")
    disable(admin, "bea")
    expect accept("una", link) is none

    since = checkpoint()
    _ = post_join("una", none)
    expect post_join("una", mailed_code("una", since)).status() != 200
    expect anonymous().send(Server.account.sign_in("una@example.com", "a-password")) fails _
    expect admin.send(Server.people.list(Query { search: "una" })).rows[0].is_disabled
  })
}
