import tasks
import test_tabs
import extra/data_table { Query }
import server/scenarios { TestClient, anonymous, checkpoint, kill, set_peer, start, wait }
import ./account
import ./main { play }
import ./people
import ./reset
import ./roles { Role }
import ./helpers/accounts {
  code_to_join, id_of, invite, invited, mailed_code, post_join, send_invitation, signed_in,
}

// Returns the role that they sign in with, if the link works.
fn accept(name: Str, link: Str) -> Role? {
  anonymous().send(Server.reset.set_password(link, "a-password")) catch _ { return none }
  profile = signed_in(name).send(Server.account.profile())
  if profile.is_admin { :admin } else if profile.is_staff { :staff } else { :customer }
}

// These two return the addresses whose invitations ended.
fn disable(admin: TestClient, name: Str, is_disabled: Bool = true) -> List<Text> {
  admin.send(Server.people.set_disabled(id_of(admin, name), is_disabled))
}

fn give_role(admin: TestClient, name: Str, role: Role) -> List<Text> {
  admin.send(Server.people.set_role(id_of(admin, name), role))
}

test "disabling or demoting an admin ends the invitations to be staff or an admin, and says whose"
    with scenarios, test_tabs {
  play(() => {
    (admin, (bea, _), is_demoted) = (signed_in("admin"), invited("bea", :admin), each(false, true))
    eves = invite(bea, "eve", :customer)
    links = [
      ("bea2", invite(bea, "bea2", :admin)),
      ("bea3", invite(bea, "bea3", :customer)),
      ("tom", invite(admin, "tom", :staff)),
    ]
    _ = give_role(bea, "bea3", :admin)

    // Her row leaves the table if she's demoted.
    tab = admin.open_tab("/people?filter=role:admin")
    tab.click("Change bea@example.com")
    if is_demoted {
      tab.click("Make staff")
      tab.click("Change the role")
    } else {
      tab.click("Disable")
    }

    for (name, link) in links { expect accept(name, link) is none }
    wait(1m)
    expect tab.is_visible(
      "That ended the invitations to be staff or an admin for bea2@example.com, bea3@example.com, tom@example.com. You can invite them again."
    )

    _ = if is_demoted {
      give_role(admin, "bea", :admin)
    } else {
      disable(admin, "bea", is_disabled: false)
    }

    kill()
    start([])
    for (name, link) in links { expect accept(name, link) is none }
    expect accept("eve", eves) == :customer
    expect accept("tom", invite(admin, "tom", :staff)) == :staff
  })
}

test "disabling staff ends no invitation" with scenarios {
  play(() => {
    (admin, _) = (signed_in("admin"), invited("sam", :staff))
    link = invite(admin, "tom", :staff)
    expect disable(admin, "sam").is_empty()
    expect accept("tom", link) == :staff
  })
}

test "demoting an admin who hasn't yet joined ends no invitation" with scenarios {
  play(() => {
    admin = signed_in("admin")
    (beas, toms) = (invite(admin, "bea", :admin), invite(admin, "tom", :staff))
    expect give_role(admin, "bea", :staff).is_empty()
    expect accept("bea", beas) == :staff and accept("tom", toms) == :staff
  })
}

test "someone who is disabled stays so when their invitation ends" with scenarios {
  play(() => {
    (admin, _) = (signed_in("admin"), invited("bea", :admin))
    link = invite(admin, "una", :staff)
    expect disable(admin, "una").is_empty()
    expect disable(admin, "bea") == ["una@example.com"]
    expect accept("una", link) is none

    expect post_join("una", code_to_join("una")).status() != 200
    expect anonymous().send(Server.account.sign_in("una@example.com", "a-password")) fails _
    expect admin.send(Server.people.list(Query { search: "una" })).rows[0].is_disabled
  })
}

test "an invitation whose mail is still waiting ends too" with scenarios {
  play(() => {
    (admin, (bea, _)) = (signed_in("admin"), invited("bea", :admin))
    set_peer("smtp", :down)
    send_invitation(bea, "bea2", :admin)
    wait(1m)
    expect disable(admin, "bea") == ["bea2@example.com"]
    since = checkpoint()
    set_peer("smtp", :ok)
    wait(2h)
    expect since.outgoing_calls("MAIL").is_empty()
  })
}

test "a waiting invitation isn't one to be staff, once its holder is enabled again" with scenarios {
  play(() => {
    (admin, _) = (signed_in("admin"), invited("bea", :admin))
    set_peer("smtp", :down)
    send_invitation(admin, "una", :staff)
    for name in ["una", "bea"] { _ = disable(admin, name) }
    _ = disable(admin, "una", is_disabled: false)
    since = checkpoint()
    set_peer("smtp", :ok)
    wait(2h)
    expect accept("una", mailed_code("una", since)) == :customer
  })
}

test "an admin who invites and accepts just as she's put out is too early or too late"
    with scenarios {
  set_time_limit(2m)
  play(() => {
    (admin, (bea, id), is_demoted) = (signed_in("admin"), invited("bea", :admin), each(false, true))
    ousting = if is_demoted {
      Server.people.set_role(id, :staff)
    } else {
      Server.people.set_disabled(id, true)
    }

    accepting = Server.reset.set_password(invite(bea, "bea2", :admin), "a-password")
    inviting = Server.people.invite("bea3", "bea3@example.com", :admin)
    replies = simulate(only: [], () => {
      tasks.map_index(3, i => match i {
        0 => admin.post_call(ousting)
        1 => anonymous().post_call(accepting)
        else => bea.post_call(inviting)
      })
    })

    [ousted, accepted, sent] = replies.map(reply => reply.status() == 200) else never
    expect ousted
    expect replies[0].contains("bea2@") == not accepted and replies[0].contains("bea3@") == sent
    others = admin.send(Server.people.list(Query {})).rows
      .filter(it => it.name == "bea2" or it.name == "bea3")
    expect others.map(it => it.is_invited) == if accepted { [false] } else { [] }
  })
}

// ## A plain list of accounts, written from NOTES.md

type Guest = bea | tom | una

type Deed =
  | invite(Guest, Role)
  | give_role(Guest, Role)
  | set_disabled(Guest, Bool)
  | try_to_accept(Guest)
  | crash

type Deeds = List<Deed> where it.size <= 8

data PlainAccount { role: Role, is_invited: Bool = true, is_disabled: Bool = false }

type Office {
  admin: TestClient,
  accounts: Map<Guest, PlainAccount>,
  links: List<(Guest, Text)> = [],
  has_live_link: Set<Guest> = Set(),  // Disabling someone ends theirs.
}

fn Office.invite(edit self, guest: Guest, role: Role) {
  if @accounts.get(guest) is some(it) and (not it.is_invited or it.is_disabled) { return }

  @links.push((guest, invite(@admin, guest.name, role)))
  @accounts[guest] = PlainAccount { role }
  _ = @has_live_link.add(guest)
}

fn Office.change(edit self, guest: Guest, role: Role? = none, is_disabled: Bool? = none) {
  was = copy (@accounts.get(guest) else return)
  now = PlainAccount {
    ..was,
    role: role else was.role,
    is_disabled: is_disabled else was.is_disabled,
  }

  told = if role is none {
    disable(@admin, guest.name, is_disabled: now.is_disabled)
  } else {
    give_role(@admin, guest.name, now.role)
  }

  @accounts[guest] = now
  if now.is_disabled { _ = @has_live_link.swap_remove(guest) }

  var ended = List<Text>()
  is_put_out = now.role != was.role or (now.is_disabled and not was.is_disabled)
  if was.role is :admin and not was.is_invited and is_put_out {
    for other in Guest.all {
      account = copy (@accounts.get(other) else continue)
      if not account.is_invited or account.role is :customer { continue }
      ended.push("{other.name}@example.com")
      if account.is_disabled {
        @accounts[other] = PlainAccount { ..account, role: :customer }
      } else {
        _ = @accounts.swap_remove(other)
      }
    }
  }

  expect told == ended
}

// They try each link that they've had, and then one from "Forgot your password?".
fn Office.try_to_accept(edit self, guest: Guest) {
  account = copy @accounts.get(guest)
  if account?.is_invited == false { return }
  var role: Role? = none
  for (holder, link) in @links {
    if holder == guest and role is none { role = accept(guest.name, link) }
  }

  if role is none {
    wait(11m)
    since = checkpoint()
    anonymous().send(Server.reset.send_link("{guest.name}@example.com"))
    wait(20s)
    if not since.outgoing_calls("MAIL").is_empty() {
      role = accept(guest.name, mailed_code(guest.name, since))
    }
  }

  expect role == if @has_live_link.has(guest) { account?.role } else { none }
  if role is some(taken) {
    @accounts[guest] = PlainAccount { role: taken, is_invited: false }
  }
}

fn Office.carry_out(edit self, deed: Deed) {
  match deed {
    :invite(guest, role) => @invite(guest, role)
    :give_role(guest, role) => @change(guest, role: role)
    :set_disabled(guest, is_disabled) => @change(guest, is_disabled: is_disabled)
    :try_to_accept(guest) => @try_to_accept(guest)
    :crash => {
      kill()
      start([])
    }
  }

  rows = @admin.send(Server.people.list(Query {})).rows
  for guest in Guest.all {
    listed = rows.first_where(it => it.name == guest.name).map(it => PlainAccount {
      role: it.role,
      is_invited: it.is_invited,
      is_disabled: it.is_disabled,
    })

    expect listed == @accounts.get(guest)
  }
}

// Bea is an admin, and Tom and Una are invited to be staff and an admin. At the end, everyone is
// enabled and tries to accept.
fn compare(deeds: [Deed]) {
  play(() => {
    var office = Office { admin: signed_in("admin"), accounts: Map() }
    opening: List<Deed> = [
      :invite(:bea, :admin), :try_to_accept(:bea), :invite(:tom, :staff), :invite(:una, :admin),
    ]
    for deed in opening + deeds { office.carry_out(deed) }
    for guest in Guest.all {
      office.carry_out(:set_disabled(guest, false))
      office.carry_out(:try_to_accept(guest))
    }
  })
}

test "nobody takes a role that was offered before an admin was disabled or demoted" (deeds: Deeds)
    with scenarios {
  set_time_limit(5m)
  compare(deeds)
}

// Few generated lists have these in this order.
test "an invitation that ends while its holder is disabled doesn't come back, but a new one works"
    with scenarios {
  set_time_limit(2m)
  ousting = each(
    Deed.set_disabled(:bea, true),
    Deed.give_role(:bea, :staff),
    Deed.give_role(:bea, :customer),
  )
  compare([:set_disabled(:una, true), ousting, :invite(:tom, :admin), ousting])
}
