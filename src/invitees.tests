import tasks
import test_tabs { open_tab }
import server/scenarios { anonymous, checkpoint, wait }
import ./account
import ./main { play }
import ./people
import ./reset
import ./helpers/accounts {
  code_to_join, id_of, invite, join_by_form, joined, mailed_code, post_join, signed_in,
}

fn can_sign_in(password: Str) -> Bool {
  anonymous().post_call(Server.account.sign_in("kim@example.com", password)).status() == 200
}

test "an invited customer joins by the form, which ends their link" with scenarios, test_tabs {
  play(() => {
    link = invite(signed_in("admin"), "kim", :customer)
    tab = open_tab("/")
    join_by_form(tab, "Kim")
    expect tab.is_visible("How are you sleeping?")
    expect anonymous().send(Server.reset.set_password(link, "another-password")) fails _

    // She can still reset a forgotten password.
    since = checkpoint()
    anonymous().send(Server.reset.send_link("kim@example.com"))
    anonymous().send(Server.reset.set_password(mailed_code("kim", since), "another-password"))
    expect can_sign_in("another-password")
  })
}

test "an invitation isn't accepted by a code that went to anyone else" with scenarios {
  play(() => {
    _ = invite(signed_in("admin"), "kim", :customer)

    // The second begins with a Kelvin sign, which only looks like a K.
    stranger = each("bo", "\u{212A}im")
    code = code_to_join(stranger)
    expect post_join("kim", code).contains("That code is wrong")
    _ = post_join(stranger, code)
    expect not can_sign_in("a-password")
  })
}

test "joining doesn't accept an invitation to be staff" with scenarios {
  play(() => {
    _ = invite(signed_in("admin"), "kim", each(Role.staff, Role.admin))
    wait(each(1m, 24h * 8))
    expect post_join("kim", code_to_join("kim")).contains("already been invited")
    expect not can_sign_in("a-password")
  })
}

test "joining doesn't replace a password" with scenarios {
  play(() => {
    if each(true, false) { _ = invite(signed_in("admin"), "kim", :customer) }
    _ = joined("kim")
    again = Server.account.join("Kim", "kim@example.com", "another-password", code_to_join("kim"))
    expect anonymous().send(again) fails _
    expect can_sign_in("a-password")
  })
}

test "a customer who is disabled while they join stays shut out" with scenarios {
  play(() => {
    admin = signed_in("admin")
    _ = invite(admin, "kim", :customer)
    (code, disabling) = (code_to_join("kim"), Server.people.set_disabled(id_of(admin, "kim"), true))
    replies = simulate(only: [], () => {
      tasks.map_index(2, i => if i == 0 {
        post_join("kim", code)
      } else {
        admin.post_call(disabling)
      })
    })

    expect replies[1].status() == 200 and not can_sign_in("a-password")
  })
}
