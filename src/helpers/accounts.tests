// The people in a scene. Each one's address is their name at example.com.
//
// `Server.FILE.NAME(…)` makes the call that the page would. A client's `send` sends it and returns
// the result, or fails as it would on the page. `post_call` returns the whole reply.
import test_tabs { BrowserTab }
import extra/data_table { Query }
import server/scenarios {
  Checkpoint, Reply, TestClient, anonymous, as_user, becomes_true, checkpoint, last_as_reply,
}
import ../account
import ../people
import ../reset
import ../roles { Role }

// Returns the code in the newest mail to them, which starts with that or with a link that ends in
// it.
pub fn mailed_code(name: Str, since: Checkpoint) -> Text {
  to_them: Text = "MAIL {name.lower_ascii()}@example.com"
  expect becomes_true(20s, () => not since.outgoing_calls(to_them).is_empty())
  line = copy last_as_reply(since.outgoing_calls(to_them)).body.lines()[0]
  Text(line.cut('#').1 else line)
}

// The settings in `play` add an admin, who is `signed_in("admin")`.
pub fn signed_in(name: Str) -> TestClient {
  signing_in = Server.account.sign_in("{name}@example.com", "a-password")
  as_user(name).with_login(anonymous().post_call(signing_in))
}

pub fn sign_in_by_form(tab: BrowserTab, name: Str, password: Str) {
  tab.type("Email", "{name}@example.com")
  tab.type("Password", password)
  tab.click("Sign in")
}

pub fn id_of(staff: TestClient, name: Str) -> Text {
  found = staff.send(Server.people.list(Query { search: name })).rows
  copy (found.first_where(it => it.email == "{name}@example.com") else panic("not listed")).id
}

// ## Joining

pub fn joined(name: Str) -> TestClient {
  as_user(name).with_login(post_join(name, code_to_join(name)))
}

pub fn code_to_join(name: Str) -> Text {
  since = checkpoint()
  _ = post_join(name, none)
  mailed_code(name, since)
}

pub fn post_join(name: Str, code: Text?) -> Reply {
  anonymous().post_call(Server.account.join(name, "{name}@example.com", "a-password", code))
}

pub fn join_by_form(tab: BrowserTab, name: Str) {
  tab.click("Create an account")
  tab.type("Email", "{name}@example.com")
  tab.type("Name", name)
  tab.type("Password", "a-password")
  since = checkpoint()
  tab.click("Join")
  tab.type("Code", mailed_code(name, since))
  tab.click("Join")
}

// ## Invitations

// Returns someone who has accepted the admin's invitation, and their account's id.
pub fn invited(name: Str, role: Role = :customer) -> (TestClient, Text) {
  admin = signed_in("admin")
  anonymous().send(Server.reset.set_password(invite(admin, name, role), "a-password"))
  (signed_in(name), id_of(admin, name))
}

// Waits for the mail, and returns the code in its link.
pub fn invite(inviter: TestClient, name: Str, role: Role) -> Text {
  since = checkpoint()
  send_invitation(inviter, name, role)
  mailed_code(name, since)
}

// This doesn't wait for the mail, so it works while the relay is down.
pub fn send_invitation(inviter: TestClient, name: Str, role: Role) {
  inviter.send(Server.people.invite(name, "{name}@example.com", role))
}
