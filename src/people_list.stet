// The staff's table of accounts. The server searches, sorts and pages it.
import fields
import text_search
import extra/data_table { Query, ServerPage }
import server/backend { Staff }
import server/members
import ./account
import ./roles { Role }
import ./state { database }

pub data Person {
  key id: Text,
  name: Text,
  email: Text,
  role: Role,
  is_invited: Bool,
  is_disabled: Bool,
  may_change: Bool,
}

pub Person is fields.Fields

pub fn page(staff: Staff, query: Query) -> ServerPage<Person> {
  var found = everyone(staff)
  (words, chosen) = (query.search_words(), query.filter_values("role"))
  found.retain(person => chosen.is_empty() or chosen.has(person.role.name))
  found.retain(
    person => words.all(word => text_search.contains("{person.name} {person.email}", word))
  )

  order = query.order("-role")
  match order.field {
    "name" => found.sort_by(person => text_search.fold(person.name))
    "email" => found.sort_by(person => person.email)
    else => found.sort_by(person => person.role.rank())
  }

  if order.is_descending { found.reverse() }
  query.page_of(found)
}

fn everyone(staff: Staff) -> List<Person> {
  database.members().list().items.map(member => Person {
    id: member.id,
    name: account.name_of(database.state(), member.id),
    email: member.name,
    role: roles.with_rank(member.role),
    is_invited: member.invited,
    is_disabled: member.disabled,
    may_change: may_change(staff, member),
  })
}

// All that other staff can change is to withdraw an invitation.
fn may_change(staff: Staff, member: members.Member) -> Bool {
  if staff.role >= Role.admin.rank() { return member.id != staff.id }
  member.role < staff.role and member.invited and not member.disabled
}
