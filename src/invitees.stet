// An invitation holds its address even once it has expired, which would keep a customer from
// creating an account when their questionnaire's mail asks them to.
import server/backend { Password }
import server/email_codes
import server/members { Member }
import server/rules
import ./roles { Role }
import ./state { database }

// Gives an invited customer their first password, if `code` was mailed to their address. That's no
// more than joining would have given them. Returns false if there's no such customer or code.
pub fn accept_by_code(email: Str, password: Password, code: Str) -> Bool {
  invitee = database.members().by_name(email) else return false
  if not may_accept(invitee) or not email_codes.is_valid(invitee.name, code, database) {
    return false
  }

  hash = backend.hash_password(password, database)
  database.change(rules.no_caller(), (_, tx) => {
    // Staff may have changed the account while the password was hashed.
    if tx.members.get(invitee.id) != invitee { return false }
    members.set_password(edit tx, invitee.id, hash, members.allowed_by_app(), database)
    members.confirm_address(edit tx, invitee.id, invitee.name, members.allowed_by_app(), database)
    true
  })
}

// An invitation with a higher role is only accepted by its link, so that it stays expired.
fn may_accept(member: Member) -> Bool {
  member.invited and not member.disabled and member.role == Role.customer.rank()
}
