// What staff and admins do to other people's accounts. Staff can invite customers. Admins can also
// give roles and disable people, even each other. Nobody can change their own account, so an admin
// is always left. This file has the exports, and leaves their work to people_list.stet,
// invitations.stet and disabling.stet.
//
// Nothing here sets a password or an address, since whoever can do that can sign in as anyone, and
// read what's private to them. People choose their own passwords, by a link that's mailed to them.
import extra/data_table { Query, ServerPage }
import server/backend { After, Staff, Tx }
import server/members
import ./account { UserName }
import ./account_mail
import ./disabling
import ./invitations { Invitation }
import ./people_list { Person }
import ./roles { Role }
import ./state { database, State }

export query list(staff: Staff, query: Query) -> ServerPage<Person> {
  people_list.page(staff, query)
}

// Adds a member, and mails them a link. Until they've used it, inviting them again sends a new one.
// Checking the mail settings needs a port, which a transaction can't use. So this returns `After`,
// and Invitation's `save` is the transaction.
export mutation invite(_: Staff, name: UserName, email: Text, role: Role) -> After<Invitation, ()> {
  account_mail.check_can_send()
  After(Invitation { name, email, role })
}

// Removes someone who hasn't accepted, which ends their link and frees their address.
export mutation withdraw(staff: Staff, edit db: State, edit tx: Tx, id: Text) {
  // Someone who was disabled could then join, so it has to count as enabling them.
  claim if succeeds and (old tx).members.get(id)?.disabled == true {
    set_disabled(id: id, is_disabled: false) returned _
  }

  if tx.members.get(id)?.disabled == true { _ = set_disabled(staff, edit db, edit tx, id, false) }
  members.withdraw_invitation(edit tx, id, members.as_staff(staff), database)
  db.remove_person(tx, id)
}

// Returns the addresses whose invitations this ended.
export mutation set_role(
  staff: Staff,
  edit db: State,
  edit tx: Tx,
  id: Text,
  role: Role,
) -> List<Text> {
  claim if succeeds
      and role != :admin
      and (old tx).members.get(id) is some(was)
      and was.role >= Role.admin.rank()
      and not was.invited {
    invitations.end_for_staff returned _
  }

  roles.check_at_least(staff.role, :admin)
  demotes_admin = role is not :admin and is_joined_admin(tx, id)
  members.set_role(edit tx, id, role.rank(), members.as_staff(staff), database)
  if demotes_admin { invitations.end_for_staff(staff, edit db, edit tx) } else { [] }
}

// Someone who is disabled is signed out and can't sign in, so they count as silent from then on.
// Returns the addresses whose invitations this ended.
export mutation set_disabled(
  staff: Staff,
  edit db: State,
  edit tx: Tx,
  id: Text,
  is_disabled: Bool,
) -> List<Text> {
  claim if succeeds { (old tx).role >= Role.admin.rank() }
  claim if succeeds { disabling.is_noted(old db, db, old tx, id, is_disabled) }
  claim if succeeds
      and is_disabled
      and (old tx).members.get(id) is some(was)
      and not was.disabled
      and was.role >= Role.admin.rank()
      and not was.invited {
    invitations.end_for_staff returned _
  }

  roles.check_at_least(tx.role, :admin)
  if not is_disabled {
    disabling.enable(staff, edit db, edit tx, id)
    return []
  }

  ousts_admin = is_joined_admin(tx, id) and tx.members.get(id)?.disabled == false
  disabling.disable(staff, edit db, edit tx, id)
  if ousts_admin { invitations.end_for_staff(staff, edit db, edit tx) } else { [] }
}

fn is_joined_admin(tx: Tx, id: Str) -> Bool {
  tx.members.get(id) is some(member) and not member.invited and member.role >= Role.admin.rank()
}
