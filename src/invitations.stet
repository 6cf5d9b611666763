// An invitation is an offer of an account, which its holder accepts by a mailed link.
import server/backend { Staff, Tx }
import server/members
import server/password_reset
import ./account { UserName }
import ./roles { Role }
import ./state { database, State }

pub data Invitation { name: UserName, email: Text, role: Role }

pub Invitation is backend.Change {
  fn save(self, staff: Staff, edit db: State, edit tx: Tx) {
    if @role is not :customer { roles.check_at_least(staff.role, :admin) }
    member = password_reset.invite(edit tx, @email, members.as_staff(staff), database)
    members.set_role(edit tx, member.id, @role.rank(), members.as_staff(staff), database)
    db.add_person(tx, member.id, @name)
  }
}

// ## When an admin is disabled or demoted

// Ends every invitation to be staff or an admin, and returns their addresses. An admin can raise
// the role of anyone's invitation, so it doesn't matter who sent one.
pub fn end_for_staff(staff: Staff, edit db: State, edit tx: Tx) -> List<Text> {
  invitees = tx.members.list().items.filter(it => it.invited and it.role >= Role.staff.rank())
  for invitee in invitees {
    invariant (tx.user_id, tx.role, tx.now) == ((old tx).user_id, (old tx).role, (old tx).now)

    end_one(staff, edit tx, invitee.id)
  }

  // The rules' proofs need every account to be settled before a key is removed.
  for invitee in invitees {
    invariant every id: Text {
      db.customer_keys.row(id) == (old db).customer_keys.row(id)
        or (db.customer_keys.row(id) is none and tx.members.get(id) is none)
    }

    if tx.members.get(invitee.id) is none { db.remove_person(tx, invitee.id) }
  }

  invitees.map(it => copy it.name).sorted()
}

// Removing a disabled account would let its holder join, so that one stays, as a customer's.
pub fn end_one(staff: Staff, edit tx: Tx, id: Str) {
  claim if (old tx).members.get(id)?.disabled == true { members.withdraw_invitation never called }

  if tx.members.get(id)?.disabled == true {
    members.set_role(edit tx, id, Role.customer.rank(), members.as_staff(staff), database)
  } else {
    members.withdraw_invitation(edit tx, id, members.as_staff(staff), database)
  }
}
