// What staff and admins do to other people's accounts. Staff can invite customers. Admins can also
// give roles and disable people, even each other. Nobody can change their own account, so an admin
// is always left.
//
// Nothing here sets a password or an address, since whoever can do that can sign in as anyone, and
// read what's private to them. People choose their own passwords, by a link that's mailed to them.
import extra/data_table { Query, ServerPage }
import server/backend { After, Staff, Tx }
import server/members
import server/password_reset
import ./account { UserName }
import ./account_mail
import ./people_list { Person }
import ./roles { Role }
import ./state { database, State }
import ./trial { Entry, Event, Stamp, Trial }

export query list(staff: Staff, query: Query) -> ServerPage<Person> {
  people_list.page(staff, query)
}

// Adds a member, and mails them a link. Until they've used it, inviting them again sends a new one.
// Checking the mail settings needs a port, which a transaction can't use. So this returns `After`,
// and Invitation's `save` is the transaction.
export mutation invite(_: Staff, name: UserName, email: Text, role: Role) -> After<Invitation, ()> {
  account_mail.check_can_send()
  After(Invitation { name, email, role })
}

data Invitation { name: UserName, email: Text, role: Role }

Invitation is backend.Change {
  fn save(self, staff: Staff, edit db: State, edit tx: Tx) {
    if @role is not :customer { roles.check_at_least(staff.role, :admin) }
    member = password_reset.invite(edit tx, @email, members.as_staff(staff), database)
    members.set_role(edit tx, member.id, @role.rank(), members.as_staff(staff), database)
    db.add_person(tx, member.id, @name)
  }
}

// Removes someone who hasn't accepted, which ends their link and frees their address.
export mutation withdraw(staff: Staff, edit db: State, edit tx: Tx, id: Text) {
  // Someone who was disabled could then join, so it has to count as enabling them.
  claim if succeeds and (old tx).members.get(id)?.disabled == true {
    set_disabled(id: id, is_disabled: false) returned _
  }

  if tx.members.get(id)?.disabled == true { _ = set_disabled(staff, edit db, edit tx, id, false) }
  members.withdraw_invitation(edit tx, id, members.as_staff(staff), database)
  db.remove_person(tx, id)
}

// Returns the addresses whose invitations this ended.
export mutation set_role(
  staff: Staff,
  edit db: State,
  edit tx: Tx,
  id: Text,
  role: Role,
) -> List<Text> {
  claim if succeeds
      and role != :admin
      and (old tx).members.get(id) is some(was)
      and was.role >= Role.admin.rank()
      and not was.invited {
    end_staff_invitations returned _
  }

  roles.check_at_least(staff.role, :admin)
  demotes_admin = role is not :admin and is_joined_admin(tx, id)
  members.set_role(edit tx, id, role.rank(), members.as_staff(staff), database)
  if demotes_admin { end_staff_invitations(staff, edit db, edit tx) } else { [] }
}

// Someone who is disabled is signed out and can't sign in, so they count as silent from then on.
// Returns the addresses whose invitations this ended.
export mutation set_disabled(
  staff: Staff,
  edit db: State,
  edit tx: Tx,
  id: Text,
  is_disabled: Bool,
) -> List<Text> {
  claim if succeeds { (old tx).role >= Role.admin.rank() }

  // If this changes the account, each of its deliveries gains one line. Nothing else changes them.
  spec is_change = (old tx).members.get(id)?.disabled == not is_disabled
  spec line = Entry {
    stamp: Stamp { by: (old tx).user_id, at: (old tx).now },
    event: if is_disabled { :customer_disabled } else { :customer_enabled },
  }

  claim if succeeds {
    every trial_id: Text {
      was = (old db).trials.row(trial_id)
      if is_change
          and was is some(saved)
          and (old db).customer_keys.row(id) == saved.contact.owner {
        db.trials.row(trial_id) is some(noted) and has_gained_only(saved, noted, line)
      } else {
        db.trials.row(trial_id) == was
      }
    }
  }

  claim if succeeds
      and is_disabled
      and is_change
      and (old tx).members.get(id) is some(was)
      and was.role >= Role.admin.rank()
      and not was.invited {
    end_staff_invitations returned _
  }

  roles.check_at_least(tx.role, :admin)
  was_disabled = tx.members.get(id)?.disabled
  disables_admin = is_disabled and is_joined_admin(tx, id)
  if is_disabled {
    members.disable(edit tx, id, members.as_staff(staff), database)
  } else {
    members.enable(edit tx, id, members.as_staff(staff), database)
  }

  if was_disabled != not is_disabled { return [] }
  event: Event = if is_disabled { :customer_disabled } else { :customer_enabled }
  note_on_each_trial(edit db, id, Stamp.of(tx), event)
  if disables_admin { end_staff_invitations(staff, edit db, edit tx) } else { [] }
}

fn is_joined_admin(tx: Tx, id: Str) -> Bool {
  tx.members.get(id) is some(member) and not member.invited and member.role >= Role.admin.rank()
}

// An admin can raise the role of anyone's invitation, so it doesn't matter who sent one. Returns
// their addresses.
fn end_staff_invitations(staff: Staff, edit db: State, edit tx: Tx) -> List<Text> {
  invitees = tx.members.list().items.filter(it => it.invited and it.role >= Role.staff.rank())
  for invitee in invitees {
    invariant (tx.user_id, tx.role, tx.now) == ((old tx).user_id, (old tx).role, (old tx).now)

    end_invitation(staff, edit tx, invitee.id)
  }

  // The rules' proofs need every account to be settled before a key is removed.
  for invitee in invitees {
    invariant every id: Text {
      db.customer_keys.row(id) == (old db).customer_keys.row(id)
        or (db.customer_keys.row(id) is none and tx.members.get(id) is none)
    }

    if tx.members.get(invitee.id) is none { db.remove_person(tx, invitee.id) }
  }

  invitees.map(it => copy it.name).sorted()
}

// Removing a disabled account would let its holder join, so that one stays, as a customer's.
pub fn end_invitation(staff: Staff, edit tx: Tx, id: Str) {
  claim if (old tx).members.get(id)?.disabled == true { members.withdraw_invitation never called }

  if tx.members.get(id)?.disabled == true {
    members.set_role(edit tx, id, Role.customer.rank(), members.as_staff(staff), database)
  } else {
    members.withdraw_invitation(edit tx, id, members.as_staff(staff), database)
  }
}

fn note_on_each_trial(edit db: State, account_id: Str, stamp: Stamp, event: Event) {
  key = db.customer_keys.get(account_id) else panic("each account has a key")
  ids = db.trials.all_with_key(it => it.customer, key).keys()
  for done, id in ids {
    invariant every trial_id: Text {
      was = (old db).trials.row(trial_id)
      if ids[..done].has(trial_id) and was is some(saved) {
        db.trials.row(trial_id) is some(noted)
          and has_gained_only(saved, noted, Entry { stamp, event })
      } else {
        db.trials.row(trial_id) == was
      }
    }

    _ = db.trials.update(id, saved => saved.note(stamp, event))
  }
}

spec fn has_gained_only(was: Trial, now: Trial, line: Entry) -> Bool {
  now.history[..] == was.history + [line] and Trial { ..now, history: was.history } == was
}
