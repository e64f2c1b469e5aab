// What managers do to other people's accounts. They can demote or disable each other, but nobody
// can change their own account, so a manager is always left.
//
// Nothing here sets a password or an address, since whoever can do that can sign in as anyone, and
// read what's private to them. People choose their own passwords, by a link that's mailed to them.
import calls { Edit }
import server/backend { After, Staff, Tx }
import server/members
import server/password_reset
import ./access
import ./account
import ./account { UserName }
import ./account_mail
import ./invitations
import ./roles
import ./roles { Role }
import ./state { database, Home, State }

// If the role went to whoever joined first, a stranger could take over a new server. If no manager
// can sign in, a new ADMIN_EMAIL adds another, who can then disable the old ones.
pub fn add_first_manager() {
  members.add_admin_from_env_with(
    "ADMIN_EMAIL",
    "ADMIN_PASSWORD",
    database,
    Role.manager.rank(),
    (draft, manager) => { draft.state.names.insert(manager.id, "Manager") },
  )
}

pub data Standing { role: Role, apartment_id: Text? }

fn standing_of(db: State, user_id: Str, rank: Int) -> Standing {
  Standing { role: roles.with_rank(rank), apartment_id: db.homes.get(user_id)?.apartment_id }
}

pub data Person {
  key id: Text,
  name: Text,
  email: Text,
  standing: Standing,
  apartment_name: Text,
  is_invited: Bool,
  needs_inviting_again: Bool,
  is_disabled: Bool,
  is_me: Bool,
}

export query list(staff: Staff) -> List<Person> {
  claim if succeeds { staff.role >= Role.manager.rank() }

  access.check_manager(staff.role)
  db = database.state()
  database.members().list().items.map(member => Person {
    id: member.id,
    name: account.name_of(db, member.id),
    email: member.name,
    standing: standing_of(db, member.id, member.role),
    apartment_name: db.homes.get(member.id).map(home => db.apartment(home.apartment_id).name)
      else "",
    is_invited: member.invited,
    needs_inviting_again: db.invitations.get(member.id) == :ended,
    is_disabled: member.disabled,
    is_me: member.id == staff.id,
  })
}

// Adds a member, and mails them a link. Until they've used it, inviting them again sends a new one.
// Checking the mail settings needs a port, which a transaction can't use. So this returns `After`,
// and Invitation's `save` is the transaction.
export mutation invite(
  _: Staff,
  name: UserName,
  email: Text,
  role: Role,
  apartment_id: Text? = none,
) -> After<Invitation, ()> {
  account_mail.check_can_send()
  After(Invitation { name, email, role, apartment_id })
}

data Invitation { name: UserName, email: Text, role: Role, apartment_id: Text? }

Invitation is backend.Change {
  fn save(self, staff: Staff, edit db: State, edit tx: Tx) {
    claim if succeeds { staff.role >= Role.manager.rank() }
    claim if succeeds {
      any password_reset.invite returned member {
        db.invitations.row(member.id) == :sent_by((old tx).user_id)
      }
    }

    access.check_manager(staff.role)
    member = password_reset.invite(edit tx, @email, members.as_staff(staff), database)
    members.set_role(edit tx, member.id, @role.rank(), members.as_staff(staff), database)
    db.invitations.put(member.id, :sent_by(tx.user_id))
    db.names.put(member.id, @name)
    move(edit db, member.id, @apartment_id, tx.now)
  }
}

// Removes someone who hasn't accepted, which ends their link and frees their address.
export mutation withdraw(staff: Staff, edit db: State, edit tx: Tx, id: Text) {
  claim if succeeds { staff.role >= Role.manager.rank() }

  access.check_manager(staff.role)
  members.withdraw_invitation(edit tx, id, members.as_staff(staff), database)
  db.invitations.remove(id)
  db.names.remove(id)
  db.homes.remove(id)
}

export mutation update(
  staff: Staff,
  edit db: State,
  edit tx: Tx,
  id: Text,
  change: Edit<Standing>,
) -> Standing {
  claim if succeeds { staff.role >= Role.manager.rank() }
  spec was_manager = (old tx).members.get(id)?.role == Role.manager.rank()
  claim if succeeds and was_manager and result.role is not :manager {
    invitations.have_ended(old db, db, id)
  }

  access.check_manager(staff.role)
  member = tx.members.get(id) else fail calls.not_found("That account has been removed.")
  saved = standing_of(db, id, member.role)
  standing = change.over(saved)
  if standing.role != saved.role {
    members.set_role(edit tx, id, standing.role.rank(), members.as_staff(staff), database)
    if standing.role is not :manager { invitations.end_those_from(staff, edit db, edit tx, id) }
  }

  move(edit db, id, standing.apartment_id, tx.now)
  standing
}

fn move(edit db: State, user_id: Str, apartment_id: Text?, now: Moment) {
  id = apartment_id else return db.homes.remove(user_id)
  _ = db.apartment(id)
  if db.homes.get(user_id)?.apartment_id != id {
    db.homes.put(user_id, Home { apartment_id: id, since: now })
  }
}

// For someone who has left. They're signed out and can't sign in, and their rows stay.
export mutation set_disabled(
  staff: Staff,
  edit db: State,
  edit tx: Tx,
  id: Text,
  is_disabled: Bool,
) {
  claim if succeeds { staff.role >= Role.manager.rank() }
  claim if succeeds and is_disabled { invitations.have_ended(old db, db, id) }
  claim is_disabled or identical(db, old db)

  access.check_manager(staff.role)
  if is_disabled {
    members.disable(edit tx, id, members.as_staff(staff), database)
    invitations.end_those_from(staff, edit db, edit tx, id)
  } else {
    members.enable(edit tx, id, members.as_staff(staff), database)
  }
}
