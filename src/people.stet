// What dispatchers and admins do to other people's accounts. Each can change those of a lower rank,
// and admins can also demote or disable each other. Nobody can change their own, so an admin is
// always left.
//
// Nothing here sets a password or an address, since whoever can do that can sign in as anyone, and
// read what's private to them. People choose their own passwords, by a link that's mailed to them.
import server/backend { After, ServerZone, Staff, Tx }
import server/members
import server/password_reset
import ./access
import ./account
import ./account { UserName }
import ./account_mail
import ./call { Stamp }
import ./in_step
import ./roles
import ./roles { Role }
import ./state { database, State }

// If the role went to whoever joined first, a stranger could take over a new server. If no admin
// can sign in, a new ADMIN_EMAIL adds another, who can then disable the old ones.
pub fn add_first_admin() {
  members.add_admin_from_env_with(
    "ADMIN_EMAIL",
    "ADMIN_PASSWORD",
    database,
    Role.admin.rank(),
    (draft, admin) => { draft.state.names.insert(admin.id, "Admin") },
  )
}

pub fn can_sign_in(member: members.Member) -> Bool { not member.invited and not member.disabled }

pub data Person {
  key id: Text,
  name: Text,
  email: Text,
  role: Role,
  is_invited: Bool,
  is_disabled: Bool,
  may_change: Bool,
}

export query list(staff: Staff) -> List<Person> {
  database.members().list().items.map(member => Person {
    id: member.id,
    name: account.name_of(database.state(), member.id),
    email: member.name,
    role: roles.with_rank(member.role),
    is_invited: member.invited,
    is_disabled: member.disabled,
    may_change: access.may_change_account(staff, member),
  })
}

// Adds a member, and mails them a link. Until they've used it, inviting them again sends a new one.
// Checking the mail settings needs a port, which a transaction can't use. So this returns `After`,
// and Invitation's `save` is the transaction.
export mutation invite(_: Staff, name: UserName, email: Text, role: Role) -> After<Invitation, ()> {
  account_mail.check_can_send()
  After(Invitation { name, email, role })
}

data Invitation { name: UserName, email: Text, role: Role }

Invitation is backend.Change {
  fn save(self, staff: Staff, edit db: State, edit tx: Tx) {
    access.check_may_invite(staff, @role)
    member = password_reset.invite(edit tx, @email, members.as_staff(staff), database)
    members.set_role(edit tx, member.id, @role.rank(), members.as_staff(staff), database)
    db.names.put(member.id, @name)
  }
}

// Removes someone who hasn't accepted, which ends their link and frees their address.
export mutation withdraw(staff: Staff, zone: ServerZone, edit db: State, edit tx: Tx, id: Text) {
  members.withdraw_invitation(edit tx, id, members.as_staff(staff), database)
  if access.card_to_change(db, staff, tx, id) is not none {
    in_step.remove_card(edit db, id, Stamp.of(tx), today: zone.to_local(tx.now).date)
  }

  db.names.remove(id)
}

// Returns how many invitations dropped to a member's role.
export mutation set_role(staff: Staff, edit _db: State, edit tx: Tx, id: Text, role: Role) -> Int {
  access.check_may_give_roles(staff)
  demotes_admin = role is not :admin and tx.members.get(id) is some(was) and is_joined_admin(was)
  members.set_role(edit tx, id, role.rank(), members.as_staff(staff), database)
  if demotes_admin { drop_invited_roles(staff, edit tx) } else { 0 }
}

// For someone who has left. They're signed out and can't sign in, and their rows stay. Returns how
// many invitations dropped to a member's role.
export mutation set_disabled(
  staff: Staff,
  zone: ServerZone,
  edit db: State,
  edit tx: Tx,
  id: Text,
  is_disabled: Bool,
) -> Int {
  if not is_disabled {
    members.enable(edit tx, id, members.as_staff(staff), database)
    return 0
  }

  disables_admin = tx.members.get(id) is some(was) and is_joined_admin(was) and not was.disabled
  members.disable(edit tx, id, members.as_staff(staff), database)
  in_step.take_out_or_close(edit db, id, Stamp.of(tx), today: zone.to_local(tx.now).date)
  if disables_admin { drop_invited_roles(staff, edit tx) } else { 0 }
}

fn is_joined_admin(member: members.Member) -> Bool {
  member.role >= Role.admin.rank() and not member.invited
}

// An admin could have given a role to any invitation, whoever sent it, and its address may be hers.
// Returns how many dropped.
fn drop_invited_roles(staff: Staff, edit tx: Tx) -> Int {
  raised = tx.members.list().items.filter(it => it.invited and it.role > Role.member.rank())
  for member in raised {
    members.set_role(edit tx, member.id, Role.member.rank(), members.as_staff(staff), database)
  }

  raised.size
}
