// What staff do to other people's accounts. Each can change those of a lower rank, and
// managers can also demote or disable each other. Nobody can change their own, so a manager is
// always left.
//
// Nothing here sets a password or an address, since whoever can do that can sign in as anyone, and
// read what's private to them. People choose their own passwords, by a link that's mailed to them.
import calls
import fields
import server/backend { After, Staff, Tx }
import server/members
import server/password_reset
import ./account
import ./account { UserName }
import ./account_mail
import ./roles
import ./roles { Role }
import ./state { database, State }

// If the role went to whoever joined first, a stranger could take over a new server. If no manager
// can sign in, a new ADMIN_EMAIL adds another, who can then disable the old ones.
pub fn add_first_admin() {
  members.add_admin_from_env_with(
    "ADMIN_EMAIL",
    "ADMIN_PASSWORD",
    database,
    Role.manager.rank(),
    (draft, admin) => { draft.state.names.insert(admin.id, "Manager") },
  )
}

pub data Person {
  key id: Text,
  name: Text,
  email: Text,
  role: Role,
  is_invited: Bool,
  is_disabled: Bool,
  may_change: Bool,
}

pub Person is fields.Fields

export query list(staff: Staff) -> List<Person> {
  database.members().list().items.map(member => Person {
    id: member.id,
    name: account.name_of(database.state(), member.id),
    email: member.name,
    role: roles.with_rank(member.role),
    is_invited: member.invited,
    is_disabled: member.disabled,
    may_change: member.role < staff.role
      or (member.role == staff.role
        and staff.role >= Role.manager.rank()
        and member.id != staff.id),
  })
}

// Adds a member, and mails them a link. Until they've used it, inviting them again sends a new one.
// Checking the mail settings needs a port, which a transaction can't use. So this returns `After`,
// and Invitation's `save` is the transaction.
export mutation invite(_: Staff, name: UserName, email: Text, role: Role) -> After<Invitation, ()> {
  account_mail.check_can_send()
  After(Invitation { name, email, role })
}

data Invitation { name: UserName, email: Text, role: Role }

Invitation is backend.Change {
  fn save(self, staff: Staff, edit db: State, edit tx: Tx) {
    if @role is not :relative { roles.check_is_manager(staff.role) }
    if tx.members.by_name(@email) is some(known) { check_same_side(known, @role) }
    member = password_reset.invite(edit tx, @email, members.as_staff(staff), database)
    give_role(db, edit tx, staff, member.id, @role)
    db.names.put(member.id, @name)
  }
}

// Staff see every answer, so they couldn't guess fairly, even after giving up the job.
pub fn check_same_side(member: members.Member, role: Role) {
  claim succeeds == ((member.role >= Role.carer.rank()) == (role is not :relative))

  is_relative = roles.with_rank(member.role) is :relative
  if is_relative != (role is :relative) {
    fail calls.invalid(
      "That account is {if is_relative { "a relative's" } else { "a member of staff's" }}. Staff see every answer, so nobody can be both staff and a relative."
    )
  }
}

// Removes someone who hasn't accepted, which ends their link and frees their address.
export mutation withdraw(staff: Staff, edit db: State, edit tx: Tx, id: Text) {
  members.withdraw_invitation(edit tx, id, members.as_staff(staff), database)
  db.names.remove(id)
  for key in db.family.all_with_key(it => it.relative, id).keys() { db.family.remove(key) }
}

export mutation set_role(staff: Staff, edit db: State, edit tx: Tx, id: Text, role: Role) {
  roles.check_is_manager(staff.role)
  _ = member_by_id(tx, id)
  give_role(db, edit tx, staff, id, role)
}

// This is the only way to change a role, as main.stet claims. An account that has no name yet is
// being created, and may start on either side.
pub fn give_role(db: State, edit tx: Tx, staff: Staff, id: Str, role: Role) {
  claim before members.set_role(_, changed_id, rank, _, _) {
    changed_id == id
      and rank >= Role.carer.rank()
      and if db.names.row(id) is not none {
        (old tx).members.get(id) is some(member) and member.role >= Role.carer.rank()
      }
  }

  if db.names.has(id) { check_same_side(member_by_id(tx, id), role) }
  if role is :relative { return }
  members.set_role(edit tx, id, role.rank(), members.as_staff(staff), database)
}

fn member_by_id(tx: Tx, id: Str) -> members.Member {
  tx.members.get(id) else fail calls.not_found("There's no such account.")
}

// For someone who has left. They're signed out and can't sign in, and their rows stay.
export mutation set_disabled(
  staff: Staff,
  edit _db: State,
  edit tx: Tx,
  id: Text,
  is_disabled: Bool,
) {
  if is_disabled {
    members.disable(edit tx, id, members.as_staff(staff), database)
  } else {
    members.enable(edit tx, id, members.as_staff(staff), database)
  }
}
