// What masters do to other people's accounts. Each can change those of a lower rank, and head
// masters can also rename, demote or disable each other. Nobody can demote or disable themselves,
// so a head master is always left.
//
// Nothing here sets a password or an address, since whoever can do that can sign in as anyone, and
// read what's private to them. People choose their own passwords, by a link that's mailed to them.
import calls { Edit }
import server/backend { After, Staff, Tx }
import server/members
import server/password_reset
import ./account
import ./account { UserName }
import ./account_mail
import ./roles
import ./roles { Role }
import ./spelling { comparable }
import ./state
import ./state { database, State }

// If the role went to whoever joined first, a stranger could take over a new server. If no admin
// can sign in, a new ADMIN_EMAIL adds another, who can then disable the old ones.
pub fn add_first_admin() {
  members.add_admin_from_env_with(
    "ADMIN_EMAIL",
    "ADMIN_PASSWORD",
    database,
    Role.head_master.rank(),
    (draft, admin) => { draft.state.name_new_head_master(admin.id) },
  )
}

pub data Person {
  key id: Text,
  name: Text,
  email: Text,
  role: Role,
  is_invited: Bool,
  is_disabled: Bool,
  may_change: Bool,
}

export query list(staff: Staff) -> List<Person> {
  database.members().list().items.map(member => Person {
    id: member.id,
    name: account.name_of(database.state().names, member.id),
    email: member.name,
    role: roles.with_rank(member.role),
    is_invited: member.invited,
    is_disabled: member.disabled,
    may_change: state.manages_account(staff.id, staff.role, member),
  })
}

// Adds a member, and mails them a link. Until they've used it, inviting them again sends a new one.
// Checking the mail settings needs a port, which a transaction can't use. So this returns `After`,
// and Invitation's `save` is the transaction.
export mutation invite(_: Staff, name: UserName, email: Text, role: Role) -> After<Invitation, ()> {
  account_mail.check_can_send()
  After(Invitation { name, email, role })
}

pub data Invitation { name: UserName, email: Text, role: Role }

pub Invitation is backend.Change {
  fn save(self, staff: Staff, edit db: State, edit tx: Tx) {
    if @role is not :apprentice { roles.check_at_least(staff.role, :head_master) }
    if tx.members.by_name(@email) is some(holder) {
      @check_is_for(holder, account.name_of(db.names, holder.id))
    }

    member = password_reset.invite(edit tx, @email, members.as_staff(staff), database)
    if db.names.has(member.id) { return }  // They only get a new link.
    members.set_role(edit tx, member.id, @role.rank(), members.as_staff(staff), database)
    db.set_name(member.id, @name)
  }
}

// An address that's someone's is only invited again as that person, while they can still accept.
fn Invitation.check_is_for(self, holder: members.Member, name: Str) {
  role = roles.with_rank(holder.role)
  can_accept = holder.invited and not holder.disabled
  if can_accept and role == @role and comparable(name) == comparable(@name) { return }

  standing = if holder.invited { "is invited" } else { "has joined" }
  aside = if holder.disabled { " Their account is disabled." } else { "" }
  fail calls.invalid(
    "That address belongs to {name}, who {standing} as {with_article(role)}.{aside}",
    field: "email",
  )
}

table with_article(role: Role) -> Str {
  :apprentice  => "an apprentice"
  :master      => "a master"
  :head_master => "a head master"
}

// Removes someone who hasn't accepted, which ends their link and frees their address.
export mutation withdraw(staff: Staff, edit db: State, edit tx: Tx, id: Text) {
  members.withdraw_invitation(edit tx, id, members.as_staff(staff), database)
  if not db.remove_name(id) {
    fail calls.invalid("They've been assigned a set. Delete that first.")
  }
}

export mutation rename(edit db: State, edit tx: Tx, id: Text, change: Edit<UserName>) -> UserName {
  account.change_name(edit db, tx, id, change)
}

export mutation set_role(staff: Staff, edit _db: State, edit tx: Tx, id: Text, role: Role) {
  roles.check_at_least(staff.role, :head_master)
  members.set_role(edit tx, id, role.rank(), members.as_staff(staff), database)
}

// For someone who has left. They're signed out and can't sign in, and their rows stay.
export mutation set_disabled(
  staff: Staff,
  edit _db: State,
  edit tx: Tx,
  id: Text,
  is_disabled: Bool,
) {
  if is_disabled {
    members.disable(edit tx, id, members.as_staff(staff), database)
  } else {
    members.enable(edit tx, id, members.as_staff(staff), database)
  }
}
