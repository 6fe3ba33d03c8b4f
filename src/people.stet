// What managers do to other people's accounts. An export that takes `Staff` refuses everyone else.
// Nobody can change their own account, so a manager is always left.
//
// Nothing here sets a password or an address, since whoever can do that can sign in as anyone.
// People choose their own passwords, by a link that's mailed to them.
import calls { Seen }
import server/backend { After, Staff, Tx }
import server/members
import server/password_reset
import ../share/roles { Role }
import ./account { UserName }
import ./account_mail
import ./state { database, State }

// If the role went to whoever came first, a stranger could take over a new server. If no manager
// can sign in, a new ADMIN_EMAIL adds another, who can then disable the old ones.
pub fn add_first_manager() {
  members.add_admin_from_env_with(
    "ADMIN_EMAIL",
    "ADMIN_PASSWORD",
    database,
    Role.manager.rank,
    (draft, manager) => { draft.state.names.insert(manager.id, "Manager") },
  )
}

// What a manager saw of an account when they chose to change it.
pub data Standing { id: Text, revision: Int, role: Role, is_disabled: Bool }

pub data Person { standing: Standing, name: Text, email: Text, is_invited: Bool, may_change: Bool }

fn standing_of(db: State, member: members.Member) -> Standing {
  Standing {
    id: member.id,
    revision: db.revision_of_account(member.id),
    role: roles.with_rank(member.role),
    is_disabled: member.disabled,
  }
}

export query list(manager: Staff) -> List<Person> {
  database.members().list().items.map(member => Person {
    standing: standing_of(database.state(), member),
    name: account.name_of(database.state(), member.id),
    email: member.name,
    is_invited: member.invited,
    may_change: member.id != manager.id,
  })
}

// Adds a member, and mails them a link. Until they've used it, inviting them again sends a new one.
// Checking the mail settings needs a port, which a transaction can't use. So this returns `After`,
// and Invitation's `save` is the transaction.
export mutation invite(_: Staff, name: UserName, email: Text, role: Role) -> After<Invitation, ()> {
  account_mail.check_can_send()
  After(Invitation { name, email, role })
}

data Invitation { name: UserName, email: Text, role: Role }

Invitation is backend.Change {
  fn save(self, manager: Staff, edit db: State, edit tx: Tx) {
    member = password_reset.invite(edit tx, @email, members.as_staff(manager), database)
    match db.names.get(member.id) {
      some(name) => @check_is_same_as(name, roles.with_rank(member.role))
      none => {
        members.set_role(edit tx, member.id, @role.rank, members.as_staff(manager), database)
        db.names.insert(member.id, @name)
      }
    }
  }
}

// The earlier invitation may be a colleague's, which this manager's screen has yet to show.
fn Invitation.check_is_same_as(self, name: Str, role: Role) {
  if @name != name or @role != role {
    fail calls.invalid(
      "They've already been invited, as {name} ({role.title}). Change or withdraw that invitation in the list."
    )
  }
}

// Removes someone who hasn't accepted, which ends their link and frees their address.
export mutation withdraw(manager: Staff, edit db: State, edit tx: Tx, seen: Seen<Standing>) {
  id = revise(edit db, tx, seen)
  members.withdraw_invitation(edit tx, id, members.as_staff(manager), database)
  db.names.remove(id)
}

export mutation set_role(
  manager: Staff,
  edit db: State,
  edit tx: Tx,
  seen: Seen<Standing>,
  role: Role,
) {
  id = revise(edit db, tx, seen)
  members.set_role(edit tx, id, role.rank, members.as_staff(manager), database)
}

// For someone who has left. They're signed out and can't sign in, and their rows stay.
export mutation set_disabled(
  manager: Staff,
  edit db: State,
  edit tx: Tx,
  seen: Seen<Standing>,
  is_disabled: Bool,
) {
  id = revise(edit db, tx, seen)
  if is_disabled {
    members.disable(edit tx, id, members.as_staff(manager), database)
  } else {
    members.enable(edit tx, id, members.as_staff(manager), database)
  }
}

// Begins a change to an account, unless it has changed since it was seen. Returns its id.
pub fn revise(edit db: State, tx: Tx, seen: Seen<Standing>) -> Text {
  claim if succeeds {
    (old db).revision_of_account(result) == seen.value.revision
      and db.revision_of_account(result) > seen.value.revision
  }

  member = tx.members.get(seen.value.id) else fail calls.not_found("That account has been removed.")
  seen.check_unchanged(standing_of(db, member))
  db.account_revisions.put(member.id, db.revision_of_account(member.id) + 1)
  member.id
}
