// What admins do to other people's accounts. They can demote or disable each other, but nobody can
// change their own, so an admin is always left. In this app, `Staff` means an admin.
//
// Nothing here sets a password or an address, since whoever can do that can sign in as anyone, and
// read what's private to them. People choose their own passwords, by a link that's mailed to them.
import calls
import fields
import settings
import server/backend { After, Staff, Tx }
import server/members
import server/password_reset
import server/saved_state
import ./access
import ./account
import ./account { UserName }
import ./account_mail
import ./addresses
import ./roles
import ./roles { Role }
import ./state { database, SentInvitation, State, max_open_invitations }

// If the role went to whoever joined first, a stranger could take over a new server. If no admin
// can sign in, a new ADMIN_EMAIL adds another, who can then disable the old ones.
pub fn add_first_admin() {
  address = settings.text("ADMIN_EMAIL") else ""
  if addresses.saved_as(database.members(), address) is some(spelling) and spelling != address {
    Log.line("ADMIN_EMAIL already has an account, under another spelling, so none is added")
    return
  }

  members.add_admin_from_env_with(
    "ADMIN_EMAIL",
    "ADMIN_PASSWORD",
    database,
    Role.admin.rank(),
    (draft, admin) => { draft.state.names.insert(admin.id, "Admin") },
  )
}

pub data Person {
  key id: Text,
  name: Text,
  email: Text,
  role: Role,
  is_invited: Bool,
  is_disabled: Bool,
  may_change: Bool,
}

pub Person is fields.Fields

export query list(staff: Staff) -> List<Person> {
  database.members().list().items.map(member => Person {
    id: member.id,
    name: account.name_of(database.state(), member.id),
    email: member.name,
    role: roles.with_rank(member.role),
    is_invited: member.invited,
    is_disabled: member.disabled,
    may_change: member.id != staff.id,
  })
}

// Adds a member, and mails them a link. Until they've used it, inviting them again sends a new one.
// Checking the mail settings needs a port, which a transaction can't use. So this returns `After`,
// and Invitation's `save` is the transaction.
export mutation invite(_: Staff, name: UserName, email: Text, role: Role) -> After<Invitation, ()> {
  account_mail.check_can_send()
  After(Invitation { name, email, role })
}

data Invitation { name: UserName, email: Text, role: Role }

Invitation is backend.Change {
  fn save(self, staff: Staff, edit db: State, edit tx: Tx) {
    claim if succeeds {
      any password_reset.invite<saved_state.Database<State>>(_, _, _, _) returned invitee {
        db.invitations.row(invitee.id)?.sender_id == tx.user_id
      }
    }

    // An admin who has 10,000 open gains no more.
    claim if succeeds {
      db.open_invitations(tx.user_id) <= max(10_000, (old db).open_invitations(tx.user_id))
    }

    spelling = addresses.saved_as(tx.members, @email) else @email
    member = password_reset.invite(edit tx, spelling, access.as_admin(staff, tx), database)

    // Only now is it known whose address this is. Failing takes back the queued mail too.
    is_resent = db.invitations.get(member.id)?.sender_id == tx.user_id
    if not is_resent and db.open_invitations(tx.user_id) >= max_open_invitations {
      fail calls.invalid(
        "You can have up to {max_open_invitations.with_commas()} invitations open. Withdraw some first."
      )
    }

    members.set_role(edit tx, member.id, @role.rank(), access.as_admin(staff, tx), database)
    db.names.put(member.id, @name)
    db.invitations.put(member.id, SentInvitation { sender_id: tx.user_id })
  }
}

// Removes someone who hasn't accepted, which ends their link and frees their address.
export mutation withdraw(staff: Staff, edit db: State, edit tx: Tx, id: Text) {
  members.withdraw_invitation(edit tx, id, access.as_admin(staff, tx), database)
  db.names.remove(id)
  db.invitations.remove(id)
}

// Returns the addresses whose invitations this withdrew.
export mutation set_role(
  staff: Staff,
  edit db: State,
  edit tx: Tx,
  id: Text,
  role: Role,
) -> List<Text> {
  claim if succeeds {
    are_invitations_right(old db, db, id, is_removed: role != :admin)
  }

  members.set_role(edit tx, id, role.rank(), access.as_admin(staff, tx), database)
  if role is :admin { [] } else { withdraw_sent_by(staff, edit db, edit tx, id) }
}

// For someone who has left. They're signed out and can't sign in, and their rows stay. Returns the
// addresses whose invitations this withdrew.
export mutation set_disabled(
  staff: Staff,
  edit db: State,
  edit tx: Tx,
  id: Text,
  is_disabled: Bool,
) -> List<Text> {
  claim if succeeds {
    are_invitations_right(old db, db, id, is_removed: is_disabled)
  }

  if is_disabled {
    members.disable(edit tx, id, access.as_admin(staff, tx), database)
    withdraw_sent_by(staff, edit db, edit tx, id)
  } else {
    members.enable(edit tx, id, access.as_admin(staff, tx), database)
    []
  }
}

fn withdraw_sent_by(staff: Staff, edit db: State, edit tx: Tx, sender_id: Str) -> List<Text> {
  claim if succeeds {
    are_invitations_right(old db, db, sender_id, is_removed: true)
  }

  var withdrawn = List<Text>()
  ids = db.invitations.all_with_key(it => it.sender, sender_id).keys()
  for done, id in ids {
    invariant every other: Text {
      db.invitations.row(other)?.sender_id
        == if ids[..done].has(other) { none } else { (old db).invitations.row(other)?.sender_id }
    }

    withdrawn.push(tx.members.get(id)?.name else panic("an open invitation has an account"))
    withdraw(staff, edit db, edit tx, id)
  }

  withdrawn.sorted()
}

// Someone who is removed as an admin has no invitations left, and no other invitation changes.
spec fn are_invitations_right(
  before: State,
  after: State,
  admin_id: Text,
  is_removed: Bool,
) -> Bool {
  every id: Text {
    sender_id = before.invitations.row(id)?.sender_id
    after.invitations.row(id)?.sender_id
      == if is_removed and sender_id == admin_id { none } else { sender_id }
  }
}
