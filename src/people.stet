// What auditors do to people's accounts. An auditor looks after employees' accounts, and a lead
// auditor after everyone else's. Nobody can demote or disable themselves, so a lead is always left.
//
// Nothing here sets a password or an address, since whoever can do that could sign in as anyone and
// send their form. People choose their own passwords, by a link that's mailed to them.
import calls { Edit }
import server/backend { After, Staff, Tx }
import server/members { Member }
import server/password_reset
import ./access
import ./account_mail
import ./cases
import ./changes
import ./roles
import ./roles { Role }
import ./state { database, Person, Profile, State }
import ./taken_names

// If the role went to whoever came first, a stranger could take over a new server. If no lead
// auditor can sign in, a new ADMIN_EMAIL adds another, who can then disable the old ones.
pub fn add_first_lead() {
  members.add_admin_from_env_with(
    "ADMIN_EMAIL",
    "ADMIN_PASSWORD",
    database,
    Role.lead_auditor.rank(),
    (draft, lead) => {
      name = name_for_lead(draft.state, lead.id)
      draft.state.people.insert(lead.id, Person { profile: Profile { name } })
    },
  )
}

// An earlier lead may never have changed theirs.
fn name_for_lead(db: State, id: Str) -> Text {
  var name = "Lead auditor", number = 1
  while not taken_names.is_free(db, id, name) {
    number += 1
    name = "Lead auditor {number}"
  }

  name
}

pub type Status = active | invited | disabled

pub data Account {
  key id: Text,
  profile: Profile,
  email: Text,
  role: Role,
  status: Status,
  may_manage: Bool,
  may_rename: Bool,
}

export query list(staff: Staff) -> List<Account> {
  database.members().list().items.map(member => Account {
    id: member.id,
    profile: database.state().person(member.id).profile,
    email: member.name,
    role: roles.with_rank(member.role),
    status: if member.disabled { :disabled } else if member.invited { :invited } else { :active },
    may_manage: access.may_manage(staff, member),
    may_rename: access.may_rename(staff, member),
  })
}

// Adds someone, and mails them a link. Checking the mail settings needs a port, which a transaction
// can't use. So this returns `After`, and Invitation's `save` is the transaction.
export mutation invite(
  _: Staff,
  profile: Profile,
  email: Text,
  role: Role,
) -> After<Invitation, ()> {
  account_mail.check_can_send()
  After(Invitation { profile, email, role })
}

data Invitation { profile: Profile, email: Text, role: Role }

Invitation is backend.Change {
  fn save(self, staff: Staff, edit db: State, edit tx: Tx) {
    // Forms and exceptions refer to people by id, so a newcomer mustn't take over anyone's row.
    claim if succeeds {
      every id: Text {
        if (old db).people.row(id) is some(person) { db.people.row(id) == person }
      }
    }

    if @role is not :employee { roles.check_is_lead(staff.role) }
    member = password_reset.invite(edit tx, @email, members.as_staff(staff), database)
    if db.people.get(member.id) is some(invitee) {
      fail calls.invalid(
        "{invitee.profile.name} has already been invited at that address.",
        field: "email",
      )
    }

    members.set_role(edit tx, member.id, @role.rank(), members.as_staff(staff), database)
    changes.record(edit db, tx, [:invitation(member.id, @profile, member.name, @role)])
    save_person(edit db, member.id, Person { profile: @profile })
  }
}

// Mails a new link to someone who hasn't accepted, which ends their old one.
export mutation invite_again(_: Staff, id: Text) -> After<NewLink, ()> {
  account_mail.check_can_send()
  After(NewLink { id })
}

data NewLink { id: Text }

NewLink is backend.Change {
  fn save(self, staff: Staff, edit db: State, edit tx: Tx) {
    member = tx.members.get(@id) else fail calls.not_found("That invitation has been withdrawn.")
    if not member.invited {
      fail calls.invalid("They've already accepted their invitation.")
    }

    _ = password_reset.invite(edit tx, member.name, members.as_staff(staff), database)
    changes.record(edit db, tx, [:new_link(@id, db.person(@id).profile.name, member.name)])
  }
}

// Removes the account of someone who hasn't accepted, which ends their link and frees their
// address.
export mutation withdraw(staff: Staff, edit db: State, edit tx: Tx, id: Text) {
  member = account_of(tx, id)
  members.withdraw_invitation(edit tx, id, members.as_staff(staff), database)
  (person, before) = (db.person(id), copy db)
  save_person(edit db, id, Person { ..person, has_left: true })

  // They may have a case already, as someone's stand-in.
  ended = cases.ended(before, db, staff)
  changes.record(edit db, tx, [:withdrawn_invitation(id, person.profile.name, member.name)], ended)
}

export mutation rename(
  staff: Staff,
  edit db: State,
  edit tx: Tx,
  id: Text,
  change: Edit<Profile>,
) -> Profile {
  if not access.may_rename(staff, account_of(tx, id)) {
    fail calls.forbidden("Only a lead auditor can rename another auditor.")
  }

  person = db.person(id)
  profile = change.over(person.profile)

  // This comes first, so that an auditor who renames themselves signs it with their old name.
  changes.record(edit db, tx, [:profile(id, person.profile, profile)])
  save_person(edit db, id, Person { ..person, profile })
  profile
}

export mutation set_role(staff: Staff, edit db: State, edit tx: Tx, id: Text, role: Role) {
  roles.check_is_lead(staff.role)
  member = account_of(tx, id)
  if not access.may_manage(staff, member) {
    fail calls.forbidden("You can't change your own role.")
  }

  was = roles.with_rank(member.role)
  if role == was { return }
  members.set_role(edit tx, id, role.rank(), members.as_staff(staff), database)
  changes.record(edit db, tx, [:role(id, db.person(id).profile.name, was, role)])
}

// For someone who has left. They're signed out and can't sign in, and their records stay.
export mutation set_disabled(
  staff: Staff,
  edit db: State,
  edit tx: Tx,
  id: Text,
  is_disabled: Bool,
) {
  if is_disabled {
    members.disable(edit tx, id, members.as_staff(staff), database)
  } else {
    members.enable(edit tx, id, members.as_staff(staff), database)
  }

  (person, before) = (db.person(id), copy db)
  if person.has_left == is_disabled { return }
  save_person(edit db, id, Person { ..person, has_left: is_disabled })
  ended = cases.ended(before, db, staff)
  changes.record(edit db, tx, [:departure(id, person.profile.name, is_disabled)], ended)
}

fn account_of(tx: Tx, id: Str) -> Member {
  tx.members.get(id) else fail calls.not_found("That account has been removed.")
}

fn save_person(edit db: State, id: Str, person: Person) {
  taken_names.check_may_have(db, id, person)
  db.people.put(id, person)
}
