// Who may see and do what. An export that takes `Staff` is only for auditors, and every other test
// of who the caller is belongs here.
import server/backend { Staff, User }
import server/members { Member }
import server/private_rows
import ./roles
import ./state { Form, State }

// ## Forms

pub fn own_form(db: State, user: User) -> Form? {
  claim if result is not none { db.forms.row(user.id)?.owner == user.id }

  stored = try db.forms.get(user.id)
  stored.read(private_rows.read_as(user.id))
}

// ## Accounts

// The library makes the same test when an account is changed. This tells the page what to offer.
pub fn may_manage(staff: Staff, member: Member) -> Bool {
  member.role < staff.role or (roles.is_lead(staff.role) and member.id != staff.id)
}

pub fn may_rename(staff: Staff, member: Member) -> Bool {
  member.id == staff.id or may_manage(staff, member)
}
