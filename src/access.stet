// Who may see and do what. An export that takes `Staff` is only for auditors, and every other test
// of who the caller is belongs here.
import calls
import time { Date }
import server/backend { Staff, Tx, User }
import server/members { Member }
import server/private_rows { Private }
import ./conflicts { Office, Post }
import ./roles
import ./state { Form, State }

// ## Forms

// Gives their latest form, or the one that they sent `age` forms before it.
pub fn own_form(db: State, user: User, age: Size = 0) -> Form? {
  // People get a form that they sent themselves, and never another's.
  claim if db.stored_form(user.id, age)?.owner == user.id {
    result == db.sent_form(user.id, age)
  } else {
    result is none
  }

  stored = try db.stored_form(user.id, age)
  stored.read(private_rows.read_as(user.id))
}

// Returns none if they haven't sent one.
pub fn audited_form(db: State, staff: Staff, person_id: Str) -> Form? {
  claim if roles.is_auditor(staff.role) { succeeds and result == db.latest_form(person_id) }

  audit(staff, try db.forms.get(person_id))
}

// Gives the form that they sent `age` forms before their latest, if they've sent that many.
pub fn audited_version(db: State, staff: Staff, person_id: Str, age: Size) -> Form? {
  claim if roles.is_auditor(staff.role) { succeeds }
  claim if succeeds { result == db.sent_form(person_id, age) }

  audit(staff, try db.stored_form(person_id, age))
}

// Gathers the latest forms of everyone who hasn't left.
pub fn office(db: State, staff: Staff) -> Office {
  claim if roles.is_auditor(staff.role) { succeeds }
  claim if succeeds { db.is_described_by(result) }

  var posts = Map<Text, Post>()
  present = db.present_people()
  for done, (id, _) in present {
    invariant every i in 0..done { db.has_answered(present[i].0) == posts.has(present[i].0) }
    invariant every person, post in posts {
      db.has_answered(person)
        and post.is_out_of_date != db.is_up_to_date(person)
        and (every duty: Text { post.duties.has(duty) == db.performs(person, duty) })
        and (every other: Text {
          (post.stand_in == other) == db.is_main_stand_in(other, person)
        })
        and (every other: Text, duty: Text {
          (post.duties.has(duty) and post.taker(duty) == other) == db.takes(other, duty, person)
        })
    }

    if audited_form(db, staff, id) is some(form) { posts[id] = db.post_of(form) }
  }

  Office { posts, forbidden: db.forbidden_pairs() }
}

pub fn audit(staff: Staff, stored: Private<Form>) -> Form {
  claim succeeds == roles.is_auditor(staff.role)
  claim if succeeds { result == state.form_in(stored) }

  if not roles.is_auditor(staff.role) {
    fail calls.forbidden("Only an auditor can read someone else's form.")
  }

  stored.read(private_rows.read_as(stored.owner)) else never
}

// ## Exceptions

// An auditor who could excuse themselves would hold both keys to this app.
pub fn may_decide(auditor_id: Str, holder_id: Str) -> Bool { auditor_id != holder_id }

pub fn check_may_decide(tx: Tx, holder_id: Str) {
  if not may_decide(tx.user_id, holder_id) {
    fail calls.forbidden("Another auditor has to decide on an exception for you.")
  }
}

// An exception follows its duties' wording, so its holder could otherwise move it to other work.
pub fn check_may_reword(db: State, tx: Tx, duty_id: Str, today: Date) {
  claim fails == db.is_excepted_for_duty(tx.user_id, duty_id, today)

  own = db.exceptions.all_with_key(it => it.holder, tx.user_id).to_list()
  if own.any(
    ((_, it)) => it.is_in_force(today) and (it.pair.first == duty_id or it.pair.second == duty_id)
  ) {
    fail calls.forbidden(
      "You have an exception that involves this duty, so another auditor has to reword it."
    )
  }
}

// ## Accounts

// The library makes the same test when an account is changed. This tells the page what to offer.
pub fn may_manage(staff: Staff, member: Member) -> Bool {
  member.role < staff.role or (roles.is_lead(staff.role) and member.id != staff.id)
}

pub fn may_rename(staff: Staff, member: Member) -> Bool {
  member.id == staff.id or may_manage(staff, member)
}
