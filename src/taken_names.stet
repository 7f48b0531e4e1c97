// Which names a person can't be given. People pick their stand-in by name, so no two in the office
// may share one. Nor may anyone take the name of someone who has sent a form, since their own form
// could then pass for that one.
import calls
import ./names
import ./state { Person, State }

// Refuses to have `person` saved under this id if their name is taken.
pub fn check_may_have(db: State, id: Str, person: Person) {
  name = person.profile.name
  others = namesakes(db, id, name)
  if not person.has_left and others.any_in_office {
    fail calls.invalid("Someone else has that name. Add an initial to tell them apart.")
  }

  has_it_already = db.people.get(id) is some(it) and names.key(it.profile.name) == names.key(name)
  if not has_it_already and others.any_with_a_form {
    fail calls.invalid(
      "Someone who has sent a form has that name, and keeps it after they leave. Add an initial to tell them apart."
    )
  }
}

// Whether a newcomer could have it.
pub fn is_free(db: State, id: Str, name: Str) -> Bool {
  others = namesakes(db, id, name)
  not others.any_in_office and not others.any_with_a_form
}

// What's known of the other people whose names read the same.
data Namesakes { any_in_office: Bool, any_with_a_form: Bool }

spec fn is_namesake(db: State, other_id: Str, id: Str, name: Str) -> Bool {
  other_id != id
    and db.people.row(other_id) is some(other)
    and names.key(other.profile.name) == names.key(name)
}

fn namesakes(db: State, id: Str, name: Str) -> Namesakes {
  claim result.any_in_office
    == any other: Text { is_namesake(db, other, id, name) and db.works_here(other) }
  claim result.any_with_a_form == any other: Text {
    is_namesake(db, other, id, name) and db.forms.row(other) is not none
  }

  key = names.key(name)
  others = db.people.all()
    .to_list()
    .filter(((other_id, other)) => other_id != id and names.key(other.profile.name) == key)
    .map(((other_id, _)) => other_id)
  prove every other: Text { others.has(other) == is_namesake(db, other, id, name) }
  Namesakes {
    any_in_office: others.any(other => db.is_present(other)),
    any_with_a_form: others.any(other => db.forms.has(other)),
  }
}
