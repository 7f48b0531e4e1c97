// The rules on the list of people, and their names.
part of state

// The server adds the first lead auditor in their own name.
fn people_by_auditor(before: State, after: State, edit tx: saved_state.Tx) {
  kept = tx.keeps_rule(
    "only an auditor can change the list of people, and nobody is removed",
    after.people.all_changes(before.people, (id, old_person, new_person) => {
      is_adding_self = old_person is none and id == tx.user_id
      new_person is not none and (roles.is_auditor(tx.role) or is_adding_self)
    }),
  )
  proved require kept
}

fn names_differ(before: State, after: State, edit tx: saved_state.Tx) {
  kept = tx.keeps_rule(
    "no two people in the office share a name",
    after.people.all_changes(before.people, (id, _, new_person) => {
      person = new_person else return true
      name = names.key(person.profile.name)
      person.has_left or after.present_people()
        .all(((other_id, other)) => { other_id == id or names.key(other.profile.name) != name })
    }),
  )
  proved require kept
}

// People who already share a name can keep it.
fn names_stay_taken(before: State, after: State, edit tx: saved_state.Tx) {
  kept = tx.keeps_rule(
    "nobody is given the name of someone who has sent a form",
    after.people.all_changes(before.people, (id, old_person, new_person) => {
      person = new_person else return true
      name = names.key(person.profile.name)
      if old_person is some(it) and names.key(it.profile.name) == name { return true }
      after.people.all().to_list().all(((other_id, other)) => {
        other_id == id or not after.forms.has(other_id) or names.key(other.profile.name) != name
      })
    }),
  )
  proved require kept
}
