// An entry in the record of changes. It has the names as they were, so nothing later can alter how
// it reads.
part of state

// `was` is none for something that was added, and `now` is none for something that was removed.
pub type Change =
  | duty(id: Text, was: Duty?, now: Duty)
  | pair(ids: (Text, Text), duty_names: (Text, Text), was: Ban?, now: Ban?)
  | person(id: Text, was: Person, now: Person)
  | role(id: Text, name: Text, was: Role, now: Role)
  | invitation(id: Text, profile: Profile, email: Text, role: Role)
  | new_link(id: Text, name: Text, email: Text)
  | withdrawn_invitation(id: Text, was: Person, email: Text)
  | new_round
  | standard_list

// One request's changes. Only the standard list has several, where its duties and pairs follow it.
pub data Entry { at: Moment, by_id: Text, by_name: Text, changes: List<Change> }
