// An entry in the record of changes. It has the names as they were, so nothing later can alter how
// it reads.
part of state

// `was` is none for something that was added, and `now` is none for something that was removed.
pub type Change =
  | duty(id: Text, was: Wording?, now: Wording)
  | retirement(id: Text, name: Text, is_retired: Bool)
  | pair(ids: (Text, Text), duty_names: (Text, Text), was: Concern?, now: Concern?)
  | profile(id: Text, was: Profile, now: Profile)
  | departure(id: Text, name: Text, has_left: Bool)
  | role(id: Text, name: Text, was: Role, now: Role)
  | invitation(id: Text, profile: Profile, email: Text, role: Role)
  | new_link(id: Text, name: Text, email: Text)
  | withdrawn_invitation(id: Text, name: Text, email: Text)
  | new_round
  | standard_list

pub data EndedCase { holder_id: Text, holder_name: Text, pair: Pair, duty_names: (Text, Text) }

// One request's changes. Only the standard list has several, where its duties and pairs follow it.
pub data Entry {
  at: Moment,
  by_id: Text,
  by_name: Text,
  changes: List<Change>,
  ended: List<EndedCase>,
}
