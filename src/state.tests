// These tests break each rule in `State.rules` on purpose. The mutations never do, so nothing else
// would notice if a rule were weakened or removed.

const auditor = Role.auditor.rank()

fn sample_state() -> State {
  var sample = State {}
  for id in ["ann", "bo", "ida"] {
    sample.people.put(id, Person { profile: Profile { name: "Someone" } })
  }

  sample
}

// Returns whether the rules let `user_id` make this edit to the sample.
fn is_allowed(user_id: Str, role: Int = 0, make_edit: fn(edit State)) -> Bool {
  before = sample_state()
  var after = copy before, tx = saved_state.fake_tx(user_id, Moment.epoch(), role)
  make_edit(edit after)
  saved_state.run_rules(before, after, edit tx)
  tx.broken_rule is none
}

test "only an auditor can change the list of people, and nobody is removed" {
  renamed = Person { profile: Profile { name: "Annie" } }
  expect is_allowed("ida", auditor, current => current.people.put("ann", renamed))
  expect not is_allowed(each("ann", "bo"), current => current.people.put("ann", renamed))
  expect not is_allowed("ida", auditor, current => current.people.remove("ann"))
}

test "only an auditor can change the duties" {
  duty = Duty { wording: Wording { name: "Open the mail", area: "Receipts" } }
  expect is_allowed("ida", auditor, current => current.duties.put("mail", duty))
  expect not is_allowed("ann", current => current.duties.put("mail", duty))
}
