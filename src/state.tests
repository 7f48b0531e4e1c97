// These tests break each rule in `State.rules` on purpose. The mutations never do, so nothing else
// would notice if a rule were weakened or removed.

const auditor = Role.auditor.rank()
const refunds = Pair { first: "approve", second: "prepare" }
const ban = Ban { concern: Concern { risk: :high } }

fn duty(name: Str) -> Duty { Duty { wording: Wording { name, area: "Refunds" } } }

fn sample_state() -> State {
  var sample = State {}
  for id in ["ann", "bo", "ida"] {
    sample.people.put(id, Person { profile: Profile { name: "Someone" } })
  }

  for id in ["approve", "file", "prepare"] { sample.duties.put(id, duty(id)) }
  sample.pairs.put(refunds.key(), ban)
  sample
}

// Returns whether the rules let `user_id` make this edit to the sample.
fn is_allowed(user_id: Str, role: Int = 0, make_edit: fn(edit State)) -> Bool {
  before = sample_state()
  var after = copy before, tx = saved_state.fake_tx(user_id, Moment.epoch(), role)
  make_edit(edit after)
  saved_state.run_rules(before, after, edit tx)
  tx.broken_rule is none
}

test "only an auditor can change the list of people, and nobody is removed" {
  renamed = Person { profile: Profile { name: "Annie" } }
  expect is_allowed("ida", auditor, current => current.people.put("ann", renamed))
  expect not is_allowed(each("ann", "bo"), current => current.people.put("ann", renamed))
  expect not is_allowed("ida", auditor, current => current.people.remove("ann"))
}

test "only an auditor can change the duties or the pairs, and no duty is removed" {
  expect is_allowed("ida", auditor, current => current.duties.put("mail", duty("Open the mail")))
  expect not is_allowed("ann", current => current.duties.put("mail", duty("Open the mail")))
  expect not is_allowed("ida", auditor, current => current.duties.remove("file"))
  expect is_allowed("ida", auditor, current => current.pairs.remove(refunds.key()))
  expect not is_allowed("ann", current => current.pairs.remove(refunds.key()))
}

test "a pair is two duties that are on the form, in order" {
  expect is_allowed("ida", auditor, current => current.pairs.put(("approve", "file"), ban))
  key: (Text, Text) =
    each(("file", "approve"), ("file", "file"), ("file", "unlisted"), ("bogus", "file"))
  expect not is_allowed("ida", auditor, current => current.pairs.put(key, ban))

  id = each("approve", "file", "prepare")
  retired = Duty { ..duty(id), is_retired: true }
  expect is_allowed("ida", auditor, current => current.duties.put(id, retired)) == (id == "file")
}
