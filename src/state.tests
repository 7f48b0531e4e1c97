// These tests break each rule in `State.rules` on purpose. The mutations never do, so nothing else
// would notice if a rule were weakened or removed.

const auditor = Role.auditor.rank()
const refunds = Pair { first: "approve", second: "prepare" }
const ban = Ban { concern: Concern { risk: :high } }

fn duty(name: Str) -> Duty { Duty { wording: Wording { name, area: "Refunds" } } }

fn form_of(owner: Str, stand_in: Text? = none) -> Private<Form> {
  Private(owner, Form { ticks: [], stand_in, note: "", edition: 0, sent_at: Moment.epoch() })
}

// Ann and Bo are employees, and Ida is an auditor. Ann has sent two forms.
fn sample_state() -> State {
  var sample = State {}
  for id in ["ann", "bo", "ida"] {
    sample.people.put(id, Person { profile: Profile { name: "Someone" } })
  }

  for id in ["approve", "file", "prepare"] { sample.duties.put(id, duty(id)) }
  sample.pairs.put(refunds.key(), ban)
  sample.past_forms.put(("ann", 0), form_of("ann", "bo"))
  sample.forms.put("ann", form_of("ann"))
  sample
}

// Returns whether the rules let `user_id` make this edit to the sample.
fn is_allowed(user_id: Str, role: Int = 0, make_edit: fn(edit State)) -> Bool {
  before = sample_state()
  var after = copy before, tx = saved_state.fake_tx(user_id, Moment.epoch(), role)
  make_edit(edit after)
  saved_state.run_rules(before, after, edit tx)
  tx.broken_rule is none
}

test "only an auditor can change the list of people, and nobody is removed" {
  renamed = Person { profile: Profile { name: "Annie" } }
  expect is_allowed("ida", auditor, current => current.people.put("ann", renamed))
  expect not is_allowed(each("ann", "bo"), current => current.people.put("ann", renamed))
  expect not is_allowed("ida", auditor, current => current.people.remove("ann"))
}

test "only an auditor can change the duties or the pairs, and no duty is removed" {
  expect is_allowed("ida", auditor, current => current.duties.put("mail", duty("Open the mail")))
  expect not is_allowed("ann", current => current.duties.put("mail", duty("Open the mail")))
  expect not is_allowed("ida", auditor, current => current.duties.remove("file"))
  expect is_allowed("ida", auditor, current => current.pairs.remove(refunds.key()))
  expect not is_allowed("ann", current => current.pairs.remove(refunds.key()))
  expect not is_allowed("ann", current => current.edition += 1)
}

test "a pair is two duties that are on the form, in order" {
  expect is_allowed("ida", auditor, current => current.pairs.put(("approve", "file"), ban))
  key: (Text, Text) =
    each(("file", "approve"), ("file", "file"), ("file", "unlisted"), ("bogus", "file"))
  expect not is_allowed("ida", auditor, current => current.pairs.put(key, ban))

  id = each("approve", "file", "prepare")
  retired = Duty { ..duty(id), is_retired: true }
  expect is_allowed("ida", auditor, current => current.duties.put(id, retired)) == (id == "file")
}

fn replace_anns_form(edit current: State, form: Private<Form>) {
  current.past_forms.put(("ann", 1), form_of("ann"))
  current.forms.put("ann", form)
}

test "only its owner can change a form, and nobody can delete it" {
  expect is_allowed("ann", current => replace_anns_form(edit current, form_of("ann", "ida")))
  expect not is_allowed(
    "ida",
    auditor,
    current => replace_anns_form(edit current, form_of("ann", "ida")),
  )
  expect not is_allowed(
    "ida",
    auditor,
    current => current.forms.put("bo", form_of(each("bo", "ida"))),
  )
  expect not is_allowed("bo", current => current.forms.put("bo", form_of("ann")))
  expect not is_allowed(
    "ida",
    auditor,
    current => current.past_forms.put(("ann", 1), form_of("ann")),
  )
  expect not is_allowed("ann", current => {
    current.past_forms.put(("ann", 1), form_of("ann"))
    current.forms.remove("ann")
  })
}

test "what someone sent before is kept as they sent it" {
  expect not is_allowed("ann", current => current.forms.put("ann", form_of("ann", "ida")))
  expect not is_allowed("ann", current => current.past_forms.put(("ann", 0), form_of("ann")))
  expect not is_allowed("ann", current => current.past_forms.remove(("ann", 0)))
}

test "a stand-in is someone else in the office" {
  expect is_allowed("bo", current => current.forms.put("bo", form_of("bo", "ann")))
  expect not is_allowed(
    "bo",
    current => current.forms.put("bo", form_of("bo", each("bo", "stranger"))),
  )
}
