// These tests break each rule in `State.rules` on purpose. The mutations never do, so nothing else
// would notice if a rule were weakened or removed.

const auditor = Role.auditor.rank()
const refunds = Pair { first: "approve", second: "prepare" }
const ban = Ban { concern: Concern { risk: :high } }

fn duty(name: Str) -> Duty { Duty { wording: Wording { name, area: "Refunds" } } }

fn form_of(owner: Str, stand_in: Text? = none) -> Private<Form> {
  Private(owner, Form { ticks: [], stand_in, note: "", edition: 0, sent_at: Moment.epoch() })
}

fn exception_for(holder_id: Str, by: Str) -> Exception {
  today = time.date(Moment.epoch())
  Exception {
    holder_id,
    pair: refunds,
    duty_names: ("Approve", "Prepare"),
    reason: "A small office",
    recorded_by: by,
    recorded_on: today,
    ends_on: today,
  }
}

fn closed(exception: Exception, by: Str) -> Exception {
  Exception { ..exception, closing: Closing { kind: :withdrawn, on: exception.recorded_on, by } }
}

// Ann and Bo are employees, and Ida is an auditor. Ann has sent two forms, and has an exception and
// an older one that was withdrawn.
fn sample_state() -> State {
  var sample = State {}
  for id in ["ann", "bo", "ida"] {
    sample.people.put(id, Person { profile: Profile { name: "Someone" } })
  }

  for id in ["approve", "file", "prepare"] { sample.duties.put(id, duty(id)) }
  sample.pairs.put(refunds.key(), ban)
  sample.past_forms.put(("ann", 0), form_of("ann", "bo"))
  sample.forms.put("ann", form_of("ann"))
  sample.exceptions.put("old", closed(exception_for("ann", by: "ida"), by: "ida"))
  sample.exceptions.put("current", exception_for("ann", by: "ida"))
  sample
}

// Returns whether the rules let `user_id` make this edit to the sample.
fn is_allowed(user_id: Str, role: Int = 0, make_edit: fn(edit State)) -> Bool {
  before = sample_state()
  var after = copy before, tx = saved_state.fake_tx(user_id, Moment.epoch(), role)
  make_edit(edit after)
  saved_state.run_rules(before, after, edit tx)
  tx.broken_rule is none
}

test "only an auditor can change the list of people, and nobody is removed" {
  renamed = Person { profile: Profile { name: "Annie" } }
  expect is_allowed("ida", auditor, current => current.people.put("ann", renamed))
  expect not is_allowed(each("ann", "bo"), current => current.people.put("ann", renamed))
  expect not is_allowed("ida", auditor, current => current.people.remove("ann"))
}

test "only an auditor can change the duties or the pairs, and no duty is removed" {
  expect is_allowed("ida", auditor, current => current.duties.put("mail", duty("Open the mail")))
  expect not is_allowed("ann", current => current.duties.put("mail", duty("Open the mail")))
  expect not is_allowed("ida", auditor, current => current.duties.remove("file"))
  expect is_allowed("ida", auditor, current => current.pairs.remove(refunds.key()))
  expect not is_allowed("ann", current => current.pairs.remove(refunds.key()))
  expect not is_allowed("ann", current => current.edition += 1)
}

test "a pair is two duties that are on the form, in order" {
  expect is_allowed("ida", auditor, current => current.pairs.put(("approve", "file"), ban))
  key: (Text, Text) =
    each(("file", "approve"), ("file", "file"), ("file", "unlisted"), ("bogus", "file"))
  expect not is_allowed("ida", auditor, current => current.pairs.put(key, ban))

  id = each("approve", "file", "prepare")
  retired = Duty { ..duty(id), is_retired: true }
  expect is_allowed("ida", auditor, current => current.duties.put(id, retired)) == (id == "file")
}

fn replace_anns_form(edit current: State, form: Private<Form>) {
  current.past_forms.put(("ann", 1), form_of("ann"))
  current.forms.put("ann", form)
}

test "only its owner can change a form, and nobody can delete it" {
  expect is_allowed("ann", current => replace_anns_form(edit current, form_of("ann", "ida")))
  expect not is_allowed(
    "ida",
    auditor,
    current => replace_anns_form(edit current, form_of("ann", "ida")),
  )
  expect not is_allowed(
    "ida",
    auditor,
    current => current.forms.put("bo", form_of(each("bo", "ida"))),
  )
  expect not is_allowed("bo", current => current.forms.put("bo", form_of("ann")))
  expect not is_allowed(
    "ida",
    auditor,
    current => current.past_forms.put(("ann", 1), form_of("ann")),
  )
  expect not is_allowed("ann", current => {
    current.past_forms.put(("ann", 1), form_of("ann"))
    current.forms.remove("ann")
  })
}

test "what someone sent before is kept as they sent it" {
  expect not is_allowed("ann", current => current.forms.put("ann", form_of("ann", "ida")))
  expect not is_allowed("ann", current => current.past_forms.put(("ann", 0), form_of("ann")))
  expect not is_allowed("ann", current => current.past_forms.remove(("ann", 0)))
}

test "a stand-in is someone else in the office" {
  expect is_allowed("bo", current => current.forms.put("bo", form_of("bo", "ann")))
  expect not is_allowed(
    "bo",
    current => current.forms.put("bo", form_of("bo", each("bo", "stranger"))),
  )
}

fn may_save(user_id: Str, role: Int, id: Str, exception: Exception) -> Bool {
  is_allowed(user_id, role, current => current.exceptions.put(id, exception))
}

test "only an auditor decides on an exception, in their own name and never for themselves" {
  expect may_save("ida", auditor, "new", exception_for("bo", by: "ida"))
  expect not may_save("ann", 0, "new", exception_for("bo", by: "ann"))
  expect not may_save("ida", auditor, "new", exception_for("bo", by: "jo"))
  expect not may_save("ida", auditor, "new", exception_for("ida", by: "ida"))

  anns = exception_for("ann", by: "ida")
  expect may_save("jo", auditor, "current", closed(anns, by: "jo"))
  expect not may_save("jo", auditor, "current", closed(anns, by: "ida"))
  expect not may_save("ann", auditor, "current", closed(anns, by: "ann"))
}

test "an exception is never rewritten or deleted, and is closed only once" {
  anns = exception_for("ann", by: "ida")
  expect not may_save(
    "ida",
    auditor,
    "current",
    closed(Exception { ..anns, reason: "Other" }, by: "ida"),
  )
  expect not may_save("jo", auditor, "old", closed(anns, by: "jo"))
  expect not may_save("ida", auditor, "new", closed(anns, by: "jo"))
  expect not is_allowed(
    "ida",
    auditor,
    current => current.exceptions.remove(each("old", "current")),
  )
}

test "an exception isn't backdated" {
  earlier = Exception {
    ..exception_for("bo", by: "ida"),
    recorded_on: time.date(Moment.epoch() - 48h),
  }

  expect not may_save("ida", auditor, "new", earlier)
}
