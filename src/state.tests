// These tests break each rule in `State.rules` on purpose. The mutations never do, so nothing else
// would notice if a rule were weakened or removed. Each refusal has to come from the rule that's
// being tested, so that another rule can't stand in for it.

const now = Moment.epoch() + 240h
const auditor = Role.auditor.rank()
const refunds = Pair { first: "approve", second: "prepare" }
const ban = Ban { concern: Concern { risk: :high } }

fn duty(name: Str) -> Duty { Duty { wording: Wording { name, area: "Refunds" } } }

fn form_of(
  owner: Str,
  stand_in: Text? = none,
  sent_at: Moment = now,
  edition: Int = 0,
) -> Private<Form> {
  Private(owner, Form { ticks: [], stand_in, note: "", edition, sent_at })
}

fn anns_latest() -> Private<Form> { form_of("ann", sent_at: now - 1h) }

fn exception_for(holder_id: Str, by: Str) -> Exception {
  today = time.date(now)
  Exception {
    holder_id,
    pair: refunds,
    duty_names: ("Approve", "Prepare"),
    reason: "A small office",
    recorded_by: by,
    recorded_on: today,
    ends_on: today,
  }
}

fn closed(exception: Exception, by: Str) -> Exception {
  Exception { ..exception, closing: Closing { kind: :withdrawn, on: exception.recorded_on, by } }
}

// Ann and Bo are employees, Ida is an auditor, and Lou has left. Ann has sent two forms, and has an
// exception and an older one that was withdrawn.
fn sample_state() -> State {
  var sample = State {}
  for id in ["ann", "bo", "ida"] {
    sample.people.put(id, Person { profile: Profile { name: id } })
  }

  sample.people.put("lou", Person { profile: Profile { name: "Lou" }, has_left: true })
  for id in ["approve", "file", "prepare"] { sample.duties.put(id, duty(id)) }
  sample.duties.put("stamp", Duty { ..duty("stamp"), is_retired: true })
  sample.pairs.put(refunds.key(), ban)
  sample.past_forms.put(("ann", 0), form_of("ann", "bo", sent_at: now - 2h))
  sample.forms.put("ann", anns_latest())
  sample.exceptions.put("old", closed(exception_for("ann", by: "ida"), by: "ida"))
  sample.exceptions.put("current", exception_for("ann", by: "ida"))
  sample.record.put(0, entry_by("ida", [:new_round]))
  sample
}

// Gives the first rule that's broken if `user_id` makes this edit to the sample, and records it.
fn broken_by(user_id: Str, role: Int = 0, make_edit: fn(edit State)) -> Text? {
  broken_by_just(user_id, role, db => {
    make_edit(edit db)
    add_entry(sample_state(), edit db, user_id)
  })
}

fn entry_by(by_id: Str, changes: List<Change>) -> Entry {
  Entry { at: now, by_id, by_name: by_id, changes, ended: [] }
}

fn add_entry(before: State, edit after: State, by_id: Str) {
  var changes = List<Change>()
  for (id, person) in after.people.all().to_list() {
    if before.people.get(id) == person { continue }
    changes.push(match before.people.get(id) {
      some(was) if was.profile != person.profile => :profile(id, was.profile, person.profile)
      some(_) => :departure(id, person.profile.name, person.has_left)
      none => :invitation(id, person.profile, "{id}@example.com", :employee)
    })
  }

  for (id, row) in after.duties.all().to_list() {
    was = before.duties.get(id)
    if was?.wording != row.wording {
      changes.push(:duty(id, was?.wording, row.wording))
    } else if was != row {
      changes.push(:retirement(id, row.wording.name, row.is_retired))
    }
  }

  for ids in before.pairs.all().keys() + after.pairs.all().keys() {
    (was, row) = (before.pairs.get(ids), after.pairs.get(ids))
    if was != row { changes.push(:pair(ids, ids, was?.concern, row?.concern)) }
  }

  if not changes.is_empty() { after.record.put(1, entry_by(by_id, changes)) }
}

fn broken_by_just(user_id: Str, role: Int, make_edit: fn(edit State)) -> Text? {
  before = sample_state()
  var after = copy before, tx = saved_state.fake_tx(user_id, now, role)
  make_edit(edit after)
  saved_state.run_rules(before, after, edit tx)
  tx.broken_rule.map(rule => "{rule.text()}")
}

test "only an auditor can change the list of people, and nobody is removed" {
  rule = "only an auditor can change the list of people, and nobody is removed"
  renamed = Person { profile: Profile { name: "Annie" } }
  expect broken_by("ida", auditor, db => db.people.put("ann", renamed)) is none
  expect broken_by(each("ann", "bo"), db => db.people.put("ann", renamed)) == rule
  expect broken_by("ida", auditor, db => db.people.remove("ann")) == rule
}

test "no two people in the office share a name" {
  rule = "no two people in the office share a name"
  (bo, lou) =
    (Person { profile: Profile { name: "BO" } }, Person { profile: Profile { name: "Lou" } })
  expect broken_by("ida", auditor, db => db.people.put("bo", bo)) is none
  expect broken_by("ida", auditor, db => db.people.put(each("ann", "lou", "new"), bo)) == rule
  expect broken_by("ida", auditor, db => db.people.put("new", lou)) is none
  expect broken_by("ida", auditor, db => db.people.put("new", Person {
    profile: Profile { name: "B\u{ad}o" },
  })) == rule

  expect broken_by("ida", auditor, db => db.people.put("lou", Person { ..bo, has_left: true }))
    is none
}

test "nobody is given the name of someone who has sent a form" {
  rule = "nobody is given the name of someone who has sent a form"
  ann = Person { profile: Profile { name: "ann" }, has_left: true }
  for same in [ann, Person { profile: Profile { name: "ANN" } }] {
    expect broken_by("ida", auditor, db => db.people.put("ann", same)) is none
  }

  (id, has_left) = (each("bo", "lou", "new"), each(true, false))
  taking_it = broken_by("ida", auditor, db => {
    db.people.put("ann", ann)
    db.people.put(id, Person { ..ann, has_left })
  })

  expect taking_it == rule
}

fn ask(edit db: State, id: Str, question: Duty) {
  db.edition += 1
  db.duties.put(id, question)
}

test "only an auditor can change the duties or the pairs, and no duty is removed" {
  rule = "only an auditor can change the duties or the pairs, and no duty is removed"
  expect broken_by("ida", auditor, db => ask(edit db, "mail", duty("Open the mail"))) is none
  expect broken_by("ann", db => db.duties.put("mail", duty("Open the mail"))) == rule
  expect broken_by("ida", auditor, db => db.duties.remove("file")) == rule
  expect broken_by("ida", auditor, db => db.pairs.remove(refunds.key())) is none
  expect broken_by("ann", db => db.pairs.remove(refunds.key())) == rule
  expect broken_by("ann", db => db.edition += 1) == rule
}

test "a new question puts every form out of date, and the edition never goes back" {
  rule = "a new question puts every form out of date, and the edition never goes back"
  wording = duty("file").wording
  described = Duty { wording: Wording { ..wording, description: "And shred." } }
  (id, question): (Str, Duty) = each(
    ("new", duty("new")),
    ("stamp", duty("stamp")),
    ("file", duty("shred")),
    ("file", described),
  )
  expect broken_by("ida", auditor, db => db.duties.put(id, question)) == rule
  expect broken_by("ida", auditor, db => ask(edit db, id, question)) is none

  moved = Duty { wording: Wording { ..wording, area: "Records" } }
  expect broken_by("ida", auditor, db => db.duties.put("file", moved)) is none
  expect broken_by("ida", auditor, db => db.edition -= 1) == rule
}

test "a pair is two duties that are on the form, in order" {
  rule = "a pair is two duties that are on the form, in order"
  expect broken_by("ida", auditor, db => db.pairs.put(("approve", "file"), ban)) is none
  key: (Text, Text) = each(
    ("file", "approve"),
    ("file", "file"),
    ("file", "unlisted"),
    ("bogus", "file"),
    ("file", "stamp"),
  )
  expect broken_by("ida", auditor, db => db.pairs.put(key, ban)) == rule

  for id in ["approve", "file", "prepare"] {
    retiring =
      broken_by("ida", auditor, db => db.duties.put(id, Duty { ..duty(id), is_retired: true }))
    expect retiring == if id == "file" { none } else { some(rule) }
  }
}

fn replace_anns_form(edit db: State, form: Private<Form>) {
  db.past_forms.put(("ann", 1), anns_latest())
  db.forms.put("ann", form)
}

test "only its owner can change a form, and nobody can delete it" {
  rule = "only its owner can change a form, and nobody can delete it"
  expect broken_by("ann", db => replace_anns_form(edit db, form_of("ann", "ida"))) is none
  expect broken_by("ida", auditor, db => replace_anns_form(edit db, form_of("ann", "ida"))) == rule
  expect broken_by("ida", auditor, db => db.forms.put("bo", form_of(each("bo", "ida")))) == rule
  expect broken_by("bo", db => db.forms.put("bo", form_of("ann"))) == rule
  expect broken_by("ida", auditor, db => db.past_forms.put(("ann", 1), anns_latest())) == rule

  deleting = broken_by("ann", db => {
    db.past_forms.put(("ann", 1), anns_latest())
    db.forms.remove("ann")
  })

  expect deleting == rule
}

test "what someone sent before is kept as they sent it" {
  rule = "what someone sent before is kept as they sent it"
  expect broken_by("ann", db => db.forms.put("ann", form_of("ann", "ida"))) == rule
  expect broken_by("ann", db => db.past_forms.put(("ann", 0), form_of("ann"))) == rule
  expect broken_by("ann", db => db.past_forms.remove(("ann", 0))) == rule
}

test "the history gains only the form that has just been replaced" {
  rule = "the history gains only the form that has just been replaced"

  // With no new form, nothing has been replaced.
  expect broken_by("ann", db => db.past_forms.put(("ann", 1), anns_latest())) == rule
  expect broken_by("ann", db => db.past_forms.put(("ann", 1), form_of("ann", "ida"))) == rule

  // A form that's really sent can't bring a second version with it, even a copy of a true one.
  (count, extra) = (each(-1, 2), each(form_of("ann", "ida"), anns_latest()))
  adding_two = broken_by("ann", db => {
    replace_anns_form(edit db, form_of("ann"))
    db.past_forms.put(("ann", count), extra)
  })

  expect adding_two == rule

  inventing_a_past = broken_by("bo", db => {
    db.forms.put("bo", form_of("bo"))
    db.past_forms.put(("bo", 0), form_of("bo", "ann"))
  })

  expect inventing_a_past == rule
}

test "a form has the time that it was sent, and the edition that it answered" {
  rule = "a form has the time that it was sent, and the edition that it answered"
  expect broken_by("bo", db => db.forms.put("bo", form_of("bo"))) is none
  misdated = form_of("bo", sent_at: now + each(-1ms, 1ms))
  expect broken_by("bo", db => db.forms.put("bo", misdated)) == rule
  expect broken_by("bo", db => db.forms.put("bo", form_of("bo", edition: each(-1, 1)))) == rule
}

test "nobody sends more than the limit of forms in 24 hours" {
  (count, first_age) = (each(49, 50), each(24h, 24h - 1ms))
  var before = sample_state(), tx = saved_state.fake_tx("bo", now, 0)
  latest = form_of("bo", sent_at: now - 1h)
  before.past_forms.put(("bo", 0), form_of("bo", sent_at: now - first_age))
  for i in 1..count - 1 { before.past_forms.put(("bo", i), latest) }
  before.forms.put("bo", latest)

  var after = copy before
  after.past_forms.put(("bo", count - 1), latest)
  after.forms.put("bo", form_of("bo"))
  saved_state.run_rules(before, after, edit tx)
  broken: Text? = if count == 50 and first_age < 24h {
    "nobody sends more than the limit of forms in 24 hours"
  } else {
    none
  }

  expect tx.broken_rule.map(rule => "{rule.text()}") == broken
}

test "a stand-in is someone else in the office" {
  rule = "a stand-in is someone else in the office"
  expect broken_by("bo", db => db.forms.put("bo", form_of("bo", "ann"))) is none
  expect broken_by("bo", db => db.forms.put("bo", form_of("bo", each("bo", "stranger", "lou"))))
    == rule
}

test "and so is anyone who is handed a duty" {
  chosen: Text? = each(none, some("ann"), some("bo"), some("stranger"), some("lou"))
  var form = Form { ticks: [], stand_in: "ida", note: "", edition: 0, sent_at: now }
  form.handed["approve"] = "ida"
  form.handed["file"] = chosen
  broken: Text? = if chosen is none | some("ann") {
    none
  } else {
    "a stand-in is someone else in the office"
  }

  expect broken_by("bo", db => db.forms.put("bo", Private("bo", form))) == broken
}

fn broken_by_saving(user_id: Str, role: Int, id: Str, exception: Exception) -> Text? {
  broken_by(user_id, role, db => db.exceptions.put(id, exception))
}

test "only an auditor decides on an exception, in their own name and never for themselves" {
  rule = "only an auditor decides on an exception, in their own name and never for themselves"
  expect broken_by_saving("ida", auditor, "new", exception_for("bo", by: "ida")) is none
  expect broken_by_saving("ann", 0, "new", exception_for("bo", by: "ann")) == rule
  expect broken_by_saving("ida", auditor, "new", exception_for("bo", by: "jo")) == rule
  expect broken_by_saving("ida", auditor, "new", exception_for("ida", by: "ida")) == rule

  anns = exception_for("ann", by: "ida")
  expect broken_by_saving("jo", auditor, "current", closed(anns, by: "jo")) is none
  expect broken_by_saving("jo", auditor, "current", closed(anns, by: "ida")) == rule
  expect broken_by_saving("ann", auditor, "current", closed(anns, by: "ann")) == rule
}

test "an exception is never rewritten or deleted, and is closed only once" {
  rule = "an exception is never rewritten or deleted, and is closed only once"
  anns = exception_for("ann", by: "ida")
  rewritten = closed(Exception { ..anns, reason: "Other" }, by: "ida")
  expect broken_by_saving("ida", auditor, "current", rewritten) == rule
  expect broken_by_saving("jo", auditor, "old", closed(anns, by: "jo")) == rule
  expect broken_by_saving("ida", auditor, "new", closed(anns, by: "jo")) == rule

  // Nobody signs a deletion, so the rule on who decides refuses it first.
  expect broken_by("ida", auditor, db => db.exceptions.remove(each("old", "current"))) is not none
}

test "an exception isn't backdated" {
  // The office's date may be a day either side of UTC's.
  days = each(-2..=2)
  day = time.date(now + 24h * days)
  broken: Text? = if days.abs() > 1 { "an exception isn't backdated" } else { none }
  recorded = Exception { ..exception_for("bo", by: "ida"), recorded_on: day, ends_on: day }
  expect broken_by_saving("ida", auditor, "new", recorded) == broken

  closing = Closing { kind: :withdrawn, on: day, by: "ida" }
  withdrawn = Exception { ..exception_for("ann", by: "ida"), closing }
  expect broken_by_saving("ida", auditor, "current", withdrawn) == broken
}

test "nobody rewords a duty that they have an exception for" {
  (user_id, id, days_left) = (each("ann", "ida"), each("approve", "file", "prepare"), each(-1, 1))
  (was, is_closed) = (duty(id).wording, each(false, true))
  wording = each(
    Wording { ..was, name: "Pay" },
    Wording { ..was, description: "And pay." },
    Wording { ..was, area: "Records" },
  )

  var before = sample_state(), tx = saved_state.fake_tx(user_id, now, auditor)
  anns = Exception {
    ..exception_for("ann", by: "ida"),
    recorded_on: time.date(now - 48h),
    ends_on: time.date(now + 24h * days_left),
  }

  before.exceptions.put("current", if is_closed { closed(anns, by: "ida") } else { anns })
  var after = copy before
  ask(edit after, id, Duty { wording })
  add_entry(before, edit after, user_id)
  saved_state.run_rules(before, after, edit tx)
  is_hers = user_id == "ann" and id != "file" and days_left > 0 and not is_closed
  broken: Text? = if is_hers and wording.area == was.area {
    "nobody rewords a duty that they have an exception for"
  } else {
    none
  }

  expect tx.broken_rule.map(rule => "{rule.text()}") == broken
}

test "an entry is never altered or deleted" {
  rule = "an entry is never altered or deleted"
  expect broken_by("ida", auditor, db => db.record.put(0, entry_by("bo", [:new_round]))) == rule
  expect broken_by("ida", auditor, db => db.record.remove(0)) == rule
}

test "no change to duties, pairs or people is saved without its entry" {
  rule = "no change to duties, pairs or people is saved without its entry"
  (edited, has_other_entry) = (each(0..5), each(false, true))
  unrecorded = broken_by_just("ida", auditor, db => {
    match edited {
      0 => db.duties.put("file", Duty { ..duty("file"), is_retired: true })
      1 => db.pairs.remove(refunds.key())
      2 => db.people.put("ida", Person { profile: Profile { name: "Ada" } })
      3 => db.people.put("new", Person { profile: Profile { name: "Ada" } })
      else => db.edition += 1
    }

    if has_other_entry {
      db.record.put(1, entry_by("ida", [:new_link("bo", "bo", "bo@example.com")]))
    }
  })

  expect unrecorded == rule
}

test "no role is given without its entry" {
  var before = sample_state(), tx = saved_state.fake_tx("ida", now, auditor)
  id = members.add_account(edit tx, "cy@example.com", members.no_password(), database).id
  before.people.put(id, Person { profile: Profile { name: "Cy" } })
  members.set_role(edit tx, id, auditor, members.allowed_by_app(), database)

  recorded: Role? = each(none, some(Role.auditor), some(Role.lead_auditor))
  var after = copy before
  if recorded is some(role) {
    after.record.put(1, entry_by("ida", [:role(id, "Cy", :employee, role)]))
  }

  saved_state.run_rules(before, after, edit tx)
  broken: Text? = if recorded is some(:auditor) {
    none
  } else {
    "no role is given without its entry"
  }

  expect tx.broken_rule.map(rule => "{rule.text()}") == broken
}

test "a new entry comes last, and says truly when, who and what" {
  rule = "a new entry comes last, and says truly when, who and what"
  link = entry_by("ida", [:new_link("bo", "bo", "bo@example.com")])
  expect broken_by("ida", auditor, db => db.record.put(1, link)) is none
  expect broken_by("ida", auditor, db => db.record.put(each(-1, 2), link)) == rule
  expect broken_by("ida", db => db.record.put(1, link)) == rule

  (bo, file) = (Profile { name: "bo" }, duty("file").wording)
  invented: List<Change> = [
    :duty("file", none, file),
    :duty("file", file, file),
    :retirement("file", "file", true),
    :pair(refunds.key(), refunds.key(), ban.concern, none),
    :profile("bo", bo, Profile { name: "Cy" }),
    :departure("lou", "Lou", true),
    :role("bo", "bo", :employee, :employee),
    :invitation("bo", bo, "bo@example.com", :employee),
    :new_link("bo", "Cy", "bo@example.com"),
    :withdrawn_invitation("bo", "bo", "bo@example.com"),
    :new_round,
    :standard_list,
  ]
  misleading = [
    Entry { ..link, at: now - 1ms },
    Entry { ..link, by_id: "bo" },
    Entry { ..link, by_name: "bo" },
    Entry { ..link, changes: [] },
  ]
  for entry in invented.map(change => entry_by("ida", [change])) + misleading {
    expect broken_by("ida", auditor, db => db.record.put(1, entry)) == rule
  }

  misnaming = broken_by_just("ida", auditor, db => {
    db.pairs.remove(refunds.key())
    names: (Text, Text) = each(("file", "prepare"), ("approve", "file"))
    db.record.put(1, entry_by("ida", [:pair(refunds.key(), names, ban.concern, none)]))
  })

  expect misnaming == rule
}
