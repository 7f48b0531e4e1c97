// A person's own form. No export here takes a form's id, so there's no way to ask for another's.
import calls { Edit, Seen }
import server/backend { Tx, User }
import server/private_rows { Private }
import ./access
import ./state { Form, FormStatus, Note, Profile, State, Tick, Wording, max_forms_a_day }

// A duty that doesn't go to the main stand-in. With no `stand_in`, it goes to nobody.
pub data Handover { key duty_id: Text, stand_in: Text? }

// `duties` and the main `stand_in` are ids.
pub data Answers {
  duties: List<Text> = [],
  stand_in: Text? = none,
  handed: List<Handover> = [],
  note: Note = "",
}

// `is_new` says that the duty was added or reworded after the form was last sent, and
// `has_lost_stand_in` that the colleague whom it was handed to has left.
pub data Question { key id: Text, wording: Wording, is_new: Bool, has_lost_stand_in: Bool }

pub data Colleague { key id: Text, profile: Profile }

pub data MyForm {
  edition: Int,
  questions: List<Question>,
  answers: Answers,
  status: FormStatus,
  has_lost_main_stand_in: Bool,
  sent_at: Moment?,
}

// Whether these are the answers that still count in the form.
spec fn Answers.are_on(self, form: Form, db: State) -> Bool {
  (every duty: Text { @duties.has(duty) == db.form_lists(form, duty) })
    and (every person: Text { (@stand_in == person) == db.form_names(form, person) })
    and (every duty: Text {
      @handed.any(it => it.duty_id == duty) == (db.form_lists(form, duty) and form.handed.has(duty))
    })
    and (every it in @handed {
      every person: Text {
        (it.stand_in == person) == db.form_chooses(form, it.duty_id, person)
      }
    })
    and @note == form.note
}

export query get(user: User, db: State) -> MyForm {
  claim if db.forms.row(user.id)?.owner == user.id {
    succeeds and db.latest_form(user.id) is some(sent) and result.answers.are_on(sent, db)
  } else {
    succeeds and result.answers == Answers {}
  }

  form = access.own_form(db, user)
  MyForm {
    edition: db.edition,
    questions: db.asked_duties().map(((id, duty)) => Question {
      id,
      wording: duty.wording,
      is_new: form is some(sent) and sent.edition < duty.edition,
      has_lost_stand_in: form?.handed.get(id) is some(stand_in) and db.has_left(stand_in),
    }),
    answers: answers_in(db, form),
    status: db.status_of(form),
    has_lost_main_stand_in: db.has_left(form?.stand_in),
    sent_at: form?.sent_at,
  }
}

// The people who can be named as a stand-in.
export query colleagues(user: User, db: State) -> List<Colleague> {
  others = db.present_people().filter(((id, _)) => id != user.id)
  others.map(((id, person)) => Colleague { id, profile: person.profile })
}

fn answers_in(db: State, form: Form?) -> Answers {
  sent = form else return Answers {}
  post = db.post_of(sent)
  handed = post.duties
    .filter(id => post.handed.has(id))
    .map(id => Handover { duty_id: id, stand_in: post.handed[id] })
  Answers { duties: post.duties, stand_in: post.stand_in, handed, note: sent.note }
}

// `edition` is the one that the person was shown, so that they can't vouch for a list of duties
// that they haven't read.
export mutation send(
  user: User,
  edit db: State,
  edit tx: Tx,
  edition: Seen<Int>,
  change: Edit<Answers>,
) -> Answers {
  edition.check_unchanged(
    db.edition,
    message: "The list of duties has just changed. Look it over, and send your form again.",
  )
  answers = change.over(answers_in(db, access.own_form(db, user)))
  if access.own_form(db, user, age: max_forms_a_day - 1) is some(oldest)
      and tx.now - oldest.sent_at < 24h {
    fail calls.invalid(
      "You've sent your form {max_forms_a_day} times in 24 hours. Try again tomorrow."
    )
  }

  form = save(edit db, tx, answers)
  answers_in(db, form)
}

// A choice only counts for a duty that's ticked.
spec fn Answers.hands(self, duty: Str, stand_in: Text?, db: State) -> Bool {
  @duties.has(duty)
    and db.duties.row(duty)?.is_retired == false
    and any it in @handed { it.duty_id == duty and it.stand_in == stand_in }
}

// Whether each stand-in is someone else in the office, and no duty has two.
spec fn Answers.are_allowed(self, db: State, owner: Str) -> Bool {
  (if @stand_in is some(id) { id != owner and db.works_here(id) })
    and (every duty: Text, id: Text {
      if @hands(duty, id, db) { id != owner and db.works_here(id) }
    })
    and every duty: Text, one: Text?, other: Text? {
      if @hands(duty, one, db) and @hands(duty, other, db) { one == other }
    }
}

fn save(edit db: State, tx: Tx, answers: Answers) -> Form {
  spec me = tx.user_id
  claim succeeds == answers.are_allowed(old db, me)
  claim if succeeds { db.latest_form(me) == result }

  // What they entered is what's saved, so no conflict is lost here.
  claim if succeeds {
    are_ticked(result.ticks, old db, answers.duties)
      and result.stand_in == answers.stand_in
      and (every duty: Text, stand_in: Text? {
        (result.handed.get(duty) == some(stand_in)) == answers.hands(duty, stand_in, old db)
      })
      and result.note == answers.note
  }

  ticks = ticks_for(db, answers.duties)
  prove every duty: Text, stand_in: Text? {
    is_kept(ticks, answers.handed, duty, stand_in) == answers.hands(duty, stand_in, db)
  }

  handed = handed_among(ticks, answers.handed)
  if answers.stand_in == tx.user_id or handed.any((_, stand_in) => stand_in == tx.user_id) {
    fail calls.invalid("You can't stand in for yourself.")
  }

  if db.has_left(answers.stand_in) or handed.any((_, stand_in) => db.has_left(stand_in)) {
    fail calls.invalid("That person is no longer in the office. Name another stand-in.")
  }

  form = Form {
    ticks,
    stand_in: answers.stand_in,
    handed,
    note: answers.note,
    edition: db.edition,
    sent_at: tx.now,
  }

  if db.forms.get(tx.user_id) is some(previous) {
    db.past_forms.insert((tx.user_id, db.past_forms.count_under(tx.user_id)), previous)
  }

  db.forms.put(tx.user_id, Private(tx.user_id, form))
  form
}

// Whether these are the chosen duties that are on the questionnaire, under today's names.
spec fn are_ticked(ticks: [Tick], db: State, chosen: [Text]) -> Bool {
  (every id in chosen {
    if db.duties.row(id)?.is_retired == false {
      any tick in ticks { tick.duty_id == id }
    }
  })
    and every tick in ticks {
      chosen.has(tick.duty_id)
        and db.duties.row(tick.duty_id) is some(duty)
        and not duty.is_retired
        and duty.wording.name == tick.name
    }
}

fn ticks_for(db: State, chosen: [Text]) -> List<Tick> {
  claim are_ticked(result, db, chosen)

  db.asked_duties()
    .filter(((id, _)) => chosen.has(id))
    .map(((id, duty)) => Tick { duty_id: id, name: duty.wording.name })
}

spec fn is_kept(ticks: [Tick], choices: [Handover], duty: Str, stand_in: Text?) -> Bool {
  (any tick in ticks { tick.duty_id == duty })
    and any it in choices { it.duty_id == duty and it.stand_in == stand_in }
}

// Drops the choice for any duty that isn't ticked.
fn handed_among(ticks: [Tick], choices: [Handover]) -> Map<Text, Text?> {
  claim succeeds == every duty: Text, one: Text?, other: Text? {
    if is_kept(ticks, choices, duty, one) and is_kept(ticks, choices, duty, other) { one == other }
  }

  claim if succeeds {
    every duty: Text, stand_in: Text? {
      (result.get(duty) == some(stand_in)) == is_kept(ticks, choices, duty, stand_in)
    }
  }

  kept = choices.filter(it => ticks.any(tick => tick.duty_id == it.duty_id))
  handed = Map.of(kept, it => (it.duty_id, it.stand_in))
  if kept.any(it => handed[it.duty_id] != it.stand_in) {
    fail calls.invalid("A duty can go to only one stand-in.")
  }

  handed
}
