// A person's own form. No export here takes a form's id, so there's no way to ask for another's.
import calls { Edit, Seen }
import server/backend { Tx, User }
import server/private_rows { Private }
import ./access
import ./state { Form, FormStatus, Note, Profile, State, Tick, Wording }

// `duties` and `stand_in` are ids.
pub data Answers { duties: List<Text> = [], stand_in: Text? = none, note: Note = "" }

// `is_new` says that the duty was added or reworded after the form was last sent.
pub data Question { key id: Text, wording: Wording, is_new: Bool }

pub data Colleague { key id: Text, profile: Profile }

pub data MyForm {
  edition: Int,
  questions: List<Question>,
  answers: Answers,
  status: FormStatus,
  sent_at: Moment?,
}

export query get(user: User, db: State) -> MyForm {
  form = access.own_form(db, user)
  MyForm {
    edition: db.edition,
    questions: db.asked_duties().map(((id, duty)) => Question {
      id,
      wording: duty.wording,
      is_new: form is some(sent) and sent.edition < duty.edition,
    }),
    answers: answers_in(db, form),
    status: db.status_of(form),
    sent_at: form?.sent_at,
  }
}

// The people who can be named as a stand-in.
export query colleagues(user: User, db: State) -> List<Colleague> {
  others = db.present_people().filter(((id, _)) => id != user.id)
  others.map(((id, person)) => Colleague { id, profile: person.profile })
}

fn answers_in(db: State, form: Form?) -> Answers {
  sent = form else return Answers {}
  post = db.post_of(sent)
  Answers { duties: post.duties, stand_in: post.stand_in, note: sent.note }
}

// `edition` is the one that the person was shown, so that they can't vouch for a list of duties
// that they haven't read.
export mutation send(
  user: User,
  edit db: State,
  edit tx: Tx,
  edition: Seen<Int>,
  change: Edit<Answers>,
) -> Answers {
  edition.check_unchanged(
    db.edition,
    message: "The list of duties has just changed. Look it over, and send your form again.",
  )
  answers = change.over(answers_in(db, access.own_form(db, user)))
  if answers.stand_in == tx.user_id { fail calls.invalid("You can't stand in for yourself.") }
  if answers.stand_in is some(id) and not db.is_present(id) {
    fail calls.invalid("That person is no longer in the office. Name another stand-in.")
  }

  ticks = db.asked_duties()
    .filter(((id, _)) => answers.duties.has(id))
    .map(((id, duty)) => Tick { duty_id: id, name: duty.wording.name })
  form = Form {
    ticks,
    stand_in: answers.stand_in,
    note: answers.note,
    edition: db.edition,
    sent_at: tx.now,
  }

  if db.forms.get(tx.user_id) is some(previous) {
    db.past_forms.insert((tx.user_id, db.past_forms.count_under(tx.user_id)), previous)
  }

  db.forms.put(tx.user_id, Private(tx.user_id, form))
  answers_in(db, form)
}
