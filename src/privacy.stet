// Proves that nothing an employee is sent depends on what's hidden from them. No code calls this,
// and main.stet imports it only so that it's proved.
import calls { CallError, Edit, Seen }
import error
import server/backend { Tx, User }
import server/private_rows { Private }
import ./account { Me }
import ./my_form { Answers, Colleague, MyForm }
import ./state { Ban, Entry, Exception, Form, State }

// A row that's added or replaced, or removed if it's none. Cases are worked out from these.
pub type Secret =
  | form(person: Text, row: Private<Form>?)
  | past_form(person: Text, count: Int, row: Private<Form>?)
  | pair(first: Text, second: Text, row: Ban?)
  | exception(id: Text, row: Exception?)
  | entry(number: Int, row: Entry?)

// An exception is hidden even from the person whom it's for.
fn Secret.is_hidden_from(self, user_id: Str) -> Bool {
  match self {
    :form(person, _) | :past_form(person, _, _) => person != user_id
    :pair(_, _, _) | :exception(_, _) | :entry(_, _) => true
  }
}

fn Secret.put_in(self, edit db: State) {
  match self {
    :form(person, some(row)) => db.forms.put(person, row)
    :form(person, none) => db.forms.remove(person)
    :past_form(person, count, some(row)) => db.past_forms.put((person, count), row)
    :past_form(person, count, none) => db.past_forms.remove((person, count))
    :pair(first, second, some(row)) => db.pairs.put((first, second), row)
    :pair(first, second, none) => db.pairs.remove((first, second))
    :exception(id, some(row)) => db.exceptions.put(id, row)
    :exception(id, none) => db.exceptions.remove(id)
    :entry(number, some(row)) => db.record.put(number, row)
    :entry(number, none) => db.record.remove(number)
  }
}

type Outcome<T> = replied(T) | refused(CallError) | failed(error.Error)

// A refusal could give a secret away too.
fn outcome<T>(call: fn() -> T fails CallError | error.Error) -> Outcome<T> {
  reply = call() catch failure {
    return match failure {
      CallError(refusal) => :refused(refusal)
      error.Error(cause) => :failed(cause)
    }
  }

  :replied(reply)
}

// The reply to each query that an employee may call. Add any new one here.
data Replies { me: Outcome<Me>, form: Outcome<MyForm>, colleagues: Outcome<List<Colleague>> }

fn replies_to(user: User, db: State) -> Replies fails nothing {
  Replies {
    me: outcome(() => account.me(user, db)),
    form: outcome(() => my_form.get(user, db)),
    colleagues: outcome(() => my_form.colleagues(user, db)),
  }
}

pub fn queries_keep_secret(edit db: State, user: User, secret: Secret) -> ProofOnly<Bool>
    fails nothing {
  claim result

  if not secret.is_hidden_from(user.id) { return proof_only(true) }
  before = replies_to(user, db)
  secret.put_in(edit db)
  proof_only(identical(before, replies_to(user, db)))
}

// This compares the form that's saved too, in case a secret is copied there.
pub fn sending_keeps_secret(
  db: State,
  user: User,
  edit tx: Tx,
  edition: Seen<Int>,
  change: Edit<Answers>,
  secret: Secret,
) -> ProofOnly<Bool> fails nothing {
  claim result

  if not secret.is_hidden_from(user.id) { return proof_only(true) }
  var one = copy db, other = copy db

  // allow(lost-edit): the copies are only compared.
  secret.put_in(edit other)

  // allow(lost-edit): the same.
  in_one = outcome(() => my_form.send(user, edit one, edit tx, edition, change))
  in_other = outcome(() => my_form.send(user, edit other, edit tx, edition, change))
  saves_the_same = one.forms.get(user.id) == other.forms.get(user.id)
  proof_only(saves_the_same and identical(in_one, in_other))
}
