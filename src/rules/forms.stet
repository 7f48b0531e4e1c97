// The rules on forms, and their history.
part of state

fn only_own_form(before: State, after: State, edit tx: saved_state.Tx) {
  kept = tx.keeps_rule(
    "only its owner can change a form, and nobody can delete it",
    after.forms.all_changes(before.forms, (id, _, form) => id == tx.user_id and form?.owner == id)
      and after.past_forms.all_changes(before.past_forms, (key, _, _) => key.0 == tx.user_id),
  )
  proved require kept
}

fn history_is_kept(before: State, after: State, edit tx: saved_state.Tx) {
  kept = tx.keeps_rule(
    "what someone sent before is kept as they sent it",
    after.past_forms.all_old_rows(before.past_forms, _ => false)
      and after.forms.all_changes(before.forms, (id, previous, _) => {
        previous is none
          or after.past_forms.get((id, before.past_forms.count_under(id))) == previous
      }),
  )
  proved require kept
}

// The same answers sent twice in one instant leave the latest form unchanged, so this goes by its
// time to tell that one was sent.
fn history_is_genuine(before: State, after: State, author: Reader, edit tx: saved_state.Tx) {
  kept = tx.keeps_rule(
    "the history gains only the form that has just been replaced",
    after.past_forms.all_changes(before.past_forms, (key, _, added) => {
      (id, count) = key
      added == before.forms.get(id)
        and count == before.past_forms.count_under(id)
        and after.forms.get(id) is some(latest)
        and latest.read(author)?.sent_at == tx.now
    }),
  )
  proved require kept
}

fn stamped_now(before: State, after: State, author: Reader, edit tx: saved_state.Tx) {
  kept = tx.keeps_rule(
    "a form has the time that it was sent, and the edition that it answered",
    after.forms.all_changes(before.forms, (_, _, stored) => {
      stored?.read(author) is some(form)
        and form.sent_at == tx.now
        and form.edition == before.edition
    }),
  )
  proved require kept
}

// A history gains one form for each that's sent, apart from the first.
fn within_daily_limit(before: State, after: State, author: Reader, edit tx: saved_state.Tx) {
  kept = tx.keeps_rule(
    "nobody sends more than the limit of forms in 24 hours",
    after.past_forms.all_changes(before.past_forms, (key, _, _) => {
      oldest = before.stored_form(key.0, max_forms_a_day - 1)?.read(author) else return true
      tx.now - oldest.sent_at >= 24h
    }),
  )
  proved require kept
}

fn names_a_colleague(before: State, after: State, author: Reader, edit tx: saved_state.Tx) {
  kept = tx.keeps_rule(
    "a stand-in is someone else in the office",
    after.forms.all_changes(before.forms, (id, _, stored) => {
      form = stored?.read(author) else return true
      is_colleague_or_nobody(after, id, form.stand_in)
        and form.handed.all((_, stand_in) => is_colleague_or_nobody(after, id, stand_in))
    }),
  )
  proved require kept
}

fn is_colleague_or_nobody(db: State, owner: Str, stand_in: Text?) -> Bool {
  id = stand_in else return true
  id != owner and db.is_present(id)
}
