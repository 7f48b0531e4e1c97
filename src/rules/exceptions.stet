// The rules on exceptions.
part of state

fn decided_by_another(before: State, after: State, edit tx: saved_state.Tx) {
  kept = tx.keeps_rule(
    "only an auditor decides on an exception, in their own name and never for themselves",
    after.exceptions.all_changes(before.exceptions, (_, old_row, new_row) => {
      exception = new_row else return false
      signed_by = if old_row is none { some(exception.recorded_by) } else { exception.closing?.by }
      roles.is_auditor(tx.role) and signed_by == tx.user_id and exception.holder_id != tx.user_id
    }),
  )
  proved require kept
}

fn only_closed(before: State, after: State, edit tx: saved_state.Tx) {
  kept = tx.keeps_rule(
    "an exception is never rewritten or deleted, and is closed only once",
    after.exceptions.all_changes(before.exceptions, (_, old_row, new_row) => {
      exception = new_row else return false
      if old_row is none { return exception.closing is none }
      old_row == Exception { ..exception, closing: none }
    }),
  )
  proved require kept
}

// The rules don't know the office's zone, but every zone is within a day of UTC. This can't be
// proved, since the type of a time zone allows any offset.
fn dated_today(before: State, after: State, edit tx: saved_state.Tx) {
  tx.guard_rule(
    "an exception isn't backdated",
    after.exceptions.all_changes(before.exceptions, (_, _, new_row) => {
      exception = new_row else return true
      day = exception.closing?.on else exception.recorded_on
      time.days_between(day, time.date(tx.now)).abs() <= 1
    }),
  )
}

// An exception that ends after today in UTC is in force in every zone. duties.reword goes by the
// office's own date, so this can't be proved either.
fn reworded_by_another(before: State, after: State, edit tx: saved_state.Tx) {
  tx.guard_rule(
    "nobody rewords a duty that they have an exception for",
    after.duties.all_changes(before.duties, (id, old_duty, new_duty) => {
      (was, now) = (old_duty?.wording else return true, new_duty?.wording else return true)
      if was.name == now.name and was.description == now.description { return true }
      not before.exceptions.all_with_key(it => it.holder, tx.user_id).values().any(it => {
        (it.pair.first == id or it.pair.second == id)
          and it.closing is none
          and it.ends_on > time.date(tx.now)
      })
    }),
  )
}
