// The rules that every change has to follow, whichever mutation makes it. If one is broken, nothing
// is saved. Those with a `proved require` are also proved for every mutation.
part of state

pub State is saved_state.Stored {
  keeps_members = true
  keeps_jobs = true
  staff_role = Role.auditor.rank()  // The lowest rank for an export that takes `Staff`.

  fn rules(before: State, after: State, edit tx: saved_state.Tx) {
    State { people, duties, edition, pairs, forms, past_forms, exceptions } = after
    by_auditor = roles.is_auditor(tx.role)

    // The server adds the first lead auditor in their own name.
    people_by_auditor = people.all_changes(before.people, (id, old_person, new_person) => {
      new_person is not none and (by_auditor or (old_person is none and id == tx.user_id))
    })

    tx.guard_rule(
      "only an auditor can change the list of people, and nobody is removed",
      people_by_auditor,
    )

    lists_by_auditor = duties.all_changes(
      before.duties,
      (_, _, duty) => by_auditor and duty is not none,
    )
      and pairs.all_changes(before.pairs, (_, _, _) => by_auditor)
      and (by_auditor or edition == before.edition)
    kept_lists = tx.keeps_rule(
      "only an auditor can change the duties or the pairs, and no duty is removed",
      lists_by_auditor,
    )
    proved require kept_lists

    only_own_form = forms.all_changes(
      before.forms,
      (id, _, form) => id == tx.user_id and form?.owner == id,
    ) and past_forms.all_changes(before.past_forms, (key, _, _) => key.0 == tx.user_id)
    kept_own_form =
      tx.keeps_rule("only its owner can change a form, and nobody can delete it", only_own_form)
    proved require kept_own_form

    history_is_kept = past_forms.all_old_rows(before.past_forms, _ => false)
      and forms.all_changes(before.forms, (id, previous, _) => {
        previous is none or past_forms.get((id, before.past_forms.count_under(id))) == previous
      })

    kept_history =
      tx.keeps_rule("what someone sent before is kept as they sent it", history_is_kept)
    proved require kept_history

    names_a_colleague = forms.all_changes(before.forms, (id, _, stored) => {
      stand_in = stored?.read(private_rows.read_as(id))?.stand_in else return true
      stand_in != id and after.is_present(stand_in)
    })

    tx.guard_rule("a stand-in is someone else in the office", names_a_colleague)

    decided_by_another = exceptions.all_changes(before.exceptions, (_, old_row, new_row) => {
      exception = new_row else return false
      signed_by = if old_row is none { some(exception.recorded_by) } else { exception.closing?.by }
      by_auditor and signed_by == tx.user_id and exception.holder_id != tx.user_id
    })

    kept_decider = tx.keeps_rule(
      "only an auditor decides on an exception, in their own name and never for themselves",
      decided_by_another,
    )
    proved require kept_decider

    only_closed = exceptions.all_changes(before.exceptions, (_, old_row, new_row) => {
      exception = new_row else return false
      if old_row is none {
        exception.closing is none
      } else {
        old_row == Exception { ..exception, closing: none }
      }
    })

    kept_terms = tx.keeps_rule(
      "an exception is never rewritten or deleted, and is closed only once",
      only_closed,
    )
    proved require kept_terms

    // The rules don't know the office's zone, but every zone is within a day of UTC.
    dated_today = exceptions.all_new_values(
      before.exceptions,
      exception => exception.recorded_on,
      day => time.days_between(day, time.date(tx.now)).abs() <= 1,
    )
    tx.guard_rule("an exception isn't backdated", dated_today)
  }

  // A new release also tests these on the rows that it starts with.
  fn invariants(before: State, after: State, edit checks: saved_state.Checks) {
    State { duties, pairs, .. } = after
    pairs_are_real = pairs.all_changes(before.pairs, (key, _, ban) => {
      ban is none or (key.0 < key.1 and after.is_asked(key.0) and after.is_asked(key.1))
    })
      and duties.all_changes(
        before.duties,
        (id, _, _) => after.is_asked(id) or not after.is_in_a_pair(id),
      )

    checks.guard_rule("a pair is two duties that are on the form, in order", pairs_are_real)
  }
}
