// The rules on duties, pairs and the questionnaire's edition.
part of state

fn lists_by_auditor(before: State, after: State, edit tx: saved_state.Tx) {
  by_auditor = roles.is_auditor(tx.role)
  kept = tx.keeps_rule(
    "only an auditor can change the duties or the pairs, and no duty is removed",
    after.duties.all_changes(before.duties, (_, _, duty) => by_auditor and duty is not none)
      and after.pairs.all_changes(before.pairs, (_, _, _) => by_auditor)
      and (by_auditor or after.edition == before.edition),
  )
  proved require kept
}

// Otherwise a form could look up to date, though its owner was never asked about some duty.
fn asks_again(before: State, after: State, edit tx: saved_state.Tx) {
  kept = tx.keeps_rule(
    "a new question puts every form out of date, and the edition never goes back",
    after.edition >= before.edition
      and after.duties.all_changes(before.duties, (_, old_duty, new_duty) => {
        duty = new_duty else return true
        was_asked = old_duty is some(it)
          and not it.is_retired
          and it.wording.name == duty.wording.name
          and it.wording.description == duty.wording.description
        was_asked or duty.is_retired or after.edition > before.edition
      }),
  )
  proved require kept
}
