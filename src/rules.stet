// The rules that every change has to follow, whichever mutation makes it. If one is broken, nothing
// is saved. The files in rules/ have a function for each rule, with its sentence and then its
// check. Those with a `proved require` are also proved for every mutation.
part of state

pub State is saved_state.Stored {
  keeps_members = true
  keeps_jobs = true
  staff_role = Role.auditor.rank()  // The lowest rank for an export that takes `Staff`.

  fn rules(before: State, after: State, edit tx: saved_state.Tx) {
    // A new table won't compile until it's listed here, as a reminder to give it a rule.
    State {
      people: _,
      duties: _,
      edition: _,
      pairs: _,
      forms: _,
      past_forms: _,
      exceptions: _,
      record: _,
    } = after

    // People
    people_by_auditor(before, after, edit tx)
    names_differ(before, after, edit tx)
    names_stay_taken(before, after, edit tx)

    // Duties and pairs
    lists_by_auditor(before, after, edit tx)
    asks_again(before, after, edit tx)

    // Forms. A change can only save its author's, so that's the only one that these need to read.
    author = private_rows.read_as(tx.user_id)
    only_own_form(before, after, edit tx)
    history_is_kept(before, after, edit tx)
    history_is_genuine(before, after, author, edit tx)
    stamped_now(before, after, author, edit tx)
    within_daily_limit(before, after, author, edit tx)
    names_a_colleague(before, after, author, edit tx)

    // Exceptions
    decided_by_another(before, after, edit tx)
    only_closed(before, after, edit tx)
    dated_today(before, after, edit tx)
    reworded_by_another(before, after, edit tx)

    // The record of changes
    entries_stay(before, after, edit tx)
    changes_are_recorded(before, after, edit tx)
    entries_are_true(before, after, edit tx)
    roles_are_recorded(before, after, edit tx)

    // An entry names each case that its change ended. This is only proved, since a guard would have
    // to search every form at each change. It stays here, because only a function that has a
    // `proved require` of its own passes those of the rules above on to the mutations.
    if not tx.skips_proof {
      proved require every number: Int {
        if before.record.row(number) is none and after.record.row(number) is some(entry) {
          are_ended(entry.ended, before, after)
        }
      }
    }
  }

  // This tests a pair when it's added, and a duty when it's retired. A new release also tests it on
  // the rows that it starts with.
  fn invariants(before: State, after: State, edit checks: saved_state.Checks) {
    kept = checks.keeps_rule(
      "a pair is two duties that are on the form, in order",
      after.pairs.all_changes(before.pairs, (key, old_ban, _) => {
        old_ban is not none or (key.0 < key.1 and after.is_asked(key.0) and after.is_asked(key.1))
      })
        and after.duties.all_changes(before.duties, (id, old_duty, _) => {
          old_duty?.is_retired == true or after.is_asked(id) or not after.is_in_a_pair(id)
        }),
    )
    proved require kept
  }
}
