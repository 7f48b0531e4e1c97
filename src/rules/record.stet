// The rules on the record of changes.
part of state

fn entries_stay(before: State, after: State, edit tx: saved_state.Tx) {
  kept = tx.keeps_rule(
    "an entry is never altered or deleted",
    after.record.all_old_rows(before.record, _ => false),
  )
  proved require kept
}

fn changes_are_recorded(before: State, after: State, edit tx: saved_state.Tx) {
  changes = newly_recorded(before, after)
  kept = tx.keeps_rule(
    "no change to duties, pairs or people is saved without its entry",
    after.duties.all_changes(before.duties, (id, _, _) => changes.any(it => duty_in(it) == id))
      and after.pairs.all_changes(
        before.pairs,
        (ids, _, _) => changes.any(it => pair_in(it) == ids),
      )
      and after.people.all_changes(before.people, (id, _, _) => {
        is_added_by_settings(before, tx, id) or changes.any(it => person_in(it) == id)
      })
      and (after.edition == before.edition
        or changes.any(it => it is :new_round or duty_in(it) is not none)),
  )
  proved require kept
}

fn entries_are_true(before: State, after: State, edit tx: saved_state.Tx) {
  kept = tx.keeps_rule(
    "a new entry comes last, and says truly when, who and what",
    after.record.all_changes(before.record, (number, _, added) => {
      entry = added else return false
      number == before.record.size()
        and roles.is_auditor(tx.role)
        and entry.at == tx.now
        and entry.by_id == tx.user_id
        and entry.by_name == before.people.get(tx.user_id)?.profile.name
        and not entry.changes.is_empty()
        and entry.changes.all(change => was_made(change, before, after))
    }),
  )
  proved require kept
}

// This can't be proved, since the library doesn't say that a new password sets no role.
fn roles_are_recorded(before: State, after: State, edit tx: saved_state.Tx) {
  tx.guard_rule("no role is given without its entry", tx.members.new_roles().all(given => {
    is_added_by_settings(before, tx, given.id)
      or newly_recorded(before, after).any(it => role_in(it) == (given.id, given.role))
  }))
}

// ## What an entry is about

fn newly_recorded(before: State, after: State) -> List<Change> {
  after.record.get(before.record.size())?.changes else []
}

// A lead auditor whom the settings add is no auditor's doing.
fn is_added_by_settings(before: State, tx: saved_state.Tx, id: Str) -> Bool {
  id == tx.user_id and not before.people.has(id)
}

fn duty_in(change: Change) -> Text? {
  if change is :duty(id, _, _) | :retirement(id, _, _) { id } else { none }
}

fn pair_in(change: Change) -> (Text, Text)? {
  if change is :pair(ids, _, _, _) { ids } else { none }
}

fn person_in(change: Change) -> Text? {
  match change {
    :profile(id, _, _)
      | :departure(id, _, _)
      | :invitation(id, _, _, _)
      | :withdrawn_invitation(id, _, _) => id
    else => none
  }
}

fn role_in(change: Change) -> (Text, Int)? {
  match change {
    :role(id, _, _, role) | :invitation(id, _, _, role) => (id, role.rank())
    else => none
  }
}

// ## Whether it's true

// An address and an earlier role are in the library's tables, which a rule can't compare.
pub fn was_made(change: Change, before: State, after: State) -> Bool {
  match change {
    :duty(id, was, now) => was != now
      and before.duties.get(id)?.wording == was
      and after.duties.get(id)?.wording == now
      and after.is_asked(id) == (was is none or before.is_asked(id))
    :retirement(id, name, is_retired) => before.duties.get(id) is some(duty)
      and (duty.wording.name, duty.is_retired) == (name, not is_retired)
      and after.duties.get(id)?.wording == duty.wording
      and after.is_asked(id) != is_retired
    :pair(ids, (first, second), was, now) => was != now
      and before.pairs.get(ids)?.concern == was
      and after.pairs.get(ids)?.concern == now
      and not is_misnamed(after, ids.0, first)
      and not is_misnamed(after, ids.1, second)
    :profile(id, was, now) => was != now
      and before.people.get(id) is some(person)
      and person.profile == was
      and after.people.get(id) == Person { ..person, profile: now }
    :departure(id, name, has_left) =>
      before.is_present(id) == has_left and sets_has_left(before, after, id, name, has_left)
    :role(id, name, was, now) => was != now and after.people.get(id)?.profile.name == name
    :invitation(id, profile, _, _) => not before.people.has(id)
      and after.people.get(id) == Person { profile }
    :new_link(id, name, _) => after.people.get(id)?.profile.name == name
    :withdrawn_invitation(id, name, _) => sets_has_left(before, after, id, name, true)
    :new_round => after.edition > before.edition
    :standard_list => before.duties.size() == 0
  }
}

fn sets_has_left(before: State, after: State, id: Str, name: Str, has_left: Bool) -> Bool {
  person = before.people.get(id) else return false
  person.profile.name == name and after.people.get(id) == Person { ..person, has_left }
}

fn is_misnamed(db: State, duty_id: Str, name: Str) -> Bool {
  db.duties.get(duty_id) is some(duty) and duty.wording.name != name
}
