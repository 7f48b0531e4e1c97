// The rules that every change has to follow, whichever mutation makes it. If one is broken, nothing
// is saved. Those with a `proved require` are also proved for every mutation.
part of state

pub State is saved_state.Stored {
  keeps_members = true
  keeps_jobs = true
  staff_role = Role.auditor.rank()  // The lowest rank for an export that takes `Staff`.

  fn rules(before: State, after: State, edit tx: saved_state.Tx) {
    // A new table won't compile until it's listed here, as a reminder to give it a rule.
    State {
      people: _,
      duties: _,
      edition: _,
      pairs: _,
      forms: _,
      past_forms: _,
      exceptions: _,
      record: _,
    } = after

    kept_people = tx.keeps_rule(
      "only an auditor can change the list of people, and nobody is removed",
      people_by_auditor(before, after, tx),
    )
    proved require kept_people

    kept_names =
      tx.keeps_rule("no two people in the office share a name", names_differ(before, after))
    proved require kept_names

    kept_taken = tx.keeps_rule(
      "nobody is given the name of someone who has sent a form",
      names_stay_taken(before, after),
    )
    proved require kept_taken

    kept_lists = tx.keeps_rule(
      "only an auditor can change the duties or the pairs, and no duty is removed",
      lists_by_auditor(before, after, tx),
    )
    proved require kept_lists

    kept_edition = tx.keeps_rule(
      "a new question puts every form out of date, and the edition never goes back",
      asks_again(before, after),
    )
    proved require kept_edition

    kept_own_form = tx.keeps_rule(
      "only its owner can change a form, and nobody can delete it",
      only_own_form(before, after, tx),
    )
    proved require kept_own_form

    kept_history = tx.keeps_rule(
      "what someone sent before is kept as they sent it",
      history_is_kept(before, after),
    )
    proved require kept_history

    // A change can only save its author's form, so that's the only one that these need to read.
    author = private_rows.read_as(tx.user_id)
    kept_genuine = tx.keeps_rule(
      "the history gains only the form that has just been replaced",
      history_is_genuine(before, after, author, tx.now),
    )
    proved require kept_genuine

    kept_stamp = tx.keeps_rule(
      "a form has the time that it was sent, and the edition that it answered",
      stamped_now(before, after, author, tx.now),
    )
    proved require kept_stamp

    kept_pace = tx.keeps_rule(
      "nobody sends more than the limit of forms in 24 hours",
      within_daily_limit(before, after, author, tx.now),
    )
    proved require kept_pace

    kept_stand_in = tx.keeps_rule(
      "a stand-in is someone else in the office",
      names_a_colleague(before, after, author),
    )
    proved require kept_stand_in

    kept_decider = tx.keeps_rule(
      "only an auditor decides on an exception, in their own name and never for themselves",
      decided_by_another(before, after, tx),
    )
    proved require kept_decider

    kept_terms = tx.keeps_rule(
      "an exception is never rewritten or deleted, and is closed only once",
      only_closed(before, after),
    )
    proved require kept_terms

    kept_entries = tx.keeps_rule(
      "an entry is never altered or deleted",
      after.record.all_old_rows(before.record, _ => false),
    )
    proved require kept_entries

    kept_record = tx.keeps_rule(
      "no change to duties, pairs or people is saved without its entry",
      is_recorded(before, after, tx),
    )
    proved require kept_record

    kept_truth = tx.keeps_rule(
      "a new entry comes last, and says truly when, who and what",
      entries_are_true(before, after, tx),
    )
    proved require kept_truth

    // An entry names each case that its change ended. This is only proved, since a guard would have
    // to search every form at each change.
    if not tx.skips_proof {
      proved require every number: Int {
        if before.record.row(number) is none and after.record.row(number) is some(entry) {
          are_ended(entry.ended, before, after)
        }
      }
    }

    // This can't be proved, since the library doesn't say that a new password sets no role.
    tx.guard_rule("no role is given without its entry", roles_are_recorded(before, after, tx))

    // These can't be proved, since the type of a time zone allows any offset.
    tx.guard_rule("an exception isn't backdated", dated_today(before, after, tx))
    tx.guard_rule(
      "nobody rewords a duty that they have an exception for",
      reworded_by_another(before, after, tx),
    )
  }

  // A new release also tests this on the rows that it starts with.
  fn invariants(before: State, after: State, edit checks: saved_state.Checks) {
    kept_pairs = checks.keeps_rule(
      "a pair is two duties that are on the form, in order",
      pairs_are_real(before, after),
    )
    proved require kept_pairs
  }
}

// The server adds the first lead auditor in their own name.
fn people_by_auditor(before: State, after: State, tx: saved_state.Tx) -> Bool {
  after.people.all_changes(before.people, (id, old_person, new_person) => {
    is_adding_self = old_person is none and id == tx.user_id
    new_person is not none and (roles.is_auditor(tx.role) or is_adding_self)
  })
}

fn names_differ(before: State, after: State) -> Bool {
  after.people.all_changes(before.people, (id, _, new_person) => {
    person = new_person else return true
    name = names.key(person.profile.name)
    person.has_left or after.present_people()
      .all(((other_id, other)) => { other_id == id or names.key(other.profile.name) != name })
  })
}

// People who already share a name can keep it.
fn names_stay_taken(before: State, after: State) -> Bool {
  after.people.all_changes(before.people, (id, old_person, new_person) => {
    person = new_person else return true
    name = names.key(person.profile.name)
    if old_person is some(it) and names.key(it.profile.name) == name { return true }
    after.people.all().to_list().all(((other_id, other)) => {
      other_id == id or not after.forms.has(other_id) or names.key(other.profile.name) != name
    })
  })
}

fn lists_by_auditor(before: State, after: State, tx: saved_state.Tx) -> Bool {
  by_auditor = roles.is_auditor(tx.role)
  after.duties.all_changes(before.duties, (_, _, duty) => by_auditor and duty is not none)
    and after.pairs.all_changes(before.pairs, (_, _, _) => by_auditor)
    and (by_auditor or after.edition == before.edition)
}

// Otherwise a form could look up to date, though its owner was never asked about some duty.
fn asks_again(before: State, after: State) -> Bool {
  after.edition >= before.edition
    and after.duties.all_changes(before.duties, (_, old_duty, new_duty) => {
      duty = new_duty else return true
      was_asked = old_duty is some(it)
        and not it.is_retired
        and it.wording.name == duty.wording.name
        and it.wording.description == duty.wording.description
      was_asked or duty.is_retired or after.edition > before.edition
    })
}

// This tests a pair when it's added, and a duty when it's retired.
fn pairs_are_real(before: State, after: State) -> Bool {
  after.pairs.all_changes(before.pairs, (key, old_ban, _) => {
    old_ban is not none or (key.0 < key.1 and after.is_asked(key.0) and after.is_asked(key.1))
  })
    and after.duties.all_changes(before.duties, (id, old_duty, _) => {
      old_duty?.is_retired == true or after.is_asked(id) or not after.is_in_a_pair(id)
    })
}

fn only_own_form(before: State, after: State, tx: saved_state.Tx) -> Bool {
  after.forms.all_changes(before.forms, (id, _, form) => id == tx.user_id and form?.owner == id)
    and after.past_forms.all_changes(before.past_forms, (key, _, _) => key.0 == tx.user_id)
}

fn history_is_kept(before: State, after: State) -> Bool {
  after.past_forms.all_old_rows(before.past_forms, _ => false)
    and after.forms.all_changes(before.forms, (id, previous, _) => {
      previous is none or after.past_forms.get((id, before.past_forms.count_under(id))) == previous
    })
}

// The same answers sent twice in one instant leave the latest form unchanged, so this goes by its
// time to tell that one was sent.
fn history_is_genuine(before: State, after: State, author: Reader, now: Moment) -> Bool {
  after.past_forms.all_changes(before.past_forms, (key, _, added) => {
    (id, count) = key
    added == before.forms.get(id)
      and count == before.past_forms.count_under(id)
      and after.forms.get(id) is some(latest)
      and latest.read(author)?.sent_at == now
  })
}

fn stamped_now(before: State, after: State, author: Reader, now: Moment) -> Bool {
  after.forms.all_changes(before.forms, (_, _, stored) => {
    stored?.read(author) is some(form) and form.sent_at == now and form.edition == before.edition
  })
}

// A history gains one form for each that's sent, apart from the first.
fn within_daily_limit(before: State, after: State, author: Reader, now: Moment) -> Bool {
  after.past_forms.all_changes(before.past_forms, (key, _, _) => {
    oldest = before.stored_form(key.0, max_forms_a_day - 1)?.read(author) else return true
    now - oldest.sent_at >= 24h
  })
}

fn names_a_colleague(before: State, after: State, author: Reader) -> Bool {
  after.forms.all_changes(before.forms, (id, _, stored) => {
    form = stored?.read(author) else return true
    is_colleague_or_nobody(after, id, form.stand_in)
      and form.handed.all((_, stand_in) => is_colleague_or_nobody(after, id, stand_in))
  })
}

fn is_colleague_or_nobody(db: State, owner: Str, stand_in: Text?) -> Bool {
  id = stand_in else return true
  id != owner and db.is_present(id)
}

fn decided_by_another(before: State, after: State, tx: saved_state.Tx) -> Bool {
  after.exceptions.all_changes(before.exceptions, (_, old_row, new_row) => {
    exception = new_row else return false
    signed_by = if old_row is none { some(exception.recorded_by) } else { exception.closing?.by }
    roles.is_auditor(tx.role) and signed_by == tx.user_id and exception.holder_id != tx.user_id
  })
}

fn only_closed(before: State, after: State) -> Bool {
  after.exceptions.all_changes(before.exceptions, (_, old_row, new_row) => {
    exception = new_row else return false
    if old_row is none { return exception.closing is none }
    old_row == Exception { ..exception, closing: none }
  })
}

// The rules don't know the office's zone, but every zone is within a day of UTC.
fn dated_today(before: State, after: State, tx: saved_state.Tx) -> Bool {
  after.exceptions.all_changes(before.exceptions, (_, _, new_row) => {
    exception = new_row else return true
    day = exception.closing?.on else exception.recorded_on
    time.days_between(day, time.date(tx.now)).abs() <= 1
  })
}

// An exception that ends after today in UTC is in force in every zone. duties.reword goes by the
// office's own date.
fn reworded_by_another(before: State, after: State, tx: saved_state.Tx) -> Bool {
  after.duties.all_changes(before.duties, (id, old_duty, new_duty) => {
    (was, now) = (old_duty?.wording else return true, new_duty?.wording else return true)
    if was.name == now.name and was.description == now.description { return true }
    not before.exceptions.all_with_key(it => it.holder, tx.user_id).values().any(it => {
      (it.pair.first == id or it.pair.second == id)
        and it.closing is none
        and it.ends_on > time.date(tx.now)
    })
  })
}

fn newly_recorded(before: State, after: State) -> List<Change> {
  after.record.get(before.record.size())?.changes else []
}

// A lead auditor whom the settings add is no auditor's doing.
fn is_added_by_settings(before: State, tx: saved_state.Tx, id: Str) -> Bool {
  id == tx.user_id and not before.people.has(id)
}

fn is_recorded(before: State, after: State, tx: saved_state.Tx) -> Bool {
  changes = newly_recorded(before, after)
  after.duties.all_changes(before.duties, (id, _, _) => changes.any(it => duty_in(it) == id))
    and after.pairs.all_changes(before.pairs, (ids, _, _) => changes.any(it => pair_in(it) == ids))
    and after.people.all_changes(before.people, (id, _, _) => {
      is_added_by_settings(before, tx, id) or changes.any(it => person_in(it) == id)
    })
    and (after.edition == before.edition
      or changes.any(it => it is :new_round or duty_in(it) is not none))
}

fn roles_are_recorded(before: State, after: State, tx: saved_state.Tx) -> Bool {
  tx.members.new_roles().all(given => {
    is_added_by_settings(before, tx, given.id)
      or newly_recorded(before, after).any(it => role_in(it) == (given.id, given.role))
  })
}

fn duty_in(change: Change) -> Text? {
  if change is :duty(id, _, _) | :retirement(id, _, _) { id } else { none }
}

fn pair_in(change: Change) -> (Text, Text)? {
  if change is :pair(ids, _, _, _) { ids } else { none }
}

fn person_in(change: Change) -> Text? {
  match change {
    :profile(id, _, _)
      | :departure(id, _, _)
      | :invitation(id, _, _, _)
      | :withdrawn_invitation(id, _, _) => id
    else => none
  }
}

fn role_in(change: Change) -> (Text, Int)? {
  match change {
    :role(id, _, _, role) | :invitation(id, _, _, role) => (id, role.rank())
    else => none
  }
}

fn entries_are_true(before: State, after: State, tx: saved_state.Tx) -> Bool {
  after.record.all_changes(before.record, (number, _, added) => {
    entry = added else return false
    number == before.record.size()
      and roles.is_auditor(tx.role)
      and entry.at == tx.now
      and entry.by_id == tx.user_id
      and entry.by_name == before.people.get(tx.user_id)?.profile.name
      and not entry.changes.is_empty()
      and entry.changes.all(change => was_made(change, before, after))
  })
}

// An address and an earlier role are in the library's tables, which a rule can't compare.
pub fn was_made(change: Change, before: State, after: State) -> Bool {
  match change {
    :duty(id, was, now) => was != now
      and before.duties.get(id)?.wording == was
      and after.duties.get(id)?.wording == now
      and after.is_asked(id) == (was is none or before.is_asked(id))
    :retirement(id, name, is_retired) => before.duties.get(id) is some(duty)
      and (duty.wording.name, duty.is_retired) == (name, not is_retired)
      and after.duties.get(id)?.wording == duty.wording
      and after.is_asked(id) != is_retired
    :pair(ids, (first, second), was, now) => was != now
      and before.pairs.get(ids)?.concern == was
      and after.pairs.get(ids)?.concern == now
      and not is_misnamed(after, ids.0, first)
      and not is_misnamed(after, ids.1, second)
    :profile(id, was, now) => was != now
      and before.people.get(id) is some(person)
      and person.profile == was
      and after.people.get(id) == Person { ..person, profile: now }
    :departure(id, name, has_left) =>
      before.is_present(id) == has_left and sets_has_left(before, after, id, name, has_left)
    :role(id, name, was, now) => was != now and after.people.get(id)?.profile.name == name
    :invitation(id, profile, _, _) => not before.people.has(id)
      and after.people.get(id) == Person { profile }
    :new_link(id, name, _) => after.people.get(id)?.profile.name == name
    :withdrawn_invitation(id, name, _) => sets_has_left(before, after, id, name, true)
    :new_round => after.edition > before.edition
    :standard_list => before.duties.size() == 0
  }
}

fn sets_has_left(before: State, after: State, id: Str, name: Str, has_left: Bool) -> Bool {
  person = before.people.get(id) else return false
  person.profile.name == name and after.people.get(id) == Person { ..person, has_left }
}

fn is_misnamed(db: State, duty_id: Str, name: Str) -> Bool {
  db.duties.get(duty_id) is some(duty) and duty.wording.name != name
}
