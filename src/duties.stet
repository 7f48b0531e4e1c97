// The office's duties, which the auditors list.
import calls { Edit, Seen }
import server/backend { ServerZone, Staff, Tx }
import ./access
import ./changes
import ./names
import ./state { Duty, State, Wording }

pub data ListedDuty { key id: Text, wording: Wording, is_retired: Bool }

fn listed(id: Str, duty: Duty) -> ListedDuty {
  ListedDuty { id, wording: duty.wording, is_retired: duty.is_retired }
}

// A duty as an absence's screen refers to it.
pub data NamedDuty { key id: Text, name: Text }

pub spec fn NamedDuty.is_true(self, db: State) -> Bool { db.duties.row(@id)?.wording.name == @name }

pub fn named(db: State, id: Str) -> NamedDuty {
  claim result.id == id and result.is_true(db)

  NamedDuty { id, name: db.duty(id).wording.name }
}

fn saved_duty(db: State, id: Str) -> Duty { db.duties.get(id) else fail calls.not_found() }

export query list(_: Staff, db: State) -> List<ListedDuty> {
  db.duties.all().map(row => listed(row.key(), row.value()))
}

export mutation add(_: Staff, edit db: State, edit tx: Tx, wording: Wording) -> Text {
  id = new_id(db, edit tx)
  checked = checked_wording(db, id, wording)
  ask_anew(edit db, id, checked)
  changes.record(edit db, tx, [:duty(id, none, checked)])
  id
}

export mutation reword(
  _: Staff,
  edit db: State,
  edit tx: Tx,
  zone: ServerZone,
  id: Text,
  change: Edit<Wording>,
) -> Wording {
  // An auditor can't change what any of their own exceptions is for.
  claim every duty_id: Text {
    if (old db).is_excepted_for_duty(old tx.user_id, duty_id, zone.to_local(old tx.now).date) {
      (was, now) = ((old db).duties.row(duty_id)?.wording, db.duties.row(duty_id)?.wording)
      now?.name == was?.name and now?.description == was?.description
    }
  }

  duty = saved_duty(db, id)
  wording = checked_wording(db, id, change.over(duty.wording))
  means_the_same =
    wording.name == duty.wording.name and wording.description == duty.wording.description
  if not means_the_same {
    access.check_may_reword(db, tx, id, zone.to_local(tx.now).date)
  }

  if means_the_same or duty.is_retired {
    db.duties.put(id, Duty { ..duty, wording })
  } else {
    ask_anew(edit db, id, wording)
  }

  changes.record(edit db, tx, [:duty(id, duty.wording, wording)])
  wording
}

// A duty is retired and never removed, since people's forms say that they ticked it.
export mutation retire(_: Staff, edit db: State, edit tx: Tx, seen: Seen<ListedDuty>) {
  id = seen.value.id
  duty = saved_duty(db, id)
  seen.check_unchanged(listed(id, duty))
  if db.is_in_a_pair(id) {
    fail calls.invalid("That duty is in a forbidden pair. Remove its pairs before you retire it.")
  }

  if duty.is_retired { return }
  db.duties.put(id, Duty { ..duty, is_retired: true })
  changes.record(edit db, tx, [:retirement(id, duty.wording.name, true)])
}

export mutation restore(_: Staff, edit db: State, edit tx: Tx, id: Text) {
  duty = saved_duty(db, id)
  if not duty.is_retired { return }
  ask_anew(edit db, id, duty.wording)
  changes.record(edit db, tx, [:retirement(id, duty.wording.name, false)])
}

pub fn new_id(db: State, edit tx: Tx) -> Text {
  id = tx.new_id()
  if db.duties.has(id) { panic("an id is never given out twice") }
  id
}

// Puts a duty on the questionnaire. Nobody has answered it yet, so every form goes out of date.
pub fn ask_anew(edit db: State, id: Str, wording: Wording) {
  db.edition += 1
  db.duties.put(id, Duty { wording, edition: db.edition })
}

// If two duties had one name, ticks would be split between them and a case could be missed. An area
// takes the spelling that other duties have, so that a form doesn't show it as two groups.
fn checked_wording(db: State, id: Str, wording: Wording) -> Wording {
  (name, area) = (names.key(wording.name), names.key(wording.area))
  others = db.duties.all().to_list().filter(((other_id, _)) => other_id != id)
  if others.first_where(((_, it)) => names.key(it.wording.name) == name) is some((_, other)) {
    advice = if other.is_retired { " It's retired, and you can restore it." } else { "" }
    fail calls.invalid("There's already a duty with that name.{advice}", field: "name")
  }

  for (_, other) in others {
    if names.key(other.wording.area) == area {
      return Wording { ..wording, area: other.wording.area }
    }
  }

  wording
}
