// Recording and withdrawing exceptions, and the register of them.
import calls { Seen }
import time { Date }
import server/backend { Now, ServerZone, Staff, Tx }
import ./access
import ./cases { Case }
import ./conflicts { Pair }
import ./named { Named, named }
import ./pairs { NamedPair }
import ./state { Closing, ClosingKind, Exception, Reason, State }

pub type Stage = in_force | expired | withdrawn | replaced

// `closed` says when and by whom, if it was withdrawn or replaced while it was in force.
pub data ListedException {
  key id: Text,
  holder: Named,
  pair: NamedPair,
  reason: Text,
  recorded_by: Text,
  recorded_on: Date,
  ends_on: Date,
  stage: Stage,
  is_ending_soon: Bool,
  closed: Closed?,
}

pub data Closed { on: Date, by: Text }

pub fn listed(db: State, id: Str, exception: Exception, today: Date) -> ListedException {
  claim result.id == id
    and result.holder.id == exception.holder_id
    and result.pair.ids == exception.pair
  claim result.recorded_on == exception.recorded_on and result.ends_on == exception.ends_on

  // The register can't call an exception ended while it still lets someone off, or the reverse.
  claim (result.stage is :in_force) == (exception.closing is none and today <= exception.ends_on)
  claim result.is_ending_soon == exception.counts_as_ending_soon(today)

  early = if exception.closing is some(closing) and closing.on <= exception.ends_on {
    some(closing)
  } else {
    none
  }

  ListedException {
    id,
    holder: named(db, exception.holder_id),
    pair: NamedPair {
      ids: exception.pair,
      first: exception.duty_names.0,
      second: exception.duty_names.1,
    },
    reason: exception.reason,
    recorded_by: named(db, exception.recorded_by).name,
    recorded_on: exception.recorded_on,
    ends_on: exception.ends_on,
    stage: match early?.kind {
      some(:withdrawn) => :withdrawn
      some(:replaced) => :replaced
      none => if exception.is_in_force(today) { :in_force } else { :expired }
    },
    is_ending_soon: exception.is_ending_soon(today),
    closed: early.map(it => Closed { on: it.on, by: named(db, it.by).name }),
  }
}

pub data Register { today: Date, exceptions: List<ListedException> }

// Gives the newest first.
export query register(_: Staff, db: State, now: Now, zone: ServerZone) -> Register {
  // No exception is kept out of sight.
  claim succeeds and every id: Text {
    result.exceptions.any(it => it.id == id) == (db.exceptions.row(id) is not none)
  }

  today = zone.to_local(now).date
  rows = db.exceptions.all().reversed().to_list()
  Register { today, exceptions: rows.map(((id, exception)) => listed(db, id, exception, today)) }
}

// `case` is none if the person doesn't hold that pair. `exceptions` has the newest first.
pub data CaseFile {
  holder: Named,
  pair: NamedPair,
  case: Case?,
  exceptions: List<ListedException>,
  may_decide: Bool,
  today: Date,
}

export query case_file(
  staff: Staff,
  db: State,
  now: Now,
  zone: ServerZone,
  holder_id: Text,
  first: Text,
  second: Text,
) -> CaseFile {
  claim if succeeds {
    Pair.of(first, second) is some(asked)
      and cases.is_case_of(result.case, db, holder_id, asked, zone.to_local(now).date)
  }

  is_known = db.people.has(holder_id) and db.duties.has(first) and db.duties.has(second)
  if not is_known { fail calls.not_found() }
  pair = Pair.of(first, second) else fail calls.not_found()
  today = zone.to_local(now).date
  theirs = db.exceptions.all_with_key(it => it.holder, holder_id).reversed().to_list()
  CaseFile {
    holder: named(db, holder_id),
    pair: pairs.named(db, pair),
    case: cases.find(db, staff, holder_id, pair, today),
    exceptions: theirs
      .filter(((_, it)) => it.pair == pair)
      .map(((id, it)) => listed(db, id, it, today)),
    may_decide: access.may_decide(staff.id, holder_id),
    today,
  }
}

// The new exception replaces any that the person already has for the pair.
export mutation record(
  staff: Staff,
  edit db: State,
  edit tx: Tx,
  zone: ServerZone,
  seen: Seen<Case>,
  ends_on: Date,
  reason: Reason,
) {
  spec asked = (seen.value.holder.id, seen.value.forbidden.pair.ids)
  spec day = zone.to_local(old tx.now).date
  claim if succeeds {
    (old db).is_case(asked.0, asked.1) and db.is_excepted(asked.0, asked.1, day, ends_on)
  }

  // Nobody else is let off, or loses an exception, and nor does this person for another pair.
  claim every id: Text {
    identical(db.exceptions.row(id), (old db).exceptions.row(id))
      or (db.exceptions.row(id) is some(it) and (it.holder_id, it.pair) == asked)
  }

  // What's added starts today, and has the terms that the auditor gave.
  claim every id: Text {
    if (old db).exceptions.row(id) is none and db.exceptions.row(id) is some(it) {
      it.recorded_on == day and it.ends_on == ends_on and it.reason == reason
    }
  }

  // The auditor's name is put only to duties that they were shown.
  spec shown = seen.value.forbidden.pair
  claim every id: Text {
    if (old db).exceptions.row(id) is none and db.exceptions.row(id) is some(it) {
      it.duty_names == (shown.first, shown.second)
    }
  }

  (holder_id, pair) = (seen.value.holder.id, seen.value.forbidden.pair.ids)
  access.check_may_decide(tx, holder_id)
  today = zone.to_local(tx.now).date
  case = cases.find(db, staff, holder_id, pair, today)
    else fail calls.invalid("This is no longer a case, so it needs no exception.")
  seen.check_unchanged(case)
  if ends_on < today {
    fail calls.invalid("That date has already passed.", field: "ends_on")
  }

  put_in_force(edit db, edit tx, holder_id, pair, reason, today, ends_on)
}

// Adds an exception in the caller's name and under today's names for its duties, in place of any
// that the person has for the pair. The caller has checked that they may.
pub fn put_in_force(
  edit db: State,
  edit tx: Tx,
  holder_id: Str,
  pair: Pair,
  reason: Reason,
  today: Date,
  ends_on: Date,
) {
  NamedPair { first, second, .. } = pairs.named(db, pair)
  if db.unclosed_exception(holder_id, pair) is some((earlier_id, _)) {
    close(edit db, earlier_id, Closing { kind: :replaced, on: today, by: tx.user_id })
  }

  db.exceptions.insert(tx.new_id(), Exception {
    holder_id,
    pair,
    duty_names: (first, second),
    reason,
    recorded_by: tx.user_id,
    recorded_on: today,
    ends_on,
  })
}

// An exception's terms never change, so its id says exactly what the auditor saw.
export mutation withdraw(_: Staff, edit db: State, edit tx: Tx, zone: ServerZone, id: Text) {
  spec day = zone.to_local(old tx.now).date
  claim succeeds
    == ((old db).exceptions.row(id) is some(it)
      and it.holder_id != old tx.user_id
      and it.closing is none
      and day <= it.ends_on)
  claim if succeeds {
    db.exceptions.row(id)?.closing == Closing { kind: :withdrawn, on: day, by: old tx.user_id }
  }

  claim db.exceptions.differs_only_at((old db).exceptions, id)

  exception = db.exceptions.get(id) else fail calls.not_found()
  access.check_may_decide(tx, exception.holder_id)
  today = zone.to_local(tx.now).date
  if not exception.is_in_force(today) {
    fail calls.invalid("That exception has already expired, or been withdrawn or replaced.")
  }

  close(edit db, id, Closing { kind: :withdrawn, on: today, by: tx.user_id })
}

fn close(edit db: State, id: Str, closing: Closing) {
  _ = db.exceptions.update(id, exception => { exception.closing = closing })
}
