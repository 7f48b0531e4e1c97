// Renewing, in one go, the exceptions that are ending soon.
import calls
import time { Date }
import extra/text_order
import server/backend { Now, ServerZone, Staff, Tx }
import ./access
import ./cases
import ./conflicts { Pair }
import ./exceptions { ListedException }
import ./pairs { NamedPair }
import ./roles
import ./state { Closing, ClosingKind, Exception, State }

// Why an exception that's ending soon can't be renewed by this auditor.
pub type LeftOut = case_gone | own

// A row of the dialog. `pair` has today's names, which a renewal would record.
pub data EndingSoon { exception: ListedException, pair: NamedPair, left_out: LeftOut? }

// ## Listing them

spec fn EndingSoon.is_true(self, db: State, auditor_id: Str) -> Bool {
  saved = db.exceptions.row(@exception.id) else return false
  has_case = db.is_case(saved.holder_id, saved.pair)
  (@exception.holder.id, @pair.ids) == (saved.holder_id, saved.pair)
    and @exception.holder.is_true(db)
    and db.duties.row(saved.pair.first)?.wording.name == @pair.first
    and db.duties.row(saved.pair.second)?.wording.name == @pair.second
    and @exception.reason == saved.reason
    and @exception.ends_on == saved.ends_on
    and (@left_out == :case_gone) == not has_case
    and (@left_out == :own) == (has_case and saved.holder_id == auditor_id)
}

// Lists those that are ending soon, by last day and then by name. A query's name is its address, so
// renaming this one would break any tab that's open through a deploy.
export query due(staff: Staff, db: State, now: Now, zone: ServerZone) -> List<EndingSoon> {
  spec day = zone.to_local(now).date
  claim if roles.is_auditor(staff.role) { succeeds }
  claim if succeeds {
    every id: Text {
      result.any(it => it.exception.id == id)
        == (db.exceptions.row(id) is some(it) and it.counts_as_ending_soon(day))
    }
  }

  claim if succeeds {
    every it in result { it.is_true(db, staff.id) }
  }

  today = zone.to_local(now).date
  held = cases.keys(db, staff)
  found = ending_soon(db, today).map(((id, exception)) => EndingSoon {
    exception: exceptions.listed(db, id, exception, today),
    pair: pairs.named(db, exception.pair),
    left_out: why_left_out(exception, staff.id, held),
  })

  found.sorted_by(it => (it.exception.ends_on, text_order.sort_key(it.exception.holder.name)))
}

fn ending_soon(db: State, today: Date) -> List<(Text, Exception)> {
  claim every (id, it) in result {
    db.exceptions.row(id) == it and it.counts_as_ending_soon(today)
  }

  claim every id: Text {
    if db.exceptions.row(id) is some(it) and it.counts_as_ending_soon(today) {
      result.has((id, it))
    }
  }

  db.exceptions.all().to_list().filter(((_, it)) => it.is_ending_soon(today))
}

// `held` has the person and the pair of each case.
fn why_left_out(exception: Exception, auditor_id: Str, held: Set<(Text, Pair)>) -> LeftOut? {
  if not held.has((exception.holder_id, exception.pair)) { return :case_gone }
  if access.may_decide(auditor_id, exception.holder_id) { none } else { :own }
}

// ## Renewing them

spec fn may_renew(db: State, id: Str, auditor_id: Str, today: Date, ends_on: Date) -> Bool {
  db.exceptions.row(id) is some(it)
    and it.counts_as_ending_soon(today)
    and db.is_case(it.holder_id, it.pair)
    and it.holder_id != auditor_id
    and it.ends_on < ends_on
}

// Whether both of its duties still have the names that were shown.
spec fn is_as_shown(db: State, id: Str, shown_names: Map<Text, Text>) -> Bool {
  db.exceptions.row(id) is some(it)
    and shown_names.get(it.pair.first) == db.duties.row(it.pair.first)?.wording.name
    and shown_names.get(it.pair.second) == db.duties.row(it.pair.second)?.wording.name
}

spec fn renews(later: Exception, earlier: Exception, by: Str, today: Date, ends_on: Date) -> Bool {
  (later.holder_id, later.pair) == (earlier.holder_id, earlier.pair)
    and later.reason == earlier.reason
    and later.recorded_by == by
    and (later.recorded_on, later.ends_on) == (today, ends_on)
    and later.closing is none
}

// Whether these exceptions, and no others, have been replaced, and all that's new is their
// renewals.
spec fn are_renewed(
  ids: [Text],
  before: State,
  after: State,
  by: Str,
  today: Date,
  ends_on: Date,
) -> Bool {
  closing = Closing { kind: :replaced, on: today, by }
  (every id: Text {
    if before.exceptions.row(id) is some(was) {
      after.exceptions.row(id) == if ids.has(id) { Exception { ..was, closing } } else { was }
    }
  })
    and (every id in ids {
      before.exceptions.row(id) is some(was) and any new_id: Text {
        after.exceptions.row(new_id) is some(it) and renews(it, was, by, today, ends_on)
      }
    })
    and every new_id: Text {
      if before.exceptions.row(new_id) is none and after.exceptions.row(new_id) is some(it) {
        any id in ids {
          before.exceptions.row(id) is some(was) and renews(it, was, by, today, ends_on)
        }
      }
    }
}

// Whether each exception that's been added has those names for its duties.
spec fn have_shown_names(before: State, after: State, shown_names: Map<Text, Text>) -> Bool {
  every id: Text {
    if before.exceptions.row(id) is none and after.exceptions.row(id) is some(it) {
      shown_names.get(it.pair.first) == it.duty_names.0
        and shown_names.get(it.pair.second) == it.duty_names.1
    }
  }
}

// An exception's terms never change, so its id says what the auditor saw of it. Its duties can be
// reworded, so `shown_names` has the names that they saw, by duty id. Returns how many were
// renewed.
export mutation renew(
  staff: Staff,
  edit db: State,
  edit tx: Tx,
  zone: ServerZone,
  ticked: Set<Text>,
  shown_names: Map<Text, Text>,
  ends_on: Date,
) -> Int {
  spec day = zone.to_local(old tx.now).date
  spec by = old tx.user_id
  claim if roles.is_auditor(staff.role) {
    succeeds
      == (ticked.size > 0 and every id in ticked {
        may_renew(old db, id, by, day, ends_on) and is_as_shown(old db, id, shown_names)
      })
  }

  claim if succeeds { are_renewed(ticked.keys(), old db, db, by, day, ends_on) }
  claim if succeeds { result == db.exceptions.size() - (old db).exceptions.size() }
  claim if fails { identical(db, old db) }
  claim identical(db, State { ..old db, exceptions: db.exceptions })

  // Nobody's exception ends sooner than it would have.
  claim every person: Text, pair: Pair, last_day: Date {
    if (old db).is_excepted(person, pair, day, last_day) {
      db.is_excepted(person, pair, day, last_day)
        or (last_day < ends_on and db.is_excepted(person, pair, day, ends_on))
    }
  }

  // Nobody is let off who wasn't already.
  claim every person: Text, pair: Pair, last_day: Date {
    if db.is_excepted(person, pair, day, last_day) {
      any earlier: Date { (old db).is_excepted(person, pair, day, earlier) }
    }
  }

  // The auditor's name is put only to duties that they were shown.
  claim have_shown_names(old db, db, shown_names)

  // Sending it again renews nothing, whoever sends it and whenever.
  claim if succeeds {
    every id in ticked {
      every other: Text, later: Date, last_day: Date {
        not may_renew(db, id, other, later, last_day)
      }
    }
  }

  if ticked.is_empty() { fail calls.invalid("Tick at least one exception to renew.") }
  today = zone.to_local(tx.now).date
  held = cases.keys(db, staff)
  ids = ticked.keys()
  for done, id in ids {
    invariant every it in ids[..done] {
      may_renew(db, it, by, today, ends_on) and is_as_shown(db, it, shown_names)
    }

    check_renewable(db, tx, id, shown_names, today, ends_on, held)
  }

  // All of them have passed, so nothing is refused after the first is changed.
  for done, id in ids {
    invariant tx.user_id == by and are_renewed(ids[..done], old db, db, by, today, ends_on)
    invariant db.exceptions.size() == (old db).exceptions.size() + done
    invariant have_shown_names(old db, db, shown_names)

    Exception { holder_id, pair, reason, .. } =
      db.exceptions.get(id) else panic("an exception is never deleted")
    prove (old db).exceptions.row(id) == db.exceptions.row(id)
    exceptions.put_in_force(edit db, edit tx, holder_id, pair, reason, today, ends_on)
  }

  prove every id in ids { db.exceptions.row(id) is some(it) and it.closing is not none }

  // Each exception that's now in force was already, or else it renews one that was.
  prove every id: Text {
    if db.exceptions.row(id) is some(it) and it.closing is none and day <= it.ends_on {
      any earlier_id: Text {
        (old db).exceptions.row(earlier_id) is some(was)
          and (old db).is_excepted(it.holder_id, it.pair, day, was.ends_on)
      }
    }
  }

  ids.size
}

fn check_renewable(
  db: State,
  tx: Tx,
  id: Str,
  shown_names: Map<Text, Text>,
  today: Date,
  ends_on: Date,
  held: Set<(Text, Pair)>,
) {
  proved require every person: Text, pair: Pair {
    held.has((person, pair)) == db.is_case(person, pair)
  }

  claim succeeds
    == (may_renew(db, id, tx.user_id, today, ends_on) and is_as_shown(db, id, shown_names))

  exception = db.exceptions.get(id) else fail calls.not_found()
  access.check_may_decide(tx, exception.holder_id)
  pair = pairs.named(db, exception.pair)
  if obstacle(exception, pair, shown_names, today, held) is some(why) {
    fail calls.invalid(refusal(db.person(exception.holder_id).profile.name, pair, shown_names, why))
  }

  if ends_on <= exception.ends_on {
    fail calls.invalid(
      "The new last day has to be later than that of every ticked exception.",
      field: "ends_on",
    )
  }
}

// Why a ticked exception can't be renewed to any day.
type Obstacle = closed(ClosingKind) | expired | case_gone | not_ending_soon | reworded(name: Text)

// Gives the first that fits. `pair` has today's names.
fn obstacle(
  exception: Exception,
  pair: NamedPair,
  shown_names: Map<Text, Text>,
  today: Date,
  held: Set<(Text, Pair)>,
) -> Obstacle? {
  if exception.closing is some(closing) { return :closed(closing.kind) }
  if not exception.is_in_force(today) { return :expired }
  if not held.has((exception.holder_id, exception.pair)) { return :case_gone }
  if not exception.is_ending_soon(today) { return :not_ending_soon }
  if shown_names.get(pair.ids.first) != pair.first { return :reworded(pair.first) }
  if shown_names.get(pair.ids.second) != pair.second { return :reworded(pair.second) }
  none
}

fn refusal(holder: Str, pair: NamedPair, shown_names: Map<Text, Text>, why: Obstacle) -> Text {
  // The auditor has to find it in the dialog, under the names that it has there.
  first = shown_names.get(pair.ids.first) else pair.first
  second = shown_names.get(pair.ids.second) else pair.second
  problem: Text = match why {
    :closed(kind) => "has been {kind.name}"
    :expired => "has expired"
    :case_gone => "has lost its case"
    :not_ending_soon => "isn't ending soon"
    :reworded(name) => "has a duty that's been reworded to “{name}”"
  }

  "{holder}'s exception for {first} and {second} {problem}. Untick it, or open this list again."
}
