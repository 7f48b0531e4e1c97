// The cases that auditors review. They're worked out from the forms at each request and never
// saved, so they can't fall behind.
import calls
import time { Date }
import server/backend { Now, ServerZone, Staff }
import ./access
import ./conflicts { Conflict, Office, Pair }
import ./named { Named, named }
import ./pairs { ListedPair, NamedPair }
import ./roles
import ./state { EndedCase, State }

// One person and one forbidden pair. `absences` has each colleague whose absence would give them
// both duties, and is empty if they hold both every day. `performs_first` and `performs_second` say
// which are their own.
pub data Case {
  holder: Named,
  forbidden: ListedPair,
  absences: List<Named>,
  performs_first: Bool,
  performs_second: Bool,
  excepted_until: Date?,
  last_exception: LastException?,
}

// The exception that a new one would replace. It's in force, or else it has expired.
pub data LastException { id: Text, ends_on: Date }

// ## What the auditor has to be told

pub spec fn Case.is_about(self, person: Str, pair: Pair) -> Bool {
  @holder.id == person and @forbidden.pair.ids == pair
}

// Whether this is a real case, and what it says of names, absences, duties and exceptions is so.
spec fn Case.is_true(self, db: State, today: Date) -> Bool {
  (person, pair) = (@holder.id, @forbidden.pair.ids)
  db.is_case(person, pair)
    and @holder.is_true(db)
    and @forbidden.is_true(db)
    and (every absent in @absences { absent.is_true(db) })
    and (every id: Text {
      @absences.any(absent => absent.id == id) == db.gains(person, pair, id)
    })
    and @performs_first == db.performs(person, pair.first)
    and @performs_second == db.performs(person, pair.second)
    and every day: Date {
      (@excepted_until == day) == db.is_excepted(person, pair, today, day)
    }
}

spec fn has_case(cases: [Case], person: Str, pair: Pair) -> Bool {
  any case in cases { case.is_about(person, pair) }
}

spec fn has_no_repeats(cases: [Case]) -> Bool {
  every i in 0..cases.size {
    every j in 0..i {
      not cases[j].is_about(cases[i].holder.id, cases[i].forbidden.pair.ids)
    }
  }
}

spec fn are_the_cases(cases: [Case], db: State, today: Date) -> Bool {
  (every person: Text, pair: Pair { has_case(cases, person, pair) == db.is_case(person, pair) })
    and (every case in cases { case.is_true(db, today) })
    and has_no_repeats(cases)
}

// ## Listing them

export query list(staff: Staff, db: State, now: Now, zone: ServerZone) -> List<Case> {
  claim if roles.is_auditor(staff.role) {
    succeeds and are_the_cases(result, db, zone.to_local(now).date)
  }

  // Someone who has never been given an exception can't be shown as excepted.
  claim if succeeds {
    every case in result {
      case.excepted_until is none
        or any id: Text { db.exceptions.row(id)?.holder_id == case.holder.id }
    }
  }

  all(db, staff, zone.to_local(now).date)
}

pub fn find(db: State, staff: Staff, holder_id: Str, pair: Pair, today: Date) -> Case? {
  claim if roles.is_auditor(staff.role) { succeeds }
  claim if succeeds { is_case_of(result, db, holder_id, pair, today) }

  all(db, staff, today)
    .first_where(case => case.holder.id == holder_id and case.forbidden.pair.ids == pair)
}

// Whether this is that person's case for that pair, or is none because there isn't one.
pub spec fn is_case_of(found: Case?, db: State, person: Str, pair: Pair, today: Date) -> Bool {
  case = found else return not db.is_case(person, pair)
  case.is_about(person, pair) and case.is_true(db, today)
}

// Gives the person and the pair of each case.
pub fn keys(db: State, staff: Staff) -> Set<(Text, Pair)> {
  claim if roles.is_auditor(staff.role) { succeeds }
  claim if succeeds {
    every person: Text, pair: Pair { result.has((person, pair)) == db.is_case(person, pair) }
  }

  Set.of(conflicts_by_case(db, access.office(db, staff)).keys())
}

// Gives the cases that a change has ended.
pub fn ended(before: State, after: State, staff: Staff) -> List<EndedCase> {
  claim if succeeds { state.are_ended(result, before, after) }

  (was, now) = (access.office(before, staff), access.office(after, staff))
  keys = was.lost_cases(now)
  prove every person: Text, pair: Pair { was.is_case(person, pair) == before.is_case(person, pair) }
  prove every person: Text, pair: Pair { now.is_case(person, pair) == after.is_case(person, pair) }

  keys.map(((holder_id, pair)) => {
    NamedPair { first, second, .. } = pairs.named(before, pair)
    holder_name = before.person(holder_id).profile.name
    EndedCase { holder_id, holder_name, pair, duty_names: (first, second) }
  })
}

fn all(db: State, staff: Staff, today: Date) -> List<Case> {
  claim if roles.is_auditor(staff.role) { succeeds }
  claim if succeeds { are_the_cases(result, db, today) }

  office = access.office(db, staff)
  by_case = conflicts_by_case(db, office)
  var cases = List<Case>()
  for key, conflicts in by_case {
    invariant has_no_repeats(cases) and every case in cases { case.is_true(db, today) }
    invariant every person: Text, pair: Pair {
      has_case(cases, person, pair) == (db.is_case(person, pair) and not _rest.has((person, pair)))
    }

    cases.push(described(db, office, key.0, key.1, conflicts, today))
  }

  cases
}

// Whether these are just the ways in which that person comes to hold that pair.
spec fn are_behind(conflicts: [Conflict], db: State, person: Str, pair: Pair) -> Bool {
  every found: Conflict {
    conflicts.has(found)
      == (found.holder == person and found.pair == pair and db.is_conflict(found))
  }
}

fn conflicts_by_case(db: State, office: Office) -> Map<(Text, Pair), List<Conflict>> {
  proved require db.is_described_by(office)
  claim every person: Text, pair: Pair { result.has((person, pair)) == db.is_case(person, pair) }
  claim every key, conflicts in result { are_behind(conflicts, db, key.0, key.1) }

  conflicts = office.conflicts()
  prove every found: Conflict { conflicts.has(found) == db.is_conflict(found) }
  conflicts.group_by(found => (found.holder, found.pair))
}

fn described(
  db: State,
  office: Office,
  holder: Str,
  pair: Pair,
  conflicts: [Conflict],
  today: Date,
) -> Case {
  proved require db.is_described_by(office)
  proved require db.is_case(holder, pair) and are_behind(conflicts, db, holder, pair)
  claim succeeds and result.is_about(holder, pair) and result.is_true(db, today)

  own = office.duties_of(holder)
  absent_ids = conflicts.filter_map(found => found.absent)
  prove every absent: Text {
    conflicts.has(Conflict { holder, pair, absent }) == db.gains(holder, pair, absent)
  }

  prove every absent: Text { absent_ids.has(absent) == db.gains(holder, pair, absent) }
  Case {
    holder: named(db, holder),
    forbidden: pairs.listed(db, pair),
    absences: absent_ids.map(id => named(db, id)),
    performs_first: own.has(pair.first),
    performs_second: own.has(pair.second),
    excepted_until: db.excepted_until(holder, pair, today),
    last_exception: db.unclosed_exception(holder, pair)
      .map(((id, it)) => LastException { id, ends_on: it.ends_on }),
  }
}
