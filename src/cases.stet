// The cases that auditors review. They're worked out from the forms at each request and never
// saved, so they can't fall behind.
import calls
import time { Date }
import server/backend { Now, ServerZone, Staff }
import ./access
import ./conflicts { Conflict, Office, Pair }
import ./pairs { ListedPair }
import ./people { Named, named }
import ./state { State }

// One person and one forbidden pair. `absences` has each colleague whose absence would give them
// both duties, and is empty if they hold both every day. `performs_first` and `performs_second` say
// which are their own.
pub data Case {
  holder: Named,
  forbidden: ListedPair,
  absences: List<Named>,
  performs_first: Bool,
  performs_second: Bool,
  excepted_until: Date?,
  last_exception: LastException?,
}

// The exception that a new one would replace. It's in force, or else it has expired.
pub data LastException { id: Text, ends_on: Date }

export query list(staff: Staff, db: State, now: Now, zone: ServerZone) -> List<Case> {
  all(db, staff, zone.to_local(now).date)
}

pub fn find(db: State, staff: Staff, holder_id: Str, pair: Pair, today: Date) -> Case? {
  all(db, staff, today)
    .first_where(case => case.holder.id == holder_id and case.forbidden.pair.ids == pair)
}

fn all(db: State, staff: Staff, today: Date) -> List<Case> {
  office = access.office(db, staff)
  by_case = office.conflicts().group_by(found => (found.holder, found.pair))
  by_case.map(((holder, pair), conflicts) => {
    own = office.duties_of(holder)
    Case {
      holder: named(db, holder),
      forbidden: pairs.listed(db, pair),
      absences: conflicts.filter_map(found => found.absent).map(id => named(db, id)),
      performs_first: own.has(pair.first),
      performs_second: own.has(pair.second),
      excepted_until: db.excepted_until(holder, pair, today),
      last_exception: db.unclosed_exception(holder, pair)
        .map(((id, it)) => LastException { id, ends_on: it.ends_on }),
    }
  })
}
