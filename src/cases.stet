// The cases that auditors review. They're worked out from the forms at each request and never
// saved, so they can't fall behind.
import calls
import server/backend { Staff }
import ./access
import ./conflicts { Conflict, Office, Pair }
import ./pairs { ListedPair }
import ./people { Named, named }
import ./state { State }

// One person and one forbidden pair. `absences` has each colleague whose absence would give them
// both duties, and is empty if they hold both every day. `performs_first` and `performs_second` say
// which are their own.
pub data Case {
  holder: Named,
  forbidden: ListedPair,
  absences: List<Named>,
  performs_first: Bool,
  performs_second: Bool,
}

export query list(staff: Staff, db: State) -> List<Case> {
  office = access.office(db, staff)
  by_case = office.conflicts().group_by(found => (found.holder, found.pair))
  by_case.map(((holder, pair), conflicts) => describe(db, office, holder, pair, conflicts))
}

fn describe(db: State, office: Office, holder: Str, pair: Pair, conflicts: [Conflict]) -> Case {
  own = office.duties_of(holder)
  Case {
    holder: named(db, holder),
    forbidden: pairs.listed(db, pair),
    absences: conflicts.filter_map(found => found.absent).map(id => named(db, id)),
    performs_first: own.has(pair.first),
    performs_second: own.has(pair.second),
  }
}
