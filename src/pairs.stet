// The pairs of duties that have to stay in different hands. Only auditors see them.
import calls { Edit, Seen }
import server/backend { Staff, Tx }
import ./cases
import ./changes
import ./conflicts { Pair }
import ./state { Ban, Change, Concern, State }

// A pair with its duties' names.
pub data NamedPair { ids: Pair, first: Text, second: Text }

pub fn named(db: State, pair: Pair) -> NamedPair {
  NamedPair {
    ids: pair,
    first: db.duty(pair.first).wording.name,
    second: db.duty(pair.second).wording.name,
  }
}

pub data ListedPair { pair: NamedPair, concern: Concern }

pub spec fn ListedPair.is_true(self, db: State) -> Bool {
  ids = @pair.ids
  db.duties.row(ids.first)?.wording.name == @pair.first
    and db.duties.row(ids.second)?.wording.name == @pair.second
    and db.pairs.row((ids.first, ids.second))?.concern == @concern
}

pub fn listed(db: State, pair: Pair) -> ListedPair {
  claim succeeds == db.forbids(pair)
  claim if succeeds { result.pair.ids == pair and result.is_true(db) }

  ban = db.pairs.get(pair.key()) else fail calls.not_found("That pair is no longer forbidden.")
  ListedPair { pair: named(db, pair), concern: ban.concern }
}

export query list(_: Staff, db: State) -> List<ListedPair> {
  db.forbidden_pairs().map(pair => listed(db, pair))
}

export mutation forbid(
  _: Staff,
  edit db: State,
  edit tx: Tx,
  concern: Concern,
  one: Text,
  other: Text,
) {
  if not db.is_asked(one) or not db.is_asked(other) {
    fail calls.invalid("Choose two duties from the list.")
  }

  pair = Pair.of(one, other) else fail calls.invalid("Choose two different duties.")
  if db.pairs.has(pair.key()) { fail calls.invalid("That pair is already forbidden.") }
  changes.record(edit db, tx, [change_to(db, pair, concern)])
  db.pairs.insert(pair.key(), Ban { concern })
}

export mutation update(
  _: Staff,
  edit db: State,
  edit tx: Tx,
  pair: Pair,
  change: Edit<Concern>,
) -> Concern {
  concern = change.over(listed(db, pair).concern)
  changes.record(edit db, tx, [change_to(db, pair, concern)])
  db.pairs.put(pair.key(), Ban { concern })
  concern
}

export mutation remove(staff: Staff, edit db: State, edit tx: Tx, seen: Seen<ListedPair>) {
  pair = seen.value.pair.ids
  seen.check_unchanged(listed(db, pair))
  before = copy db
  db.pairs.remove(pair.key())
  changes.record(edit db, tx, [change_to(before, pair, none)], cases.ended(before, db, staff))
}

// Describes a change that's about to be made. `concern` is none if the pair is to be removed.
pub fn change_to(db: State, pair: Pair, concern: Concern?) -> Change {
  NamedPair { first, second, .. } = named(db, pair)
  :pair(pair.key(), (first, second), db.pairs.get(pair.key())?.concern, concern)
}
