// The record of what auditors have changed. Only auditors see it.
import server/backend { Tx }
import ./state { Change, Entry, State }

// Adds the entry for one request, unless it changed nothing.
pub fn record(edit db: State, tx: Tx, changes: List<Change>) {
  if changes.all(changes_nothing) { return }
  by_name = db.person(tx.user_id).profile.name
  db.record.insert(db.record.size(), Entry { at: tx.now, by_id: tx.user_id, by_name, changes })
}

fn changes_nothing(change: Change) -> Bool {
  match change {
    :duty(_, was, now) => was == now
    :pair(_, _, was, now) => was == now
    :profile(_, was, now) => was == now
    else => false
  }
}
