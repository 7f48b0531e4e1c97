// The office's duties, which the auditors list.
import calls
import unicode
import server/backend { Staff, Tx }
import ./state { Duty, State, Wording }

pub data ListedDuty { key id: Text, wording: Wording }

export query list(_: Staff, db: State) -> List<ListedDuty> {
  db.duties.all().map(row => ListedDuty { id: row.key(), wording: row.value().wording })
}

export mutation add(_: Staff, edit db: State, edit tx: Tx, wording: Wording) -> Text {
  check_name_is_free(db, wording.name)
  id = tx.new_id()
  db.duties.insert(id, Duty { wording })
  id
}

// If two duties had one name, ticks would be split between them and a case could be missed.
fn check_name_is_free(db: State, name: Str) {
  if db.duties.find(it => it.name, unicode.name_key(name)) is not none {
    fail calls.invalid("There's already a duty with that name.", field: "name")
  }
}
