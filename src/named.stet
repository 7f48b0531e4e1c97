// Someone as the auditors' screens refer to them.
import ./state { Person, State }

pub data Named { key id: Text, name: Text, job_title: Text, has_left: Bool }

pub spec fn Named.is_true(self, db: State) -> Bool {
  db.people.row(@id) is some(it)
    and it.profile.name == @name
    and it.profile.job_title == @job_title
    and it.has_left == @has_left
}

pub fn named(db: State, id: Str) -> Named {
  claim result.id == id and result.is_true(db)

  Person { profile, has_left } = db.person(id)
  Named { id, name: profile.name, job_title: profile.job_title, has_left }
}
