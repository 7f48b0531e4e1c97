// What the server saves, and the rules that it follows. Rows are held in memory, and each change is
// synced to a log on disk before the reply is sent.
import unicode
import server/members
import server/saved_state
import server/store
import ./conflicts { Pair }
import ./roles
import ./roles { Role }

// A form shows the message that follows each `where`.
pub type PersonName = Text
  where not it.is_blank() and it.char_count() <= 100, "Enter a name of up to 100 characters."

pub type JobTitle = Text where it.char_count() <= 60, "Keep the job title to 60 characters."

pub type DutyName = Text
  where not it.is_blank() and it.char_count() <= 80, "Name the duty, in up to 80 characters."

pub type Area = Text
  where not it.is_blank() and it.char_count() <= 40, "Name an area, in up to 40 characters."

pub type Note = Text where it.char_count() <= 1_000, "Keep this to 1,000 characters."

pub data Profile { name: PersonName, job_title: JobTitle = "" }

// Someone who has left keeps their row, since forms and exceptions refer to it.
pub data Person { profile: Profile, has_left: Bool = false }

// How a duty is put to people. Their forms group the duties by area.
pub data Wording { name: DutyName, area: Area, description: Note = "" }

pub data Duty { wording: Wording, is_retired: Bool = false }

pub data DutyIndexes { name: store.Index<Text> }

pub DutyIndexes is store.Indexes<Text, Duty> {
  fn add_keys(edit self, _id: Text, duty: Duty) {
    @name.add_unique(unicode.name_key(duty.wording.name))
  }
}

pub type Risk = high | medium | low

// Why a pair of duties is forbidden.
pub data Concern { risk: Risk, harm: Note = "" }

pub data Ban { concern: Concern }

pub type State {
  pub people: store.Table<Text, Person> = store.Table(),  // by account id
  pub duties: store.Table<Text, Duty, store.InMemory, DutyIndexes> = store.Table(),  // by id
  pub pairs: store.Table<(Text, Text), Ban> = store.Table(),  // by Pair.key
}

pub State is store.Tables

// This and `duty` are for an id that the server has saved, and not one that a caller has sent.
pub fn State.person(self, id: Str) -> Person {
  @people.get(id) else panic("every account has a person, who is never removed")
}

pub fn State.duty(self, id: Str) -> Duty { @duties.get(id) else panic("a duty is never removed") }

pub fn State.forbidden_pairs(self) -> List<Pair> {
  @pairs.all()
    .keys()
    .map(((first, second)) => Pair.of(first, second) else panic("a pair has two duties"))
}

pub fn State.is_asked(self, duty_id: Str) -> Bool { @duties.get(duty_id)?.is_retired == false }

pub fn State.is_in_a_pair(self, duty_id: Str) -> Bool {
  @pairs.all().keys().any(((first, second)) => first == duty_id or second == duty_id)
}

pub const database = saved_state.Database<State>.new()

// Users sign in with an email address that they've shown is theirs. Their session is in a cookie.
pub const store_options: saved_state.Options = saved_state.Options {
  members: members.Options {
    token_transport: :cookie,
    names: :confirmed_emails,
    // This lets one lead auditor disable another who has left.
    top_role: Role.lead_auditor.rank(),
  },
}

pub State is saved_state.Stored {
  keeps_members = true
  keeps_jobs = true
  staff_role = Role.auditor.rank()  // The lowest rank for an export that takes `Staff`.

  // This runs after every change, whichever mutation or job made it. If a rule is broken,
  // nothing is saved.
  fn rules(before: State, after: State, edit tx: saved_state.Tx) {
    State { people, duties, pairs } = after

    // The server adds the first lead auditor in their own name.
    people_by_auditor = people.all_changes(before.people, (id, old_person, new_person) => {
      new_person is not none
        and (roles.is_auditor(tx.role) or (old_person is none and id == tx.user_id))
    })

    tx.guard_rule(
      "only an auditor can change the list of people, and nobody is removed",
      people_by_auditor,
    )

    by_auditor = duties.all_changes(
      before.duties,
      (_, _, duty) => duty is not none and roles.is_auditor(tx.role),
    ) and pairs.all_changes(before.pairs, (_, _, _) => roles.is_auditor(tx.role))
    kept_lists = tx.keeps_rule(
      "only an auditor can change the duties or the pairs, and no duty is removed",
      by_auditor,
    )
    proved require kept_lists
  }

  // A new release also tests these on the rows that it starts with.
  fn invariants(before: State, after: State, edit checks: saved_state.Checks) {
    State { duties, pairs, .. } = after
    pairs_are_real = pairs.all_changes(before.pairs, (key, _, ban) => {
      ban is none or (key.0 < key.1 and after.is_asked(key.0) and after.is_asked(key.1))
    })
      and duties.all_changes(
        before.duties,
        (id, _, _) => after.is_asked(id) or not after.is_in_a_pair(id),
      )

    checks.guard_rule("a pair is two duties that are on the form, in order", pairs_are_real)
  }
}
