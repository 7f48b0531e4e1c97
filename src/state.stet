// What the server saves, and the rules that it follows. Rows are held in memory, and each change is
// synced to a log on disk before the reply is sent.
import unicode
import server/members
import server/saved_state
import server/store
import ./roles
import ./roles { Role }

// A form shows the message that follows each `where`.
pub type UserName = Text
  where not it.is_blank() and it.char_count() <= 100, "Enter a name of up to 100 characters."

pub type DutyName = Text
  where not it.is_blank() and it.char_count() <= 80, "Name the duty, in up to 80 characters."

pub type Area = Text
  where not it.is_blank() and it.char_count() <= 40, "Name an area, in up to 40 characters."

pub type Note = Text where it.char_count() <= 1_000, "Keep this to 1,000 characters."

// How a duty is put to people. Their forms group the duties by area.
pub data Wording { name: DutyName, area: Area, description: Note = "" }

pub data Duty { wording: Wording }

pub data DutyIndexes { name: store.Index<Text> }

pub DutyIndexes is store.Indexes<Text, Duty> {
  fn add_keys(edit self, _id: Text, duty: Duty) {
    @name.add_unique(unicode.name_key(duty.wording.name))
  }
}

// Every user may see all of these rows. In a table that would hurt to leak, make them private.
pub type State {
  // By user id. Show these to others, and not email addresses.
  pub names: store.Table<Text, UserName> = store.Table(),
  pub duties: store.Table<Text, Duty, store.InMemory, DutyIndexes> = store.Table(),  // by id
}

pub State is store.Tables

pub const database = saved_state.Database<State>.new()

// Users sign in with an email address that they've shown is theirs. Their session is in a cookie.
pub const store_options: saved_state.Options = saved_state.Options {
  members: members.Options {
    token_transport: :cookie,
    names: :confirmed_emails,
    // So that an admin who leaves can be removed by another. Any admin can then demote or disable
    // the rest, so say that in your README.
    top_role: Role.lead_auditor.rank(),
  },
}

pub State is saved_state.Stored {
  keeps_members = true
  keeps_jobs = true
  staff_role = Role.auditor.rank()  // The lowest rank for an export that takes `Staff`.

  // This runs after every change, whichever mutation or job made it. If a rule is broken,
  // nothing is saved. To add a rule, copy one of these, and test it in state.tests.
  fn rules(before: State, after: State, edit tx: saved_state.Tx) {
    // A new table won't compile until it's listed here. Give it a rule, or write `name: _`.
    State { names, duties } = after

    only_own_name = names.all_changes(before.names, (member_id, _, _) => member_id == tx.user_id)
    tx.guard_rule(
      "only staff can set someone else's name",
      only_own_name or tx.role >= Role.auditor.rank(),
    )

    by_auditor = duties.all_changes(before.duties, (_, _, _) => roles.is_auditor(tx.role))
    kept_duties = tx.keeps_rule("only an auditor can change the duties", by_auditor)
    proved require kept_duties
  }
}
