// What the server saves. Rows are held in memory, and each change is synced to a log on disk before
// the reply is sent. rules.stet says how they may change.
part saved_entry
part saved_exception
part meaning
part rules
part rules/duties
part rules/exceptions
part rules/forms
part rules/people
part rules/record

import time { Date }
import unicode
import server/members
import server/private_rows { Private, Reader }
import server/saved_state
import server/store
import ./conflicts { Conflict, Office, Pair, Post }
import ./names
import ./roles
import ./roles { Role }

// A form shows the message that follows each `where`.
pub type PersonName = Text
  where not it.is_blank() and it.char_count() <= 100, "Enter a name of up to 100 characters."

pub type JobTitle = Text where it.char_count() <= 60, "Keep the job title to 60 characters."

pub type DutyName = Text
  where not it.is_blank() and it.char_count() <= 80, "Name the duty, in up to 80 characters."

pub type Area = Text
  where not it.is_blank() and it.char_count() <= 40, "Name an area, in up to 40 characters."

pub type Note = Text where it.char_count() <= 1_000, "Keep this to 1,000 characters."

pub data Profile { name: PersonName, job_title: JobTitle = "" }

// Someone who has left keeps their row, since forms and exceptions refer to it.
pub data Person { profile: Profile, has_left: Bool = false }

// How a duty is put to people. Their forms group the duties by area.
pub data Wording { name: DutyName, area: Area, description: Note = "" }

// `edition` is the first that asked about the duty in these words.
pub data Duty { wording: Wording, edition: Int = 0, is_retired: Bool = false }

// This only backs up the test in duties.stet, which also refuses a name that just reads the same.
pub data DutyIndexes { name: store.Index<Text> }

pub DutyIndexes is store.Indexes<Text, Duty> {
  fn add_keys(edit self, _id: Text, duty: Duty) {
    @name.add_unique(unicode.name_key(duty.wording.name))
  }
}

pub type Risk = high | medium | low

// Why a pair of duties is forbidden.
pub data Concern { risk: Risk, harm: Note = "" }

pub data Ban { concern: Concern }

// A tick keeps the name that the duty had, so that rewording it can't change what someone said.
pub data Tick { duty_id: Text, name: DutyName }

// A ticked duty goes to the main stand-in, unless `handed` gives it to someone else or to nobody.
pub data Form {
  ticks: List<Tick>,
  stand_in: Text?,
  handed: Map<Text, Text?> = Map(),  // by duty id
  note: Note,
  edition: Int,
  sent_at: Moment,
}

// Every form is kept for good, so without a limit one account could fill the server.
pub const max_forms_a_day = 50

// What a form's owner has to do next. A stand-in's leaving comes before the form's being out of
// date, so to ask only that, see absences.Freshness.
pub type FormStatus = not_sent | stand_in_left | out_of_date | up_to_date

pub type State {
  pub people: store.Table<Text, Person> = store.Table(),  // by account id
  pub duties: store.Table<Text, Duty, store.InMemory, DutyIndexes> = store.Table(),  // by id
  pub pairs: store.Table<(Text, Text), Ban> = store.Table(),  // by Pair.key
  pub forms: store.Table<Text, Private<Form>> = store.Table(),  // each person's latest, by their id

  // The forms that have been replaced, by person and then by a count from 0.
  pub past_forms: store.Table<(Text, Int), Private<Form>> = store.Table(),

  pub exceptions: store.Table<Text, Exception, store.InMemory, ExceptionIndexes> = store.Table(),

  pub record: store.Table<Int, Entry> = store.Table(),  // by a count from 0

  // The questionnaire's edition, which goes up whenever people need to look at it again.
  pub edition: Int = 0,
}

pub State is store.Tables

// This and `duty` are for an id that the server has saved, and not one that a caller has sent.
pub fn State.person(self, id: Str) -> Person {
  @people.get(id) else panic("every account has a person, who is never removed")
}

pub fn State.duty(self, id: Str) -> Duty { @duties.get(id) else panic("a duty is never removed") }

pub fn State.forbidden_pairs(self) -> List<Pair> {
  claim every pair: Pair { result.has(pair) == @forbids(pair) }

  @pairs.all().keys().map(((first, second)) => Pair { first, second })
}

pub fn State.is_asked(self, duty_id: Str) -> Bool { @duties.get(duty_id)?.is_retired == false }

pub fn State.is_in_a_pair(self, duty_id: Str) -> Bool {
  @pairs.all().keys().any(((first, second)) => first == duty_id or second == duty_id)
}

pub fn State.asked_duties(self) -> List<(Text, Duty)> {
  claim every (id, duty) in result { @duties.row(id) == duty and not duty.is_retired }
  claim every id: Text {
    if @duties.row(id) is some(duty) and not duty.is_retired { result.has((id, duty)) }
  }

  @duties.all().to_list().filter(((_, duty)) => not duty.is_retired)
}

pub fn State.is_present(self, person_id: Str) -> Bool { @people.get(person_id)?.has_left == false }

pub fn State.present_people(self) -> List<(Text, Person)> {
  claim every (id, person) in result { @people.row(id) == person and not person.has_left }
  claim every id: Text {
    if @people.row(id) is some(person) and not person.has_left { result.has((id, person)) }
  }

  @people.all().to_list().filter(((_, person)) => not person.has_left)
}

// `age` is 0 for their latest form, 1 for the one that it replaced, and so on.
pub fn State.stored_form(self, person_id: Str, age: Size) -> Private<Form>? {
  if age == 0 { return @forms.get(person_id) }
  @past_forms.get((Text(person_id), @past_forms.count_under(Text(person_id)) - age))
}

// Gives what still counts in a form, without retired duties. A stand-in who has left becomes
// nobody, so a duty that was handed to them doesn't fall to the main stand-in.
pub fn State.post_of(self, form: Form) -> Post {
  claim every duty: Text { result.duties.has(duty) == @form_lists(form, duty) }
  claim every person: Text { (result.stand_in == person) == @form_names(form, person) }
  claim every duty: Text { result.handed.has(duty) == form.handed.has(duty) }
  claim every duty, stand_in in result.handed {
    every person: Text { (stand_in == person) == @form_chooses(form, duty, person) }
  }

  claim result.is_out_of_date == (form.edition < @edition)

  Post {
    duties: form.ticks.map(tick => tick.duty_id).filter(id => @is_asked(id)),
    stand_in: @unless_left(form.stand_in),
    handed: Map.of(form.handed.keys(), duty => (duty, @unless_left(form.handed[duty]))),
    is_out_of_date: form.edition < @edition,
  }
}

fn State.unless_left(self, stand_in: Text?) -> Text? {
  if @has_left(stand_in) { none } else { stand_in }
}

pub fn State.has_left(self, stand_in: Text?) -> Bool {
  stand_in is some(id) and not @is_present(id)
}

pub fn State.status_of(self, form: Form?) -> FormStatus {
  sent = form else return :not_sent
  if @has_left(sent.stand_in)
      or sent.handed.any((duty, stand_in) => @is_asked(duty) and @has_left(stand_in)) {
    return :stand_in_left
  }

  if sent.edition < @edition { :out_of_date } else { :up_to_date }
}

pub const database = saved_state.Database<State>.new()

// Users sign in with an email address that they've shown is theirs. Their session is in a cookie.
pub const store_options: saved_state.Options = saved_state.Options {
  members: members.Options {
    token_transport: :cookie,
    names: :confirmed_emails,
    // This lets one lead auditor disable another who has left.
    top_role: Role.lead_auditor.rank(),
  },
}
