// Everyone's forms, as the auditors read them. Nothing here can change one.
import calls
import server/backend { Staff, Tx }
import ./access
import ./changes
import ./conflicts { Post }
import ./named { Named, named }
import ./roles
import ./state { Form, FormStatus, State, Tick }

// `stand_ins` are names, with the main one first.
pub data FormSummary {
  person: Named,
  status: FormStatus,
  sent_at: Moment?,
  duty_count: Int?,
  stand_ins: List<Text>,
  has_note: Bool,
}

export query list(staff: Staff, db: State) -> List<FormSummary> {
  db.present_people().map(((id, _)) => {
    form = access.audited_form(db, staff, id)
    post = form.map(sent => db.post_of(sent))
    FormSummary {
      person: named(db, id),
      status: db.status_of(form),
      sent_at: form?.sent_at,
      duty_count: post?.duties.size,
      stand_ins: (post.map(stand_ins_of) else []).map(stand_in => named(db, stand_in).name),
      has_note: form?.note.is_blank() == false,
    }
  })
}

fn stand_ins_of(post: Post) -> List<Text> {
  Set.of(([post.stand_in] + post.duties.map(duty => post.taker(duty))).filter_map(id => id)).keys()
}

// `name` is what the person ticked, and `name_now` is what that duty is called today. `stand_in` is
// whom the form gave it to, who is the main stand-in unless `is_handed`.
pub data TickedDuty {
  key id: Text,
  name: Text,
  name_now: Text,
  is_retired: Bool,
  is_handed: Bool,
  stand_in: Named?,
}

pub data SentForm { sent_at: Moment, duties: List<TickedDuty>, stand_in: Named?, note: Text }

// `versions` is one page of them, with the latest first, and `earlier` is the next after those.
pub data FormHistory {
  person: Named,
  status: FormStatus,
  latest: SentForm?,
  versions: List<SentForm>,
  earlier: SentForm?,
}

const versions_per_page = 25

spec fn TickedDuty.shows(self, tick: Tick, form: Form) -> Bool {
  @name == tick.name and match form.handed.get(tick.duty_id) {
    some(chosen) => @is_handed and @stand_in?.id == chosen
    none => not @is_handed and @stand_in?.id == form.stand_in
  }
}

// Whether this shows that form, or is none because there isn't one.
spec fn shows(version: SentForm?, sent: Form?) -> Bool {
  form = sent else return version is none
  version is some(it)
    and it.sent_at == form.sent_at
    and it.duties.size == form.ticks.size
    and (every i in 0..form.ticks.size { it.duties[i].shows(form.ticks[i], form) })
    and it.stand_in?.id == form.stand_in
    and it.note == form.note
}

// Page 0 starts with their latest form.
export query history(staff: Staff, db: State, person_id: Text, page: u32 = 0) -> FormHistory {
  // However often someone sends their form, an auditor can still open it.
  claim if succeeds { result.versions.size <= versions_per_page }
  claim if roles.is_auditor(staff.role) { succeeds == (db.people.row(person_id) is not none) }

  // The pages have each form that they've sent, in order, and nobody else's.
  spec start = page * versions_per_page
  claim if succeeds {
    shows(result.latest, db.latest_form(person_id))
      and (every i in 0..result.versions.size {
        shows(result.versions[i], db.sent_form(person_id, start + i))
      })
      and shows(result.earlier, db.sent_form(person_id, start + result.versions.size))
      and (result.earlier is none or result.versions.size == versions_per_page)
  }

  if not db.people.has(person_id) { fail calls.not_found("There's no such person.") }
  first = Int(page) * versions_per_page
  var versions = List<SentForm>()
  for done in 0..versions_per_page {
    invariant versions.size == done
      and every i in 0..done { shows(versions[i], db.sent_form(person_id, start + i)) }

    versions.push(version(db, staff, person_id, first + done) else break)
  }

  FormHistory {
    person: named(db, person_id),
    status: db.status_of(access.audited_form(db, staff, person_id)),
    latest: version(db, staff, person_id, 0),
    earlier: version(db, staff, person_id, first + versions.size),
    versions,
  }
}

fn version(db: State, staff: Staff, person_id: Str, age: Size) -> SentForm? {
  claim if roles.is_auditor(staff.role) { succeeds }
  claim if succeeds { shows(result, db.sent_form(person_id, age)) }

  shown(db, try access.audited_version(db, staff, person_id, age))
}

fn shown(db: State, form: Form) -> SentForm {
  duties = form.ticks.map(tick => {
    duty = db.duty(tick.duty_id)
    TickedDuty {
      id: tick.duty_id,
      name: tick.name,
      name_now: duty.wording.name,
      is_retired: duty.is_retired,
      is_handed: form.handed.has(tick.duty_id),
      stand_in: (form.handed.get(tick.duty_id) else form.stand_in).map(id => named(db, id)),
    }
  })

  SentForm {
    sent_at: form.sent_at,
    duties,
    stand_in: form.stand_in.map(id => named(db, id)),
    note: form.note,
  }
}

// Starts a new round, such as a yearly one. Each form goes on counting until it's sent again.
export mutation ask_again(_: Staff, edit db: State, edit tx: Tx) {
  db.edition += 1
  changes.record(edit db, tx, [:new_round])
}
