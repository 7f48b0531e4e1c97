// Everyone's forms, as the auditors read them. Nothing here can change one.
import calls
import server/backend { Staff }
import ./access
import ./people { Named, named }
import ./state { Form, FormStatus, State }

pub data FormSummary {
  person: Named,
  status: FormStatus,
  sent_at: Moment?,
  duty_count: Int?,
  stand_in: Text?,
  has_note: Bool,
}

export query list(staff: Staff, db: State) -> List<FormSummary> {
  db.present_people().map(((id, _)) => {
    form = access.audited_form(db, staff, id)
    post = form.map(sent => db.post_of(sent))
    FormSummary {
      person: named(db, id),
      status: db.status_of(form),
      sent_at: form?.sent_at,
      duty_count: post?.duties.size,
      stand_in: post?.stand_in.map(stand_in => named(db, stand_in).name),
      has_note: form?.note.is_blank() == false,
    }
  })
}

// `name` is what the person ticked, and `name_now` is what that duty is called today.
pub data TickedDuty { key id: Text, name: Text, name_now: Text, is_retired: Bool }

pub data SentForm { sent_at: Moment, duties: List<TickedDuty>, stand_in: Named?, note: Text }

// `versions` has the latest first.
pub data FormHistory { person: Named, status: FormStatus, versions: List<SentForm> }

const versions_per_page = 25

export query history(staff: Staff, db: State, person_id: Text) -> FormHistory {
  // However often someone sends their form, an auditor can still open it.
  claim if succeeds { result.versions.size <= versions_per_page }

  if not db.people.has(person_id) { fail calls.not_found("There's no such person.") }
  forms = access.audited_history(db, staff, person_id)
  FormHistory {
    person: named(db, person_id),
    status: db.status_of(forms.first()),
    versions: forms.map(form => shown(db, form)),
  }
}

fn shown(db: State, form: Form) -> SentForm {
  duties = form.ticks.map(tick => {
    duty = db.duty(tick.duty_id)
    TickedDuty {
      id: tick.duty_id,
      name: tick.name,
      name_now: duty.wording.name,
      is_retired: duty.is_retired,
    }
  })

  SentForm {
    sent_at: form.sent_at,
    duties,
    stand_in: form.stand_in.map(id => named(db, id)),
    note: form.note,
  }
}

// Starts a new round, such as a yearly one. Each form goes on counting until it's sent again.
export mutation ask_again(_: Staff, edit db: State) { db.edition += 1 }
