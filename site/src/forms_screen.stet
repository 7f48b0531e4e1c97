// The auditors' list of everyone's forms, which shows who has still to answer.
import fields
import icons { Icon }
import locale
import extra/data_table { DataTable, FilterOption, column }
import widgets/dialog
import ../../src/forms { FormSummary }
import ../../src/state { FormStatus }
import ./form_parts { FormStatusLabel, stand_in_words, status_label }
import ./layout { Shell }
import ./parts { Heading }
import ./person_parts { PersonLabel }
import ./words { Words }

view FormsScreen() at "/forms" in Shell {
  live summaries = await Server.forms.list()
  live up_to_date = @summaries.count(form => form.status is :up_to_date)

  <main class="flow">
    <Heading
      title="Forms"
      about="What each person says they do. You can read these, but can't change them."
    >
      <button disabled={@up_to_date == 0} on.click={await ask_again()}>
        <Icon name={icons.refresh_cw}/>"Start a new round"
      </button>
    </Heading>
    <label class="progress">
      "{@up_to_date} of {@summaries.size} up to date"
      <progress value={@up_to_date} max={@summaries.size}></progress>
    </label>
    <FormTable summaries={@summaries}/>
  </main>
}

fn ask_again() {
  detail = "Every form will be marked as out of date until its owner sends it again. No mail is sent, and the answers go on counting meanwhile."
  if await dialog.confirm(
    "Ask everyone to confirm their form?",
    detail: detail,
    accept: "Ask everyone",
  ) {
    await Server.forms.ask_again()
  }
}

// `stand_in_order` is none for "Nobody", so that it sorts after every name.
data FormRow { form: FormSummary, status: Words, stand_ins: Words?, stand_in_order: Text? }

FormRow is fields.Fields

fn FormRow.new(form: FormSummary) -> FormRow {
  stand_ins = stand_in_words(form.stand_ins)
  FormRow {
    form,
    status: Words {
      label: status_label(form.status),
      notes: if form.has_note { ["Has a note"] } else { [] },
    },
    stand_ins: if form.sent_at is none { none } else { stand_ins },
    stand_in_order: if form.stand_ins.is_empty() { none } else { stand_ins.label },
  }
}

view FormTable(summaries: List<FormSummary>) {
  live statuses = FormStatus.all.map(it => FilterOption { value: it.name, label: status_label(it) })
  live columns = [
    column("form.person.name", "Person", also_shows: ["form.person.job_title"]),
    column("form.status", "Form", options: @statuses[..], also_shows: ["status"]),
    column("form.sent_at", "Sent"),
    column("stand_in_order", "Stand-ins", cell_class: "wrap", also_shows: ["stand_ins"]),
    column("form.duty_count", "Duties"),
  ]
  live rows = summaries.map(form => FormRow(form))
  live table = data_table.table(
    @rows,
    row => row.form.person.id,
    @columns,
    default_sort: "form.status,form.person.name",
  )

  <DataTable table={@table} label="Forms">
    view cell(row, field) {
      form = row.form
      match field {
        "form.person.name" => <a
          class="row-link"
          href="/forms/{form.person.id}"
          aria-label="{form.person.name}'s form"
        >
          <PersonLabel name={form.person.name} detail={form.person.job_title}/>
        </a>
        "form.status" => {
          <FormStatusLabel status={form.status}/>
          for note in row.status.notes { " " <span class="badge">{note}</span> }
        }
        "form.sent_at" => {
          if form.sent_at is some(sent_at) { {locale.moment_date(sent_at)} }
        }
        "stand_in_order" => {
          if row.stand_ins is some(words) { {words.label} }
        }
        else => "{@table.cell_text(row, field)}"
      }
    }
  </DataTable>
}
