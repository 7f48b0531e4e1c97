// The auditors' list of what would happen if each person were away.
import fields
import extra/data_table { Column, DataTable, FilterOption, column }
import ../../src/absences { Absence, Cover }
import ./layout { Shell }
import ./parts { Heading, PersonLabel }

// The worst comes first.
pub table Outcome | label: Str           | tone: Literal {
  conflict        | "Conflict"           | "danger"
  uncovered       | "Nobody covers"      | "warning"
  unknown         | "Not known"          | "warning"
  excepted        | "Under an exception" | "success"
  clear           | "No new conflict"    | "success"
}

pub fn outcome_of(cover: Cover) -> Outcome {
  if cover.gains.any(gain => gain.excepted_until is none) { return :conflict }
  if not cover.has_form { return :unknown }
  if cover.gains.is_empty() { :clear } else { :excepted }
}

pub fn outcome_column(label: Str) -> Column {
  options = Outcome.all.map(it => FilterOption { value: it.name, label: it.label })
  column("outcome", label, options: options[..])
}

pub view OutcomeLabel(outcome: Outcome, cover: read Cover?) {
  <span class="two-lines">
    <span class="status {outcome.tone}">{outcome.label}</span>
    if cover is some(known) and outcome is not :clear { <small>{explanation(known)}</small> }
  </span>
}

fn explanation(cover: Cover) -> Text {
  open = cover.gains.count(gain => gain.excepted_until is none)
  if open > 0 {
    return "{open.with_noun("forbidden pair", "forbidden pairs")} with no exception"
  }

  if not cover.has_form { return "{cover.person.name} hasn't sent a form" }
  cover.gains.size.with_noun("forbidden pair", "forbidden pairs")
}

data AbsenceRow { absence: Absence, stand_in: Text, outcome: Outcome }

AbsenceRow is fields.Fields

fn AbsenceRow.new(absence: Absence) -> AbsenceRow {
  outcome: Outcome = match absence.stand_in {
    _ if absence.duty_count == 0 => :clear
    some(cover) => outcome_of(cover)
    none => :uncovered
  }

  AbsenceRow { absence, stand_in: absence.stand_in?.person.name else "Nobody", outcome }
}

view AbsencesScreen() at "/absences" in Shell {
  live listed = await Server.absences.list()
  live rows = @listed.map(absence => AbsenceRow(absence))
  live columns = [
    column("absence.absent.name", "Who is away", also_shows: ["absence.absent.job_title"]),
    column("stand_in", "Stand-in"),
    outcome_column("Outcome"),
    column("absence.duty_count", "Duties to cover"),
  ]
  live table = data_table.table(
    @rows,
    row => row.absence.absent.id,
    @columns,
    default_sort: "outcome,absence.absent.name",
  )

  <main class="flow">
    <Heading
      title="Absences"
      about="What happens when one person is away, and their stand-in takes over their own duties."
    />
    <DataTable table={@table} label="Absences" empty="Nobody has sent a form yet.">
      view cell(row, field) {
        absent = row.absence.absent
        match field {
          "absence.absent.name" => <a
            class="row-link"
            href="/absences/{absent.id}"
            aria-label="If {absent.name} is away"
          >
            <PersonLabel name={absent.name} detail={absent.job_title}/>
          </a>
          "outcome" => <OutcomeLabel outcome={row.outcome} cover={row.absence.stand_in}/>
          else => "{@table.cell_text(row, field)}"
        }
      }
    </DataTable>
  </main>
}
