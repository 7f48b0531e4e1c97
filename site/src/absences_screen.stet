// The auditors' list of what would happen if each person were away.
import fields
import extra/data_table { DataTable, column }
import ../../src/absences { Absence }
import ./absence_parts { explanation, outcome_column, outcome_tone, outcome_words }
import ./form_parts { stand_in_words }
import ./layout { Shell }
import ./parts { Heading }
import ./person_parts { PersonLabel }
import ./words { StatusLabel, Words }

data AbsenceRow { absence: Absence, stand_ins: Words?, outcome: Words }

AbsenceRow is fields.Fields

fn AbsenceRow.new(absence: Absence) -> AbsenceRow {
  names = absence.shares.map(it => it.person.name)
  AbsenceRow {
    absence,
    stand_ins: if absence.form is :missing { none } else { stand_in_words(names) },
    outcome: outcome_words(absence.outcome, explanation(absence)),
  }
}

view AbsencesScreen() at "/absences" in Shell {
  live listed = await Server.absences.list()
  live rows = @listed.map(absence => AbsenceRow(absence))
  live columns = [
    column("absence.absent.name", "Who is away", also_shows: ["absence.absent.job_title"]),
    column("stand_ins.label", "Stand-ins", cell_class: "wrap"),
    outcome_column("absence.outcome"),
    column("absence.duty_count", "Duties to cover"),
  ]
  live table = data_table.table(
    @rows,
    row => row.absence.absent.id,
    @columns,
    default_sort: "absence.outcome,absence.absent.name",
  )

  <main class="flow">
    <Heading
      title="Absences"
      about="What happens when one person is away, and each of that person's duties goes to the stand-in chosen for it."
    />
    <DataTable table={@table} label="Absences">
      view cell(row, field) {
        absent = row.absence.absent
        match field {
          "absence.absent.name" => <a
            class="row-link"
            href="/absences/{absent.id}"
            aria-label="If {absent.name} is away"
          >
            <PersonLabel name={absent.name} detail={absent.job_title}/>
          </a>
          "absence.outcome" => <StatusLabel
            words={row.outcome}
            tone={outcome_tone(row.absence.outcome)}
          />
          else => "{@table.cell_text(row, field)}"
        }
      }
    </DataTable>
  </main>
}
