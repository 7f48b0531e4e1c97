// The auditors' list of what would happen if each person were away.
import fields
import extra/data_table { Column, DataTable, FilterOption, column }
import ../../src/absences { Absence, Cover, Freshness, Outcome }
import ../../src/people { Named }
import ./layout { Shell }
import ./parts { Heading, PersonLabel }

table outcome_label(outcome: Outcome) -> Str {
  :conflict  => "Conflict"
  :uncovered => "Nobody covers"
  :unknown   => "Not known"
  :excepted  => "Under an exception"
  :clear     => "No new conflict"
}

table outcome_tone(outcome: Outcome) -> Literal {
  :conflict              => "danger"
  :uncovered or :unknown => "warning"
  :excepted or :clear    => "success"
}

pub fn outcome_column(field: Str) -> Column {
  options = Outcome.all.map(it => FilterOption { value: it.name, label: outcome_label(it) })
  column(field, "Outcome", options: options[..])
}

// `cover` is the absence's own stand-in, or someone else who could be.
pub view OutcomeLabel(outcome: Outcome, absence: Absence, cover: read Cover?) {
  <span class="two-lines">
    <span class="status {outcome_tone(outcome)}">{outcome_label(outcome)}</span>
    for i, line in explanation(outcome, absence, cover) key i { <small>{line}</small> }
  </span>
}

pub fn explanation(outcome: Outcome, absence: Absence, cover: read Cover?) -> List<Text> {
  gains = cover?.gains else []
  match outcome {
    :conflict => ["{pair_count(gains.count(it => it.excepted_until is none))} with no exception"]
    :excepted => [pair_count(gains.size)]
    :unknown =>
      doubts(absence.absent, absence.form) + (cover.map(it => doubts(it.person, it.form)) else [])
    :uncovered | :clear => []
  }
}

fn pair_count(count: Int) -> Text { count.with_noun("forbidden pair", "forbidden pairs") }

fn doubts(person: Named, form: Freshness) -> List<Text> {
  match form {
    :missing => ["{person.name} hasn't sent a form"]
    :out_of_date => ["{person.name}'s form is out of date"]
    :up_to_date => []
  }
}

data AbsenceRow { absence: Absence, stand_in: Text }

AbsenceRow is fields.Fields

fn AbsenceRow.new(absence: Absence) -> AbsenceRow {
  AbsenceRow { absence, stand_in: absence.stand_in?.person.name else "Nobody" }
}

view AbsencesScreen() at "/absences" in Shell {
  live listed = await Server.absences.list()
  live rows = @listed.map(absence => AbsenceRow(absence))
  live columns = [
    column("absence.absent.name", "Who is away", also_shows: ["absence.absent.job_title"]),
    column("stand_in", "Stand-in"),
    outcome_column("absence.outcome"),
    column("absence.duty_count", "Duties to cover"),
  ]
  live table = data_table.table(
    @rows,
    row => row.absence.absent.id,
    @columns,
    default_sort: "absence.outcome,absence.absent.name",
  )

  <main class="flow">
    <Heading
      title="Absences"
      about="What happens when one person is away, and their stand-in takes over their own duties."
    />
    <DataTable table={@table} label="Absences" empty="Nobody has sent a form yet.">
      view cell(row, field) {
        absent = row.absence.absent
        match field {
          "absence.absent.name" => <a
            class="row-link"
            href="/absences/{absent.id}"
            aria-label="If {absent.name} is away"
          >
            <PersonLabel name={absent.name} detail={absent.job_title}/>
          </a>
          "absence.outcome" => <OutcomeLabel
            outcome={row.absence.outcome}
            absence={row.absence}
            cover={row.absence.stand_in}
          />
          else => "{@table.cell_text(row, field)}"
        }
      }
    </DataTable>
  </main>
}
