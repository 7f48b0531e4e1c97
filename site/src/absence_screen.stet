// One person's absence: what their stand-in would hold, and how it would go with anyone else.
import fields
import icons { Icon }
import locale
import extra/data_table { DataTable, column }
import ../../src/absences { Absence, AbsenceFile, Cover }
import ./absences_screen { OutcomeLabel, explanation, outcome_column }
import ./case_parts { case_link }
import ./layout { Shell }
import ./pair_parts { PairLabel, RiskBadge, pair_title }
import ./parts { BackLink, Heading, PersonLabel, PersonLink }

view AbsenceScreen(id: Text) at "/absences/{id}" in Shell {
  live file = await Server.absences.file(id)
  live name = @file.absence.absent.name

  <main class="flow">
    <BackLink href="/absences">"Absences"</BackLink>
    <Heading
      title="If {@name} is away"
      about="The stand-in inherits their own duties, and none that they cover for others."
    />
    if @file.absence.outcome is :unknown {
      reasons = explanation(:unknown, @file.absence, @file.absence.stand_in)
      <p class="alert warning">"Not known: {locale.list(reasons)}."</p>
    }
    <Handover file={@file}/>
    if @file.absence.stand_in is some(cover) and not cover.gains.is_empty() {
      <Gains cover={cover}/>
    }
    <section>
      <h2>"Who else could stand in"</h2>
      <p class="muted">
        "This changes nothing. Only {@name} can name another stand-in, on their own form."
      </p>
      if @file.holds_a_pair {
        <p class="alert warning">
          "{@name} holds a forbidden pair every day, so any stand-in would hold it too."
        </p>
      }
      <Candidates absence={@file.absence} covers={@file.others}/>
    </section>
  </main>
}

view Handover(file: AbsenceFile) {
  <div class="handover">
    <div class="card stack">
      <p><PersonLink person={file.absence.absent}/>" hands over"</p>
      <DutyChips names={file.handed_over}/>
    </div>
    <Icon name={icons.arrow_right}/>
    <div class="card stack">
      if file.absence.stand_in is some(cover) {
        <p>
          "to "
          <PersonLink person={cover.person}/> if cover.form is not :missing {
            ", who already performs"
          } else {
            ", who hasn't sent a form"
          }
        </p>
        if cover.form is not :missing { <DutyChips names={file.stand_in_duties}/> }
      } else {
        <p>"to nobody, since they have no stand-in"</p>
      }
    </div>
  </div>
}

view DutyChips(names: List<Text>) {
  <div class="row chips">
    for name in names { <span class="badge">{name}</span> }
    if names.is_empty() { <span class="muted">"none of the listed duties"</span> }
  </div>
}

view Gains(cover: Cover) {
  <section>
    <h2>"{cover.person.name} would then hold both keys"</h2>
    <ul class="list gains">
      for gain in cover.gains key gain.forbidden.pair.ids {
        pair = gain.forbidden.pair
        <li>
          <div><PairLabel pair={pair}/></div>
          if gain.excepted_until is some(last_day) {
            <span class="status success">"Excepted until {locale.date(last_day)}"</span>
          }
          <RiskBadge risk={gain.forbidden.concern.risk}/>
          <a
            href={case_link(cover.person.id, pair.ids)}
            aria-label="See the case: {pair_title(pair)}"
          >
            "See the case"
          </a>
        </li>
      }
    </ul>
  </section>
}

data CandidateRow { cover: Cover }

CandidateRow is fields.Fields

view Candidates(absence: Absence, covers: List<Cover>) {
  live rows = covers.map(cover => CandidateRow { cover })
  live columns = [
    column("cover.person.name", "Person", also_shows: ["cover.person.job_title"]),
    outcome_column("cover.outcome"),
    column("gains", "Would hold both", cell_class: "wrap", has_data: false),
  ]
  live table = data_table.table(
    @rows,
    row => row.cover.person.id,
    @columns,
    default_sort: "-cover.outcome,cover.person.name",
  )

  <DataTable table={@table} label="Other stand-ins" empty="There's nobody else in the office.">
    view cell(row, field) {
      person = row.cover.person
      match field {
        "cover.outcome" => <OutcomeLabel
          outcome={row.cover.outcome}
          absence={absence}
          cover={row.cover}
        />
        "gains" => {
          for gain in row.cover.gains key gain.forbidden.pair.ids {
            <div>{pair_title(gain.forbidden.pair)}</div>
          }
        }
        else => <PersonLabel name={person.name} detail={person.job_title}/>
      }
    }
  </DataTable>
}
