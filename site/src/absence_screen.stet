// One person's absence: what each stand-in would hold, and how it would go with anyone else.
import fields
import icons { Icon }
import locale
import extra/data_table { DataTable, column }
import ../../src/absences { Absence, AbsenceFile, Candidate, Share }
import ../../src/duties { NamedDuty }
import ../../src/named { Named }
import ./absence_parts {
  candidate_explanation, explanation, outcome_column, outcome_tone, outcome_words,
}
import ./case_parts { case_link }
import ./layout { Shell }
import ./pair_parts { PairLabel, RiskBadge, pair_title }
import ./parts { BackLink, Heading }
import ./person_parts { PersonLabel, PersonLink }
import ./suggested_split { SuggestedSplit }
import ./words { StatusLabel, Words }

view AbsenceScreen(id: Text) at "/absences/{id}" in Shell {
  live file = await Server.absences.file(id)
  live absence = @file.absence
  live name = @absence.absent.name

  <main class="flow">
    <BackLink href="/absences">"Absences"</BackLink>
    <Heading
      title="If {@name} is away"
      about="Each stand-in keeps their duties, and adds just those that {@name} hands them. Nothing that {@name} covers for others is passed on."
    >
      <StatusLabel words={outcome_words(@absence.outcome)} tone={outcome_tone(@absence.outcome)}/>
    </Heading>
    if @absence.outcome is :uncovered {
      <p class="alert warning">"Nobody covers: {locale.list(explanation(@absence))}."</p>
    } else if @absence.outcome is :unknown {
      <p class="alert warning">"Not known: {locale.list(explanation(@absence))}."</p>
    }
    if @absence.form is not :missing { <CoverDetails file={@file}/> }
  </main>
}

view CoverDetails(file: AbsenceFile) {
  live absence = file.absence
  live name = @absence.absent.name

  <Handovers file={file}/>
  for share in @absence.shares key share.person.id {
    if not share.gains.is_empty() { <Gains share={share}/> }
  }
  <SuggestedSplit suggestion={file.suggestion} name={@name}/>
  <section class="candidates">
    <h2>"Who else could stand in"</h2>
    <p class="muted">
      "Each colleague is tried with all of the duties. This changes nothing. Only {@name} can name another stand-in, on their own form."
    </p>
    if file.holds_a_pair {
      <p class="alert warning">
        "{@name} holds a forbidden pair every day, so anyone who took all of these duties would hold it too. Splitting them can keep it from passing on."
      </p>
    }
    <Candidates absence={@absence} candidates={file.others}/>
  </section>
}

view Handovers(file: AbsenceFile) {
  live absence = file.absence

  <div>
    for share in @absence.shares key share.person.id {
      <Handover absent={@absence.absent} duties={share.duties}>
        <p>
          "to "
          <PersonLink person={share.person}/> if share.form is not :missing {
            ", who already performs"
          } else {
            ", who hasn't sent a form"
          }
        </p>
        if share.form is not :missing { <DutyChips names={file.stand_in_duties[share.person.id]}/> }
      </Handover>
    }
    if @absence.shares.is_empty() or not @absence.uncovered.is_empty() {
      <Handover absent={@absence.absent} duties={@absence.uncovered}><p>"to nobody"</p></Handover>
    }
  </div>
}

// `children` says who takes the duties.
view Handover(absent: Named, duties: List<NamedDuty>, children: view()) {
  <div class="handover">
    <div class="card stack">
      <p><PersonLink person={absent}/>" hands over"</p>
      <DutyChips names={duties.map(duty => duty.name)}/>
    </div>
    <Icon name={icons.arrow_right}/>
    <div class="card stack">children()</div>
  </div>
}

view DutyChips(names: List<Text>) {
  <div class="row chips">
    for name in names { <span class="badge">{name}</span> }
    if names.is_empty() { <span class="muted">"none of the listed duties"</span> }
  </div>
}

view Gains(share: Share) {
  <section>
    <h2>"{share.person.name} would then hold both keys"</h2>
    <ul class="list gains">
      for gain in share.gains key gain.forbidden.pair.ids {
        pair = gain.forbidden.pair
        <li>
          <div><PairLabel pair={pair}/></div>
          if gain.excepted_until is some(last_day) {
            <span class="status success">"Excepted until {locale.date(last_day)}"</span>
          }
          <RiskBadge risk={gain.forbidden.concern.risk}/>
          <a
            href={case_link(share.person.id, pair.ids)}
            aria-label="See the case: {pair_title(pair)}"
          >
            "See the case"
          </a>
        </li>
      }
    </ul>
  </section>
}

data CandidateRow { candidate: Candidate, outcome: Words, gains: List<Text> }

CandidateRow is fields.Fields

view Candidates(absence: Absence, candidates: List<Candidate>) {
  live rows = candidates.map(candidate => CandidateRow {
    candidate,
    outcome: outcome_words(candidate.outcome, candidate_explanation(absence, candidate)),
    gains: candidate.gains.map(gain => pair_title(gain.forbidden.pair)),
  })

  live columns = [
    column("candidate.person.name", "Person", also_shows: ["candidate.person.job_title"]),
    outcome_column("candidate.outcome"),
    column("candidate.duties_in_common", "Duties in common"),
    column("gains", "Would hold both", sortable: false, cell_class: "wrap"),
  ]
  live table = data_table.table(
    @rows,
    row => row.candidate.person.id,
    @columns,
    default_sort: "-candidate.outcome,-candidate.duties_in_common,candidate.person.name",
  )

  <DataTable table={@table} label="Other stand-ins" empty="There's nobody else in the office.">
    view cell(row, field) {
      person = row.candidate.person
      match field {
        "candidate.outcome" => <StatusLabel
          words={row.outcome}
          tone={outcome_tone(row.candidate.outcome)}
        />
        "candidate.duties_in_common" => {
          if row.candidate.form is not :missing { "{row.candidate.duties_in_common}" }
        }
        "gains" => {
          for i, title in row.gains key i { <div>{title}</div> }
        }
        else => <PersonLabel name={person.name} detail={person.job_title}/>
      }
    }
  </DataTable>
}
