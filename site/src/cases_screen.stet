// The auditors' first screen, which lists who holds both keys.
import fields
import extra/data_table { DataTable, FilterOption, Query, column }
import ../../src/cases { Case }
import ../../src/forms { FormSummary }
import ../../src/pairs
import ./case_parts { case_link, status_label, status_tone, status_words, when_held }
import ./layout { Shell }
import ./pair_parts { PairLabel, RiskBadge, pair_key, pair_title, risk_column }
import ./parts { Heading }
import ./person_parts { PersonLabel }
import ./spreadsheets { DownloadButton, download_cases }
import ./words { StatusLabel, Words }

// The table's search, filters and order are in the address, so they're still there after Back.
view CasesScreen(
  edit search: Text = "",
  edit filter: Text = "",
  edit sort: Text = "",
  edit page: Int = 1,
  edit page_size: Int = 25,
) at "/cases" in Shell {
  live found = await Server.cases.list()
  live summaries = await Server.forms.list()
  live forbidden = await Server.pairs.list()
  live query = Query {
    search: @search,
    filter: @filter,
    sort: @sort,
    page: @page,
    page_size: @page_size,
  }

  <main class="flow">
    <Heading
      title="Cases"
      about="People who hold both duties of a forbidden pair, or would while one colleague is away."
    />
    if @forbidden.is_empty() {
      <FirstSteps/>
    } else {
      <Totals cases={@found} summaries={@summaries}/>
      <MissingForms summaries={@summaries}/>
      <CaseTable
        cases={@found}
        query={@query}
        on.query={(@search, @filter, @sort, @page, @page_size) = value.parts()}
      />
    }
  </main>
}

view FirstSteps() {
  <div class="card stack first-steps">
    <h2>"There's nothing to look for yet"</h2>
    <ol>
      <li><a href="/duties">"List the office's duties"</a>", or start from a standard list."</li>
      <li><a href="/pairs">"Say which pairs"</a>" have to stay in different hands."</li>
      <li><a href="/people">"Invite the staff"</a>". Cases appear here as their forms come in."</li>
    </ol>
  </div>
}

view Totals(cases: List<Case>, summaries: List<FormSummary>) {
  live open = cases.filter(case => case.excepted_until is none)
  live every_day = @open.count(case => case.absences.is_empty())
  live up_to_date = summaries.count(form => form.status is :up_to_date)

  <dl class="stats">
    <div><dt>"Open, held every day"</dt><dd class.danger={@every_day > 0}>"{@every_day}"</dd></div>
    <div><dt>"Open, during an absence"</dt><dd>"{@open.size - @every_day}"</dd></div>
    <div><dt>"Under an exception"</dt><dd>"{cases.size - @open.size}"</dd></div>
    <div><dt>"Forms up to date"</dt><dd>"{@up_to_date} of {summaries.size}"</dd></div>
  </dl>
}

// A short list of cases is only good news if everyone has answered.
view MissingForms(summaries: List<FormSummary>) {
  live missing = summaries.count(form => form.status is not :up_to_date)

  if @missing > 0 {
    <p class="alert warning">
      <span>
        "There may be more cases, since {@missing.with_noun("form is", "forms are")} missing or out of date. "
        <a href="/forms">"See whose"</a>
      </span>
    </p>
  }
}

table Timing | label: Str {
  every_day  | "Every day"
  in_absence | "During an absence"
}

// `timing` and `is_excepted` are what the address calls two of the filters.
data CaseRow {
  case: Case,
  pair: Text,
  timing: Timing,
  when: Words,
  is_excepted: Bool,
  status: Words,
}

CaseRow is fields.Fields

fn CaseRow.new(case: Case) -> CaseRow {
  timing: Timing = if case.absences.is_empty() { :every_day } else { :in_absence }
  CaseRow {
    case,
    pair: pair_title(case.forbidden.pair),
    timing,
    when: Words { label: when_held(case) },
    is_excepted: case.excepted_until is not none,
    status: status_words(case),
  }
}

// Open cases come first, and among them the everyday ones, and then the riskiest.
fn CaseRow.urgency(self) -> (Bool, Int, Int, Text) {
  (@is_excepted, Int(@timing), Int(@case.forbidden.concern.risk), @case.holder.name)
}

view CaseTable(cases: List<Case>, query: Query, on.query: Query) {
  live timings = Timing.all.map(it => FilterOption { value: it.name, label: it.label })
  live statuses = [false, true].map(it => FilterOption { value: "{it}", label: status_label(it) })
  live columns = [
    column("case.holder.name", "Person", also_shows: ["case.holder.job_title"]),
    column("pair", "Holds both", cell_class: "wrap"),
    column("timing", "When", options: @timings[..], cell_class: "wrap", also_shows: ["when"]),
    risk_column("case.forbidden.concern.risk"),
    column("is_excepted", "Status", options: @statuses[..], also_shows: ["status"]),
  ]
  live rows = cases.map(case => CaseRow(case)).sorted_by(row => row.urgency())
  live table = data_table.table(
    @rows,
    row => "{row.case.holder.id} {pair_key(row.case.forbidden.pair)}",
    @columns,
    query,
    on.query: on.query(value),
  )

  <DataTable table={@table} label="Cases" empty="On the forms sent so far, nobody holds both keys.">
    view buttons() {
      <DownloadButton on.click={download_cases(@table.matching_rows().map(row => row.case))}/>
    }
    view cell(row, field) {
      case = row.case
      match field {
        "case.holder.name" => <a
          class="row-link"
          href={case_link(case.holder.id, case.forbidden.pair.ids)}
          aria-label="{case.holder.name}: {row.pair}"
        >
          <PersonLabel name={case.holder.name} detail={case.holder.job_title}/>
        </a>
        "is_excepted" => <StatusLabel words={row.status} tone={status_tone(case)}/>
        "pair" => <PairLabel pair={case.forbidden.pair}/>
        "timing" => {
          if row.timing is :every_day {
            <strong>{row.when.label}</strong>
          } else {
            {row.when.label}
          }
        }
        else => <RiskBadge risk={case.forbidden.concern.risk}/>
      }
    }
  </DataTable>
}
