// The record of what auditors have changed, with the newest first.
import fields
import locale
import router
import extra/data_table { column }
import extra/data_table/pagination { Pagination }
import ../../src/changes { ListedEntry, PageNumber }
import ../../src/state { Change }
import ./change_words { details, headline, quoted_pair }
import ./layout { Shell }
import ./parts { Heading }

data EntryRow { entry: ListedEntry }

EntryRow is fields.Fields

view ChangesScreen(page: PageNumber = 1) at "/changes" in Shell {
  live record = await Server.changes.list(page: page)
  live rows = @record.entries.map(entry => EntryRow { entry })
  live columns = [
    column("when", "When", sortable: false, has_data: false),
    column("who", "Who", sortable: false, has_data: false),
    column("what", "What changed", sortable: false, cell_class: "wrap", has_data: false),
    column("ended", "Cases ended", sortable: false, cell_class: "wrap", has_data: false),
  ]
  live table = data_table.table(@rows, row => "{row.entry.number}", @columns)

  <main class="flow">
    <Heading
      title="Changes"
      about="What auditors have done to duties, pairs and people. No entry can be altered or deleted."
    />
    <data_table.Table
      table={@table}
      label="Changes"
      class="record"
      empty={
        if page == 1 { "No change has been recorded yet." } else { "The record isn't that long." }
      }
    >
      view cell(row, field) {
        entry = row.entry
        match field {
          "when" => "{locale.date_time(entry.at)}"
          "who" => <a href="/forms/{entry.by_id}">{entry.by_name}</a>
          "what" => <WhatChanged entry={entry}/>
          else => <EndedCases entry={entry}/>
        }
      }
    </data_table.Table>
    if @record.page_count > 1 {
      <Pagination
        page={page}
        page_count={@record.page_count}
        on.change={router.push("/changes?page={value}")}
      />
    }
  </main>
}

view WhatChanged(entry: ListedEntry) {
  first = entry.changes.first() else return

  if entry.changes.size == 1 {
    <ChangeLabel change={first}/>
  } else {
    <details>
      <summary><strong>{headline(first)}</strong></summary>
      <div class="stack">
        for i, change in entry.changes[1..] key i { <ChangeLabel change={change}/> }
      </div>
    </details>
  }
}

view ChangeLabel(change: Change) {
  <div class="two-lines">
    <strong>{headline(change)}</strong>
    for i, line in details(change) key i { <small>{line}</small> }
  </div>
}

view EndedCases(entry: ListedEntry) {
  if entry.ended.is_empty() { return }
  <div class="two-lines">
    if entry.ends_own_case {
      <span class="badge danger own-case">"Ended their own case"</span>
    }
    for i, case in entry.ended key i {
      <div>"{case.holder_name}: {quoted_pair(case.duty_names)}"</div>
    }
  </div>
}
