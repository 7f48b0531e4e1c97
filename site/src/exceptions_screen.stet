// The register of every exception that has been recorded.
import fields
import locale
import time { Date }
import extra/data_table { DataTable, FilterOption, column }
import ../../src/exceptions { ListedException, Stage }
import ../../src/renewals { EndingSoon }
import ./case_parts { case_link }
import ./exception_parts { stage_label }
import ./layout { Shell }
import ./pair_parts { PairLabel, pair_title }
import ./parts { Heading }
import ./person_parts { PersonLabel }
import ./renewal_dialog { RenewalDialog }
import ./spreadsheets { DownloadButton, download_exceptions }
import ./words { StatusLabel, Words }

data ExceptionRow { exception: ListedException, holder: Words, pair: Text, status: Words }

ExceptionRow is fields.Fields

fn ExceptionRow.new(exception: ListedException, today: Date) -> ExceptionRow {
  holder = exception.holder
  ExceptionRow {
    exception,
    holder: Words { label: holder.name, notes: if holder.has_left { ["Has left"] } else { [] } },
    pair: pair_title(exception.pair),
    status: Words { label: stage_label(exception.stage), notes: stage_notes(exception, today) },
  }
}

fn stage_notes(exception: ListedException, today: Date) -> List<Text> {
  if exception.closed is some(closed) { return ["on {locale.date(closed.on)}"] }
  if not exception.is_ending_soon { return [] }
  days = time.days_between(today, exception.ends_on)
  match days {
    0 => ["Ends today"]
    1 => ["Ends tomorrow"]
    else => ["Ends in {days} days"]
  }
}

view ExceptionsScreen() at "/exceptions" in Shell {
  live register = await Server.exceptions.register()
  live stages = Stage.all.map(it => FilterOption { value: it.name, label: stage_label(it) })
  live columns = [
    column("exception.holder.name", "Person", also_shows: ["holder"]),
    column("pair", "Pair", cell_class: "wrap"),
    column("exception.reason", "Reason", sortable: false, cell_class: "wrap", also_shows: [
      "exception.recorded_by",
    ]),
    column("exception.ends_on", "Last day"),
    column("exception.stage", "Status", options: @stages[..], also_shows: ["status"]),
  ]
  live rows = @register.exceptions.map(exception => ExceptionRow(exception, @register.today))
  live table = data_table.table(
    @rows,
    row => row.exception.id,
    @columns,
    default_sort: "exception.stage,exception.ends_on",
  )

  var renewing: List<EndingSoon>? = none

  <main class="flow">
    <Heading
      title="Exceptions"
      about="Each covers one person and one pair, through its last day. None is ever deleted."
    >
      if @register.exceptions.any(it => it.is_ending_soon) {
        <button class="primary" on.click={@renewing = await Server.renewals.due()}>
          "Renew those ending soon"
        </button>
      }
    </Heading>
    if @renewing is some(listed) {
      <RenewalDialog listed={listed} on.close={@renewing = none}/>
    }
    <DataTable
      table={@table}
      label="Exceptions"
      empty="None has been recorded. To record one, open its case."
    >
      view buttons() {
        <DownloadButton
          on.click={download_exceptions(@table.matching_rows().map(row => row.exception))}
        />
      }
      view cell(row, field) {
        exception = row.exception
        match field {
          "exception.holder.name" => <a
            class="row-link"
            href={case_link(exception.holder.id, exception.pair.ids)}
          >
            <PersonLabel name={row.holder.label} detail={row.holder.notes.join(" ")}/>
          </a>
          "pair" => <PairLabel pair={exception.pair}/>
          "exception.reason" => <div class="two-lines reason">
            <span class="written">{exception.reason}</span>
            <small>"{exception.recorded_by}, {locale.date(exception.recorded_on)}"</small>
          </div>
          "exception.ends_on" => "{locale.date(exception.ends_on)}"
          else => <StatusLabel
            words={row.status}
            tone={if exception.stage is :in_force { "success" } else { "" }}
            is_warning={exception.is_ending_soon}
          />
        }
      }
    </DataTable>
  </main>
}
