// The dialog for renewing the exceptions that are ending soon.
import fields
import locale
import extra/data_table { Query, column }
import widgets/toasts
import ../../src/renewals { Due, LeftOut }
import ./pair_parts { PairLabel, pair_title }
import ./parts { Field, FormButtons, FormDialog }

table left_out_label(why: LeftOut) -> Str {
  :case_gone => "Left out: its case has gone"
  :own       => "Left out: another auditor has to renew yours"
}

fn duty_names(due: [Due]) -> Map<Text, Text> {
  var names = Map<Text, Text>()
  for Due { pair, .. } in due {
    names[pair.ids.first] = pair.first
    names[pair.ids.second] = pair.second
  }

  names
}

// `due` doesn't follow other people's changes, so nothing is ticked or dropped unseen.
pub view RenewalDialog(due: List<Due>, on.close) {
  var ticked = Set.of(due.filter(it => it.left_out is none).map(it => it.exception.id))

  <FormDialog title="Exceptions ending soon" on.close={on.close()}>
    // allow(unchecked-edit): the day starts blank, and the server checks each ticked exception.
    <form
      class="renewal"
      on.submit={
        count = await Server.renewals.renew(@ticked, duty_names(due), form)
        toasts.show(
          "{count.with_noun("exception was", "exceptions were")} renewed.",
          kind: :success,
        )
        on.close()
      }
    >
      <p class="muted">
        "Each one that's ticked is replaced by a new one in your name, which starts today and keeps its reason. The others run to their end."
      </p>
      <DueTable due={due} ticked={edit @ticked}/>
      <Field label="New last day" name="ends_on" type="date" required/>
      <FormButtons submit="Renew" on.cancel={on.close()}>
        <span class="aside muted">"{@ticked.size} of {due.size} ticked"</span>
      </FormButtons>
    </form>
  </FormDialog>
}

data DueRow { due: Due }

DueRow is fields.Fields

view DueTable(due: List<Due>, edit ticked: Set<Text>) {
  live rows = due.map(it => DueRow { due: it })
  live columns = [
    column("due.exception.holder.name", "Person", sortable: false, cell_class: "wrap"),
    column("pair", "Pair", cell_class: "wrap", has_data: false),
    column("due.exception.reason", "Reason", sortable: false, cell_class: "wrap"),
    column("due.exception.ends_on", "Last day", sortable: false),
  ]

  // A second page could hide some that are ticked.
  live table =
    data_table.table(@rows, row => row.due.exception.id, @columns, Query { page_size: due.size })

  <data_table.Table table={@table} label="Ending soon" empty="None is ending soon any more.">
    view cell(row, field) {
      Due { exception, pair, left_out } = row.due
      match field {
        "pair" => <div class="two-lines">
          <PairLabel pair={pair}/>
          if pair != exception.pair { <small>"Recorded as {pair_title(exception.pair)}"</small> }
        </div>
        "due.exception.reason" => <span class="written">{exception.reason}</span>
        "due.exception.ends_on" => "{locale.date(exception.ends_on)}"
        else => {
          if left_out is some(why) {
            <span class="two-lines">
              <strong>{exception.holder.name}</strong>
              <span class="warning">{left_out_label(why)}</span>
            </span>
          } else {
            <label class="person">
              <input
                type="checkbox"
                aria-label="{exception.holder.name}: {pair_title(pair)}"
                checked={@ticked.has(exception.id)}
                on.change={
                  if checked {
                    @ticked.add(exception.id)
                  } else {
                    @ticked.swap_remove(exception.id)
                  }
                }
              />
              <strong>{exception.holder.name}</strong>
            </label>
          }
        }
      }
    }
  </data_table.Table>
}
