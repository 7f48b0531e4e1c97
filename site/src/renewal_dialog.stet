// The dialog for renewing the exceptions that are ending soon.
import fields
import locale
import extra/data_table { Query, column }
import widgets/toasts
import ../../src/renewals { EndingSoon, LeftOut }
import ./pair_parts { PairLabel, pair_title }
import ./parts { Field, FormButtons, FormDialog }

table left_out_label(why: LeftOut) -> Str {
  :case_gone => "Left out: its case has gone"
  :own       => "Left out: another auditor has to renew yours"
}

fn duty_names(listed: [EndingSoon]) -> Map<Text, Text> {
  var names = Map<Text, Text>()
  for EndingSoon { pair, .. } in listed {
    names[pair.ids.first] = pair.first
    names[pair.ids.second] = pair.second
  }

  names
}

// `listed` doesn't follow other people's changes, so nothing is ticked or dropped unseen.
pub view RenewalDialog(listed: List<EndingSoon>, on.close) {
  var ticked = Set.of(listed.filter(it => it.left_out is none).map(it => it.exception.id))

  <FormDialog title="Exceptions ending soon" on.close={on.close()}>
    // allow(unchecked-edit): the day starts blank, and the server checks each ticked exception.
    <form
      class="renewal"
      on.submit={
        count = await Server.renewals.renew(@ticked, duty_names(listed), form)
        toasts.show(
          "{count.with_noun("exception was", "exceptions were")} renewed.",
          kind: :success,
        )
        on.close()
      }
    >
      <p class="muted">
        "Each one that's ticked is replaced by a new one in your name, which starts today and keeps its reason. The others run to their end."
      </p>
      <RenewalTable listed={listed} ticked={edit @ticked}/>
      <Field label="New last day" name="ends_on" type="date" required/>
      <FormButtons submit="Renew" on.cancel={on.close()}>
        <span class="aside muted">"{@ticked.size} of {listed.size} ticked"</span>
      </FormButtons>
    </form>
  </FormDialog>
}

data RenewalRow { ending: EndingSoon }

RenewalRow is fields.Fields

view RenewalTable(listed: List<EndingSoon>, edit ticked: Set<Text>) {
  live rows = listed.map(it => RenewalRow { ending: it })
  live columns = [
    column("ending.exception.holder.name", "Person", sortable: false, cell_class: "wrap"),
    column("pair", "Pair", cell_class: "wrap", has_data: false),
    column("ending.exception.reason", "Reason", sortable: false, cell_class: "wrap"),
    column("ending.exception.ends_on", "Last day", sortable: false),
  ]

  // A second page could hide some that are ticked.
  live table = data_table.table(@rows, row => row.ending.exception.id, @columns, Query {
    page_size: listed.size,
  })

  <data_table.Table table={@table} label="Ending soon" empty="None is ending soon any more.">
    view cell(row, field) {
      EndingSoon { exception, pair, left_out } = row.ending
      match field {
        "pair" => <div class="two-lines">
          <PairLabel pair={pair}/>
          if pair != exception.pair { <small>"Recorded as {pair_title(exception.pair)}"</small> }
        </div>
        "ending.exception.reason" => <span class="written">{exception.reason}</span>
        "ending.exception.ends_on" => "{locale.date(exception.ends_on)}"
        else => {
          if left_out is some(why) {
            <span class="two-lines">
              <strong>{exception.holder.name}</strong>
              <span class="warning">{left_out_label(why)}</span>
            </span>
          } else {
            <label class="person">
              <input
                type="checkbox"
                aria-label="{exception.holder.name}: {pair_title(pair)}"
                checked={@ticked.has(exception.id)}
                on.change={
                  if checked {
                    @ticked.add(exception.id)
                  } else {
                    @ticked.swap_remove(exception.id)
                  }
                }
              />
              <strong>{exception.holder.name}</strong>
            </label>
          }
        }
      }
    }
  </data_table.Table>
}
