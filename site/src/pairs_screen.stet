// The auditors' list of forbidden pairs.
import fields
import icons { Icon }
import extra/data_table { DataTable, column }
import widgets/tabs
import ../../src/conflicts { Pair }
import ../../src/duties
import ../../src/pairs { ListedPair }
import ./layout { Shell }
import ./pair_forms { NewPairDialog, PairEditor }
import ./pair_grid { PairGrid }
import ./pair_parts { PairLabel, RiskBadge, pair_key, pair_title, risk_column }
import ./parts { Heading }

table Shape | label: Str {
  list      | "List"
  grid      | "Grid"
}

view PairsScreen(edit shape: Shape = :list) at "/pairs" in Shell {
  live forbidden = await Server.pairs.list()
  live all_duties = await Server.duties.list()
  live asked = @all_duties.filter(duty => not duty.is_retired)
  var editing: Pair? = none
  var is_adding = false
  var chosen: Pair? = none

  fn open(pair: Pair?) {
    if @forbidden.any(it => it.pair.ids == pair) {
      @editing = pair
    } else {
      (@is_adding, @chosen, @editing) = (true, pair, none)
    }
  }

  <main class="flow">
    <Heading
      title="Forbidden pairs"
      about="Duties that have to stay in different hands. Only auditors see these."
    >
      <button class="primary" disabled={@asked.size < 2} on.click={open(none)}>
        <Icon name={icons.plus}/>"Forbid a pair"
      </button>
    </Heading>
    if @asked.size < 2 {
      <p class="empty"><span>"First "<a href="/duties">"list at least two duties"</a>"."</span></p>
    } else {
      <tabs.Tabs
        id="shape"
        aria-label="Show as"
        items={Shape.all}
        selected={@shape}
        on.select={@shape = value}
      >
        view label(tab) { {tab.label} }
      </tabs.Tabs>
      <tabs.Panel id="shape">
        match @shape {
          :list => <PairTable forbidden={@forbidden} on.edit={open(value)}/>
          :grid => <PairGrid duties={@asked} forbidden={@forbidden} on.pick={open(value)}/>
        }
      </tabs.Panel>
    }
    if @is_adding {
      <NewPairDialog duties={@asked} chosen={@chosen} on.close={@is_adding = false}/>
    }
    if @forbidden.first_where(it => it.pair.ids == @editing) is some(listed) {
      <PairEditor listed={listed} on.close={@editing = none}/>
    }
  </main>
}

data PairRow { title: Text, listed: ListedPair }

PairRow is fields.Fields

view PairTable(forbidden: List<ListedPair>, on.edit: Pair) {
  live rows = forbidden.map(listed => PairRow { title: pair_title(listed.pair), listed })
  live columns = [
    column("title", "Pair", cell_class: "wrap"),
    risk_column("listed.concern.risk"),
    column("listed.concern.harm", "What could go wrong", sortable: false, cell_class: "wrap"),
    data_table.actions_column("Edit"),
  ]
  live table = data_table.table(
    @rows,
    row => pair_key(row.listed.pair),
    @columns,
    default_sort: "listed.concern.risk",
  )

  <DataTable table={@table} label="Forbidden pairs" empty="No pairs are forbidden yet.">
    view cell(row, field) {
      match field {
        "title" => <PairLabel pair={row.listed.pair}/>
        "listed.concern.risk" => <RiskBadge risk={row.listed.concern.risk}/>
        "actions" => <button
          class="ghost icon"
          aria-label="Edit {row.title}"
          on.click={on.edit(row.listed.pair.ids)}
        >
          <Icon name={icons.pencil}/>
        </button>
        else => "{@table.cell_text(row, field)}"
      }
    }
  </DataTable>
}
