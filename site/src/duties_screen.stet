// The auditors' list of the office's duties.
import calls
import fields
import icons { Icon }
import extra/data_table { DataTable, column }
import widgets/menus { MenuItem }
import ../../src/duties { ListedDuty }
import ../../src/standard_list
import ./duty_forms { DutyEditor, NewDutyDialog }
import ./duty_parts { areas_of }
import ./layout { Shell }
import ./parts { Heading, RowMenu }
import ./words { Words }

view DutiesScreen() at "/duties" in Shell {
  live listed = await Server.duties.list()
  live areas = areas_of(@listed.map(duty => duty.wording))
  var is_adding = false
  var editing: Text? = none

  <main class="flow">
    <Heading title="Duties" about="The work that people can tick on their forms.">
      <button class="primary" on.click={@is_adding = true}>
        <Icon name={icons.plus}/>"Add a duty"
      </button>
    </Heading>
    if @listed.is_empty() {
      <NoDuties/>
    } else {
      <DutyTable listed={@listed} on.edit={@editing = value}/>
    }
    if @is_adding {
      <NewDutyDialog areas={@areas} on.close={@is_adding = false}/>
    }
    if @listed.first_where(it => it.id == @editing) is some(duty) {
      <DutyEditor duty={duty} areas={@areas} on.close={@editing = none}/>
    }
  </main>
}

view NoDuties() {
  <div class="empty">
    <Icon name={icons.list_checks}/>
    <h2>"No duties are listed yet"</h2>
    <p>
      "Add your own, or start from the duties and forbidden pairs that most revenue offices have, and adapt them."
    </p>
    <button on.click={await Server.standard_list.load()}>"Start from the standard list"</button>
  </div>
}

data DutyRow { name: Words, area: Text, duty: ListedDuty }

DutyRow is fields.Fields

view DutyTable(listed: List<ListedDuty>, on.edit: Text) {
  live rows = listed.map(duty => DutyRow {
    name: Words { label: duty.wording.name, notes: if duty.is_retired { ["Retired"] } else { [] } },
    area: duty.wording.area,
    duty,
  })

  live columns = [
    column("duty.wording.name", "Duty", cell_class: "wrap", also_shows: [
      "name", "duty.wording.description",
    ]),
    column("area", "Area", filter: true),
    data_table.actions_column("Actions"),
  ]
  live table = data_table.table(@rows, row => row.duty.id, @columns, default_sort: "area")

  <DataTable table={@table} label="Duties">
    view cell(row, field) {
      match field {
        "duty.wording.name" => <DutyLabel row={row}/>
        "actions" => <DutyActions duty={row.duty} on.edit={on.edit(row.duty.id)}/>
        else => "{@table.cell_text(row, field)}"
      }
    }
  </DataTable>
}

view DutyLabel(row: DutyRow) {
  <div class="two-lines" class.muted={row.duty.is_retired}>
    <strong>
      {row.name.label} for note in row.name.notes { " " <span class="badge">{note}</span> }
    </strong>
    <small>{row.duty.wording.description}</small>
  </div>
}

view DutyActions(duty: ListedDuty, on.edit) {
  live decision = calls.deciding_on(duty)

  <RowMenu subject={duty.wording.name}>
    <MenuItem on.click={on.edit()}>"Reword"</MenuItem>
    if duty.is_retired {
      <MenuItem on.click={await Server.duties.restore(duty.id)}>"Restore"</MenuItem>
    } else {
      <MenuItem on.click={await Server.duties.retire(@decision.seen)}>"Retire"</MenuItem>
    }
  </RowMenu>
}
