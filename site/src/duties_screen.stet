// The auditors' list of the office's duties.
import editing { Draft }
import fields
import icons { Icon }
import extra/data_table { DataTable, column }
import ../../src/duties { ListedDuty }
import ../../src/state { Wording }
import ./layout { Shell }
import ./parts { Field, FormButtons, FormDialog, Heading }

data DutyRow { duty: ListedDuty }

DutyRow is fields.Fields

view DutiesScreen() at "/duties" in Shell {
  live listed = await Server.duties.list()
  live columns = [
    column("duty.wording.name", "Duty", cell_class: "wrap", also_shows: [
      "duty.wording.description",
    ]),
    column("duty.wording.area", "Area", filter: true),
  ]
  live rows = @listed.map(duty => DutyRow { duty })
  live table =
    data_table.table(@rows, row => row.duty.id, @columns, default_sort: "duty.wording.area")
  var is_adding = false

  <main class="flow">
    <Heading title="Duties" about="The work that people can tick on their forms.">
      <button class="primary" on.click={@is_adding = true}>
        <Icon name={icons.plus}/>"Add a duty"
      </button>
    </Heading>
    <DataTable table={@table} label="Duties" empty="No duties are listed yet.">
      view cell(row, field) {
        match field {
          "duty.wording.name" => <div class="two-lines">
            <strong>{row.duty.wording.name}</strong><small>{row.duty.wording.description}</small>
          </div>
          else => "{@table.cell_text(row, field)}"
        }
      }
    </DataTable>
    if @is_adding { <NewDutyDialog on.close={@is_adding = false}/> }
  </main>
}

view NewDutyDialog(on.close) {
  var draft = Draft<Wording>.blank()

  <FormDialog title="New duty" on.close={on.close()}>
    <form
      edits={edit @draft}
      key={1}
      on.submit={
        _ = await Server.duties.add(form)
        on.close()
      }
    >
      <Field
        label="Name"
        value={edit @draft.name}
        placeholder="Approve refunds"
        required
        autofocus
      />
      <Field label="Area" value={edit @draft.area} placeholder="Refunds" required/>
      <div>
        <label>"What it involves" <textarea value={edit @draft.description}></textarea></label>
      </div>
      <FormButtons submit="Add" on.cancel={on.close()}/>
    </form>
  </FormDialog>
}
