// The dialogs for adding a duty and for rewording one.
import editing { Draft }
import text_search
import widgets/combobox
import ../../src/duties { ListedDuty }
import ../../src/state { Wording }
import ./parts { Field, FormButtons, FormDialog, fixed_key }

pub view NewDutyDialog(areas: List<Text>, on.close) {
  var draft = Draft<Wording>.blank()

  <FormDialog title="New duty" on.close={on.close()}>
    <form
      edits={edit @draft}
      key={fixed_key}
      on.submit={
        _ = await Server.duties.add(form)
        on.close()
      }
    >
      <WordingFields wording={edit @draft} areas={areas}/>
      <small class="muted">
        "Forms that have been sent will be out of date until people answer this too."
      </small>
      <FormButtons submit="Add" on.cancel={on.close()}/>
    </form>
  </FormDialog>
}

pub view DutyEditor(duty: ListedDuty, areas: List<Text>, on.close) {
  var draft = Draft.of(duty.wording)

  <FormDialog title="Reword a duty" on.close={on.close()}>
    <form
      edits={edit @draft}
      key={duty.id}
      on.submit={
        await Server.duties.reword(duty.id, form)
        on.close()
      }
    >
      <WordingFields wording={edit @draft} areas={areas}/>
      <small class="muted">
        "If you change the name or what it involves, every form will be out of date until it's sent again."
      </small>
      <FormButtons submit="Save" on.cancel={on.close()}/>
    </form>
  </FormDialog>
}

view WordingFields(edit wording: Draft<Wording>, areas: List<Text>) {
  live typed_area = @wording.area.text()

  <Field label="Name" value={edit @wording.name} placeholder="Approve refunds" required autofocus/>
  <div>
    <label>
      "Area"
      <combobox.Combobox
        text={@typed_area}
        options={areas.filter(area => text_search.contains(area, @typed_area))}
        no_options=""
        placeholder="Refunds"
        form-part={edit @wording.area}
        on.input={editing.enter(edit @wording.area, value)}
        on.pick={editing.enter(edit @wording.area, value)}
      >
        view row(area) { {area} }
      </combobox.Combobox>
    </label>
  </div>
  <div>
    <label>"What it involves" <textarea value={edit @wording.description}></textarea></label>
  </div>
}
