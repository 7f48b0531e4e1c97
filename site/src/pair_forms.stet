// The dialogs for forbidding a pair, and for changing or removing one.
import calls
import editing { Draft }
import widgets/dialog
import ../../src/conflicts { Pair }
import ../../src/duties { ListedDuty }
import ../../src/pairs { ListedPair }
import ../../src/state { Concern, Risk }
import ./duty_parts { areas_of }
import ./pair_parts { PairLabel, pair_title, risk_label }
import ./parts { FormButtons, FormDialog, fixed_key }

pub view NewPairDialog(duties: List<ListedDuty>, chosen: Pair?, on.close) {
  var draft = Draft.of(Concern { risk: :high })

  <FormDialog title="New forbidden pair" on.close={on.close()}>
    <form
      edits={edit @draft}
      key={fixed_key}
      on.submit={
        await Server.pairs.forbid(form)
        on.close()
      }
    >
      <DutySelect
        label="Whoever does this"
        duties={duties}
        name="one"
        value={chosen?.first else ""}
      />
      <DutySelect
        label="must not also do this"
        duties={duties}
        name="other"
        value={chosen?.second else ""}
      />
      <ConcernFields concern={edit @draft}/>
      <FormButtons submit="Forbid" on.cancel={on.close()}/>
    </form>
  </FormDialog>
}

view DutySelect(label: Str, duties: List<ListedDuty>, ...select) {
  live areas = areas_of(duties.map(duty => duty.wording))

  <label>
    {label}
    <select required ...>
      <option value="">"Choose a duty"</option>
      for area in @areas {
        <optgroup label={area}>
          for duty in duties if duty.wording.area == area {
            <option value={duty.id}>{duty.wording.name}</option>
          }
        </optgroup>
      }
    </select>
  </label>
}

pub view PairEditor(listed: ListedPair, on.close) {
  var draft = Draft.of(listed.concern)
  live decision = calls.deciding_on(listed)

  fn remove() {
    detail = "Anyone who holds both duties will no longer be listed as a case."
    if await dialog.confirm(
      "Stop forbidding this pair?",
      detail: detail,
      accept: "Remove",
      is_destructive: true,
    ) {
      await Server.pairs.remove(@decision.seen)
      await on.close()
    }
  }

  <FormDialog title="Forbidden pair" on.close={on.close()}>
    <form
      edits={edit @draft}
      key={listed.pair.ids}
      on.submit={
        await Server.pairs.update(listed.pair.ids, form)
        on.close()
      }
    >
      <PairLabel pair={listed.pair}/>
      <ConcernFields concern={edit @draft}/>
      <FormButtons submit="Save" on.cancel={on.close()}>
        <button type="button" class="ghost danger aside" on.click={await remove()}>
          "Remove pair"
        </button>
      </FormButtons>
    </form>
  </FormDialog>
}

view ConcernFields(edit concern: Draft<Concern>) {
  <label>
    "Level of risk"
    <select value={edit @concern.risk}>
      for risk in Risk.all { <option value={risk}>{risk_label(risk)}</option> }
    </select>
  </label>
  <div><label>"What could go wrong" <textarea value={edit @concern.harm}></textarea></label></div>
}
