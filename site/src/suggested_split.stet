// Who could take each of an absent person's duties, beside who takes it today.
import fields
import extra/data_table { column }
import ../../src/absences { Suggestion }
import ../../src/suggestion { Proposal }
import ./person_parts { PersonLink }

// `name` is the absent person's.
pub view SuggestedSplit(suggestion: Suggestion, name: Str) {
  if suggestion is :not_needed { return }

  <section class="suggestion">
    <h2>"A suggested split"</h2>
    if suggestion is :split(proposals) {
      <p class="muted">
        "This gives nobody a forbidden pair, and uses only forms that are up to date. It saves nothing, and only auditors can see it."
      </p>
      <Proposals proposals={proposals}/>
    } else {
      <p class="muted">
        "{name}'s form is out of date, so nothing is suggested until they send it again."
      </p>
    }
  </section>
}

data ProposalRow { proposal: Proposal }

ProposalRow is fields.Fields

view Proposals(proposals: List<Proposal>) {
  live rows = proposals.map(proposal => ProposalRow { proposal })
  live columns = [
    column("proposal.duty.name", "Duty", cell_class: "wrap"),
    column("on_form", "On the form", has_data: false),
    column("suggested", "Suggested", cell_class: "wrap", has_data: false),
  ]
  live table = data_table.table(@rows, row => row.proposal.duty.id, @columns)

  <data_table.Table table={@table} label="Suggested split">
    view cell(row, field) {
      Proposal { duty, on_form, suggested } = row.proposal
      match field {
        "on_form" => "{on_form?.name else "Nobody"}"
        "suggested" => {
          if suggested is some(person) {
            <PersonLink person={person}/>
          } else {
            <span class="status warning">"Nobody safe was found"</span>
          }
          if suggested?.id != on_form?.id { " " <span class="badge primary">"Differs"</span> }
        }
        else => "{duty.name}"
      }
    }
  </data_table.Table>
  if @table.page_count > 1 {
    <data_table.Footer table={@table} label="Pages of the suggestion"/>
  }
}
