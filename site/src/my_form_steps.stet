// The three steps of the questionnaire, each of which edits its part of the draft.
import editing { Draft }
import locale
import text_search
import widgets/combobox { Option }
import ../../src/my_form { Answers, Colleague, Handover, Question }
import ./duty_parts { areas_of }
import ./unsent_changes { unsent_changes }

// ## Duties

pub view DutiesStep(questions: List<Question>, edit answers: Draft<Answers>) {
  <section class="step">
    <h2>"Which duties do you perform?"</h2>
    <p class="muted">
      "Tick your own work, even if you seldom do it. Leave out what you do only while covering for someone."
    </p>
    for area in areas_of(questions.map(question => question.wording)) {
      <fieldset class="duties">
        <legend>{area}</legend>
        for question in questions if question.wording.area == area {
          <DutyBox question={question} answers={edit @answers}/>
        }
      </fieldset>
    }
  </section>
}

view DutyBox(question: Question, edit answers: Draft<Answers>) {
  <label class="duty">
    <input
      type="checkbox"
      aria-label={question.wording.name}
      value={question.id}
      checked={edit @answers.duties}
    />
    <span class="two-lines">
      <strong>
        {question.wording.name} if question.is_new {
          " " <span class="badge warning">"New or reworded"</span>
        }
      </strong>
      <small>{question.wording.description}</small>
    </span>
  </label>
}

// ## Stand-ins

pub view StandInsStep(
  ticked: List<Question>,
  colleagues: List<Colleague>,
  edit answers: Draft<Answers>,
  unsent: unsent_changes,
) {
  live everyone = options_for(colleagues)

  <section class="step">
    <h2>"Who stands in when you're away?"</h2>
    <p class="muted">
      "Name your main stand-in, or leave this blank if you have none. They take each duty that you've ticked, unless you hand it to someone else."
    </p>
    <StandInField
      label="Main stand-in"
      chosen={edit @answers.stand_in}
      everyone={@everyone}
      unsent={unsent}
    />
    if not ticked.is_empty() {
      <SplitCover
        ticked={ticked}
        handed={edit @answers.handed}
        everyone={@everyone}
        unsent={unsent}
      />
    }
  </section>
}

fn options_for(colleagues: [Colleague]) -> List<Option> {
  var options =
    colleagues.map(colleague => Option { value: colleague.id, label: colleague.profile.name })
  locale.sort_by(edit options, option => option.label)
  options
}

// This is folded away until something is handed on, and stays open if that is then taken back.
view SplitCover(
  ticked: List<Question>,
  edit handed: Draft<List<Handover>>,
  everyone: List<Option>,
  unsent: unsent_changes,
) {
  var was_changed = false

  <details
    class="split-cover"
    open={@was_changed or not @handed.is_empty()}
    on.change={@was_changed = true}
  >
    <summary>"Hand some duties to someone else"</summary>
    <p class="muted">
      "Choose each duty that your main stand-in doesn't take, and name who does. Leave the name blank if nobody does."
    </p>
    for question in ticked {
      <HandoverRow question={question} handed={edit @handed} everyone={everyone} unsent={unsent}/>
    }
  </details>
}

view HandoverRow(
  question: Question,
  edit handed: Draft<List<Handover>>,
  everyone: List<Option>,
  unsent: unsent_changes,
) {
  live name = question.wording.name
  live position = @handed.find_where(it => it.duty_id.value() == question.id)

  fn set_handed(is_handed: Bool) {
    @handed.retain(it => it.duty_id.value() != question.id)
    if is_handed {
      @handed.push(Draft.of(Handover { duty_id: question.id, stand_in: none }))
    }
  }

  <div class="duty-cover">
    <label>
      <input
        type="checkbox"
        aria-label="Hand {@name} to someone else"
        checked={@position is not none}
        on.change={set_handed(checked)}
      />
      <span>
        {@name} if question.has_lost_stand_in {
          " " <span class="badge warning">"Stand-in has left"</span>
        }
      </span>
    </label>
    if @position is some(i) {
      <StandInField
        label="Stand-in for {@name}"
        chosen={edit @handed[i].stand_in}
        everyone={everyone}
        unsent={unsent}
      />
    } else {
      <span class="muted">"Goes to your main stand-in"</span>
    }
  </div>
}

view StandInField(
  label: Str,
  edit chosen: Draft<Text?>,
  everyone: List<Option>,
  unsent: unsent_changes,
) {
  var search = ""
  live matching = everyone.filter(option => text_search.contains(option.label, @search))
  live named = everyone.first_where(option => option.value == @chosen.value())
  live is_unfinished =
    not @search.is_blank() and not text_search.equals_no_case(@search, @named?.label else "")

  task report_unfinished_name {
    run while @is_unfinished

    unsent.begin_name()
    on_exit(() => unsent.end_name())

    // This keeps the task running, so that it only exits once the name is finished or the field
    // goes.
    await until false
  }

  <div class="stand-in">
    <combobox.SelectField
      aria-label={label}
      placeholder="Nobody"
      value={edit @chosen}
      options={@matching.first_items(100)}
      saved={@named}
      not_an_option="Choose a colleague from the list, or leave this blank."
      on.search={@search = value}
    />
  </div>
}

// ## The note

pub view NoteStep(edit answers: Draft<Answers>) {
  <section class="step">
    <h2>"Anything else the auditor should know?"</h2>
    <div>
      <textarea
        aria-label="Note"
        placeholder="For example, a duty that isn't listed"
        value={edit @answers.note}
      ></textarea>
    </div>
  </section>
}
