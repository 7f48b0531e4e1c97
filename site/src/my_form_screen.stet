// The questionnaire, as the person who answers it sees it.
import calls
import drafts
import editing { Draft }
import icons { Icon }
import locale
import text_search
import widgets/combobox { Option }
import ../../src/my_form { Answers, Colleague, Handover, MyForm, Question }
import ./duty_parts { areas_of }
import ./layout { Shell }
import ./parts { Heading }

view MyFormScreen() at "/my-form" in Shell {
  live saved = await Server.my_form.get()
  live colleagues = await Server.my_form.colleagues()

  <main class="flow questionnaire">
    <Heading
      title="Your form"
      about="Only you and the internal auditors can read it, and only you can change it."
    />
    if @saved.questions.is_empty() {
      <p class="empty">
        "There's nothing to answer yet. The auditor is still listing the office's duties."
      </p>
    } else {
      <AnswerForm saved={@saved} colleagues={@colleagues}/>
    }
  </main>
}

// There's always one notice, so that the first tick doesn't move the duties under the pointer.
view StatusNotice(saved: MyForm, has_unsent_changes: Bool) {
  live sent = saved.sent_at.map(at => locale.moment_date(at)) else ""

  <p
    class="alert"
    class.success={saved.status is :up_to_date and not has_unsent_changes}
    class.warning={saved.status is :stand_in_left | :out_of_date or has_unsent_changes}
  >
    <span class="two-lines">
      if has_unsent_changes {
        <strong>
          "Your form has unsent changes. The auditors won't see them until you send it."
        </strong>
      }
      match saved.status {
        :stand_in_left => "{who_has_left(saved)} Name another if there is one, and send your form again."
        :out_of_date => "The questionnaire has been updated since you sent it on {@sent}. Look it over, and send it again."
        :up_to_date | :not_sent if has_unsent_changes => {}
        :up_to_date => "You sent this on {@sent}. If your work changes, send it again."
        :not_sent => "You haven't sent your form yet."
      }
    </span>
  </p>
}

fn who_has_left(saved: MyForm) -> Text {
  duties = saved.questions.filter(it => it.has_lost_stand_in).map(it => "“{it.wording.name}”")
  if duties.is_empty() { return "Your main stand-in has left the office." }
  also = if saved.has_lost_main_stand_in { " So has your main stand-in." } else { "" }
  "Whoever you chose for {locale.list(duties)} has left the office.{also}"
}

// How many stand-ins' fields have words that aren't a colleague's name, which the draft never gets.
var unfinished_names = 0

// Leaves out what makes no difference on the screen: the order of the ticks, a retired duty, and
// the choice for one that isn't ticked.
fn as_shown(answers: Answers, questions: [Question]) -> Answers {
  duties = questions.map(it => it.id).filter(id => answers.duties.has(id))
  handed = duties.filter_map(id => answers.handed.first_where(it => it.duty_id == id))
  Answers { ..answers, duties, handed }
}

view AnswerForm(saved: MyForm, colleagues: List<Colleague>) {
  var draft = Draft.of(saved.answers)
  live edition = calls.deciding_on(saved.edition)
  live everyone = options_for(colleagues)
  live ticked = saved.questions.filter(question => @draft.duties.value()?.has(question.id) == true)
  live has_unsent_changes = @unfinished_names > 0
    or @draft.value().map(it => as_shown(it, saved.questions))
      != as_shown(saved.answers, saved.questions)
  var was_accepted = false

  <StatusNotice saved={saved} has_unsent_changes={@has_unsent_changes}/>

  // Without autocomplete="off", the browser keeps the answers in its history for the next person.
  <form
    edits={edit @draft}
    key={1}
    autocomplete="off"
    on.submit={
      @was_accepted = false
      await Server.my_form.send(@edition.seen, form)
      @was_accepted = true
    }
  >
    <section class="step">
      <h2>"Which duties do you perform?"</h2>
      <p class="muted">
        "Tick your own work, even if you seldom do it. Leave out what you do only while covering for someone."
      </p>
      for area in areas_of(saved.questions.map(question => question.wording)) {
        <fieldset class="duties">
          <legend>{area}</legend>
          for question in saved.questions if question.wording.area == area {
            <DutyBox question={question} answers={edit @draft}/>
          }
        </fieldset>
      }
    </section>
    <section class="step">
      <h2>"Who stands in when you're away?"</h2>
      <p class="muted">
        "Name your main stand-in, or leave this blank if you have none. They take each duty that you've ticked, unless you hand it to someone else."
      </p>
      <StandInField label="Main stand-in" chosen={edit @draft.stand_in} everyone={@everyone}/>
      if not @ticked.is_empty() {
        <SplitCover ticked={@ticked} handed={edit @draft.handed} everyone={@everyone}/>
      }
    </section>
    <section class="step">
      <h2>"Anything else the auditor should know?"</h2>
      <div>
        <textarea
          aria-label="Note"
          placeholder="For example, a duty that isn't listed"
          value={edit @draft.note}
        ></textarea>
      </div>
    </section>
    <drafts.Autosave name="my form"/>
    <footer class="send-bar">
      <output>"{@ticked.size.with_noun("duty", "duties")} ticked"</output>

      // A toast would go on saying that the form has been sent after the next tick.
      <p role="status">
        if @has_unsent_changes {
          <span class="status warning">"You have unsent changes."</span>
        } else if @was_accepted and saved.status is :up_to_date {
          <span class="status success">"Thank you. Your form has been sent."</span>
        }
      </p>
      <button class="primary"><Icon name={icons.send}/>"Send my form"</button>
    </footer>
  </form>
}

view DutyBox(question: Question, edit answers: Draft<Answers>) {
  <label class="duty">
    <input
      type="checkbox"
      aria-label={question.wording.name}
      value={question.id}
      checked={edit @answers.duties}
    />
    <span class="two-lines">
      <strong>
        {question.wording.name} if question.is_new {
          " " <span class="badge warning">"New or reworded"</span>
        }
      </strong>
      <small>{question.wording.description}</small>
    </span>
  </label>
}

// This is folded away until something is handed on, and stays open if that is then taken back.
view SplitCover(
  ticked: List<Question>,
  edit handed: Draft<List<Handover>>,
  everyone: List<Option>,
) {
  var was_changed = false

  <details
    class="split-cover"
    open={@was_changed or not @handed.is_empty()}
    on.change={@was_changed = true}
  >
    <summary>"Hand some duties to someone else"</summary>
    <p class="muted">
      "Choose each duty that your main stand-in doesn't take, and name who does. Leave the name blank if nobody does."
    </p>
    for question in ticked {
      <HandoverRow question={question} handed={edit @handed} everyone={everyone}/>
    }
  </details>
}

view HandoverRow(question: Question, edit handed: Draft<List<Handover>>, everyone: List<Option>) {
  live name = question.wording.name
  live position = @handed.find_where(it => it.duty_id.value() == question.id)

  fn set_handed(is_handed: Bool) {
    @handed.retain(it => it.duty_id.value() != question.id)
    if is_handed {
      @handed.push(Draft.of(Handover { duty_id: question.id, stand_in: none }))
    }
  }

  <div class="duty-cover">
    <label>
      <input
        type="checkbox"
        aria-label="Hand {@name} to someone else"
        checked={@position is not none}
        on.change={set_handed(checked)}
      />
      <span>
        {@name} if question.has_lost_stand_in {
          " " <span class="badge warning">"Stand-in has left"</span>
        }
      </span>
    </label>
    if @position is some(i) {
      <StandInField
        label="Stand-in for {@name}"
        chosen={edit @handed[i].stand_in}
        everyone={everyone}
      />
    } else {
      <span class="muted">"Goes to your main stand-in"</span>
    }
  </div>
}

view StandInField(label: Str, edit chosen: Draft<Text?>, everyone: List<Option>) {
  var search = ""
  live matching = everyone.filter(option => text_search.contains(option.label, @search))
  live named = everyone.first_where(option => option.value == @chosen.value())
  live is_unfinished =
    not @search.is_blank() and not text_search.equals_no_case(@search, @named?.label else "")

  task count_while_unfinished {
    run while @is_unfinished

    @unfinished_names += 1
    on_exit(() => { @unfinished_names -= 1 })
    await until false
  }

  <div class="stand-in">
    <combobox.SelectField
      aria-label={label}
      placeholder="Nobody"
      value={edit @chosen}
      options={@matching.first_items(100)}
      saved={@named}
      not_an_option="Choose a colleague from the list, or leave this blank."
      on.search={@search = value}
    />
  </div>
}

fn options_for(colleagues: [Colleague]) -> List<Option> {
  var options =
    colleagues.map(colleague => Option { value: colleague.id, label: colleague.profile.name })
  locale.sort_by(edit options, option => option.label)
  options
}
