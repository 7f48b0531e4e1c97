// The questionnaire, as the person who answers it sees it.
import calls
import drafts
import editing { Draft }
import icons { Icon }
import locale
import text_search
import widgets/combobox { Option }
import widgets/toasts
import ../../src/my_form { Answers, Colleague, MyForm, Question }
import ./duty_forms { areas_of }
import ./layout { Shell }
import ./parts { Heading }

view MyFormScreen() at "/my-form" in Shell {
  live saved = await Server.my_form.get()
  live colleagues = await Server.my_form.colleagues()

  <main class="flow questionnaire">
    <Heading
      title="Your form"
      about="Only you and the internal auditors can read it, and only you can change it."
    />
    if @saved.questions.is_empty() {
      <p class="empty">
        "There's nothing to answer yet. The auditor is still listing the office's duties."
      </p>
    } else {
      <StatusNotice saved={@saved}/>
      <AnswerForm saved={@saved} colleagues={@colleagues}/>
    }
  </main>
}

view StatusNotice(saved: MyForm) {
  sent = locale.moment_date(saved.sent_at else return)

  <p
    class="alert"
    class.success={saved.status is :up_to_date}
    class.warning={saved.status is not :up_to_date}
  >
    match saved.status {
      :stand_in_left => "Your stand-in has left the office. Name another if there is one, and send your form again."
      :out_of_date => "The questionnaire has been updated since you sent it on {sent}. Look it over, and send it again."
      :up_to_date | :not_sent => "You sent this on {sent}. If your work changes, send it again."
    }
  </p>
}

view AnswerForm(saved: MyForm, colleagues: List<Colleague>) {
  var draft = Draft.of(saved.answers)
  live edition = calls.deciding_on(saved.edition)
  live ticked = saved.questions.count(question => @draft.duties.value()?.has(question.id) == true)

  <form
    edits={edit @draft}
    key={1}
    on.submit={
      await Server.my_form.send(@edition.seen, form)
      toasts.show("Thank you. Your form has been sent.", kind: :success)
    }
  >
    <section class="step">
      <h2>"Which duties do you perform?"</h2>
      <p class="muted">
        "Tick your own work, even if you seldom do it. Leave out what you do only while covering for someone."
      </p>
      for area in areas_of(saved.questions.map(question => question.wording)) {
        <fieldset class="duties">
          <legend>{area}</legend>
          for question in saved.questions if question.wording.area == area {
            <DutyBox question={question} answers={edit @draft}/>
          }
        </fieldset>
      }
    </section>
    <section class="step">
      <h2>"Who stands in when you're away?"</h2>
      <p class="muted">
        "Name the colleague who takes over your duties. Leave this blank if nobody does."
      </p>
      <StandInField answers={edit @draft} colleagues={colleagues}/>
    </section>
    <section class="step">
      <h2>"Anything else the auditor should know?"</h2>
      <div>
        <textarea
          aria-label="Note"
          placeholder="For example, a duty that isn't listed"
          value={edit @draft.note}
        ></textarea>
      </div>
    </section>
    <drafts.Autosave name="my form"/>
    <footer class="send-bar">
      <output>"{@ticked.with_noun("duty", "duties")} ticked"</output>
      <button class="primary"><Icon name={icons.send}/>"Send my form"</button>
    </footer>
  </form>
}

view DutyBox(question: Question, edit answers: Draft<Answers>) {
  <label class="duty">
    <input
      type="checkbox"
      aria-label={question.wording.name}
      value={question.id}
      checked={edit @answers.duties}
    />
    <span class="two-lines">
      <strong>
        {question.wording.name} if question.is_new {
          " " <span class="badge warning">"New or reworded"</span>
        }
      </strong>
      <small>{question.wording.description}</small>
    </span>
  </label>
}

view StandInField(edit answers: Draft<Answers>, colleagues: List<Colleague>) {
  var search = ""
  live everyone = options_for(colleagues)
  live matching = @everyone.filter(option => text_search.contains(option.label, @search))

  <div class="stand-in">
    <combobox.SelectField
      aria-label="Stand-in"
      placeholder="Nobody"
      value={edit @answers.stand_in}
      options={@matching.first_items(100)}
      saved={@everyone.first_where(option => option.value == @answers.stand_in.value())}
      not_an_option="Choose a colleague from the list, or leave this blank."
      on.search={@search = value}
    />
  </div>
}

fn options_for(colleagues: [Colleague]) -> List<Option> {
  var options =
    colleagues.map(colleague => Option { value: colleague.id, label: colleague.profile.name })
  locale.sort_by(edit options, option => option.label)
  options
}
