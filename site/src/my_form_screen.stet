// The questionnaire, as the person who answers it sees it.
import calls
import drafts
import editing { Draft }
import ../../src/my_form { Colleague, MyForm }
import ./layout { Shell }
import ./my_form_notices { SendBar, StatusNotice }
import ./my_form_steps { DutiesStep, NoteStep, StandInsStep }
import ./parts { Heading, fixed_key }
import ./unsent_changes { unsent_changes }

view MyFormScreen() at "/my-form" in Shell {
  live saved = await Server.my_form.get()
  live colleagues = await Server.my_form.colleagues()

  <main class="flow questionnaire">
    <Heading
      title="Your form"
      about="Only you and the internal auditors can read it, and only you can change it."
    />
    if @saved.questions.is_empty() {
      <p class="empty">
        "There's nothing to answer yet. The auditor is still listing the office's duties."
      </p>
    } else {
      <AnswerForm saved={@saved} colleagues={@colleagues}/>
    }
  </main>
}

view AnswerForm(saved: MyForm, colleagues: List<Colleague>) {
  var draft = Draft.of(saved.answers)
  var was_accepted = false
  live edition = calls.deciding_on(saved.edition)
  live ticked = saved.questions.filter(question => @draft.duties.value()?.has(question.id) == true)
  live unsent = unsent_changes(@draft.value(), saved)

  <StatusNotice saved={saved} has_unsent_changes={@unsent.are_any}/>

  // Without autocomplete="off", the browser keeps the answers in its history for the next person.
  <form
    edits={edit @draft}
    key={fixed_key}
    autocomplete="off"
    on.submit={
      @was_accepted = false
      await Server.my_form.send(@edition.seen, form)
      @was_accepted = true
    }
  >
    <DutiesStep questions={saved.questions} answers={edit @draft}/>
    <StandInsStep ticked={@ticked} colleagues={colleagues} answers={edit @draft} unsent={@unsent}/>
    <NoteStep answers={edit @draft}/>
    <drafts.Autosave name="my form"/>
    <SendBar
      tick_count={@ticked.size}
      has_unsent_changes={@unsent.are_any}
      was_just_sent={@was_accepted and saved.status is :up_to_date}
    />
  </form>
}
