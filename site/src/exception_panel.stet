// The exceptions that one person has had for one pair, and the dialog for recording another.
import calls
import locale
import time { Date }
import widgets/dialog
import ../../src/cases { Case }
import ../../src/exceptions { CaseFile, ListedException }
import ./exception_parts { stage_label }
import ./pair_parts { PairLabel }
import ./parts { Field, FormButtons, FormDialog }

pub view ExceptionPanel(file: CaseFile) {
  <section>
    <h2>"Exceptions"</h2>
    if file.exceptions.is_empty() {
      <p class="muted">"None has been recorded for this person and this pair."</p>
    }
    if not file.may_decide {
      <p class="alert">"This is about you, so another auditor has to decide."</p>
    } else if file.case is some(case) {
      <Recorder case={case} today={file.today}/>
    }
    <ol class="timeline">
      for exception in file.exceptions {
        <ExceptionEntry exception={exception} may_decide={file.may_decide}/>
      }
    </ol>
  </section>
}

view ExceptionEntry(exception: ListedException, may_decide: Bool) {
  fn withdraw() {
    detail = "It will stop applying at once, and will stay in the register."
    if await dialog.confirm(
      "Withdraw this exception?",
      detail: detail,
      accept: "Withdraw it",
      is_destructive: true,
    ) {
      await Server.exceptions.withdraw(exception.id)
    }
  }

  <li>
    <div class="row">
      <strong>"Until {locale.date(exception.ends_on)}"</strong>
      <span class="badge" class.success={exception.stage is :in_force}>
        {stage_label(exception.stage)}
      </span>
      if may_decide and exception.stage is :in_force {
        <button class="small end" on.click={await withdraw()}>"Withdraw"</button>
      }
    </div>
    <p class="written">{exception.reason}</p>
    <small>
      "Recorded {locale.date(exception.recorded_on)} by {exception.recorded_by}."
      if exception.closed is some(closed) {
        " {stage_label(exception.stage)} {locale.date(closed.on)} by {closed.by}."
      }
    </small>
  </li>
}

view Recorder(case: Case, today: Date) {
  live decision = calls.deciding_on(case)
  live is_replacing = case.excepted_until is not none
  var is_open = false

  <p>
    <button class.primary={not @is_replacing} on.click={@is_open = true}>
      if @is_replacing { "Extend or replace" } else { "Record an exception" }
    </button>
  </p>
  if @is_open {
    <FormDialog title="Exception for {case.holder.name}" on.close={@is_open = false}>
      <form
        on.submit={
          await Server.exceptions.record(@decision.seen, form)
          @is_open = false
        }
      >
        <PairLabel pair={case.forbidden.pair}/>
        <p class="muted">
          "It covers {case.holder.name} for this pair however they come to hold it, every day or in anyone's absence. It covers nobody else."
          if case.excepted_until is some(last_day) {
            " It replaces the one that runs until {locale.date(last_day)}."
          }
        </p>
        <Field
          label="Last day that it applies"
          name="ends_on"
          type="date"
          min="{today}"
          required
          autofocus
        />
        <div>
          <label>
            "Reason, and what makes up for the risk"
            <textarea
              name="reason"
              required
              placeholder="For example, who checks this work afterward, and how often"
            ></textarea>
          </label>
        </div>
        <FormButtons submit="Record" on.cancel={@is_open = false}/>
      </form>
    </FormDialog>
  }
}
