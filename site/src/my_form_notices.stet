// What a form says of whether it's been sent, at its top and beside its button.
import icons { Icon }
import locale
import ../../src/my_form { MyForm }

// There's always one notice, so that the first tick doesn't move the duties under the pointer.
pub view StatusNotice(saved: MyForm, has_unsent_changes: Bool) {
  live warning = why_send_again(saved)

  <p
    class="alert"
    class.success={saved.status is :up_to_date and not has_unsent_changes}
    class.warning={@warning is not none or has_unsent_changes}
  >
    <span class="two-lines">
      if has_unsent_changes {
        <strong>
          "Your form has unsent changes. The auditors won't see them until you send it."
        </strong>
        if @warning is some(words) { {words} }
      } else {
        {@warning else when_sent(saved)}
      }
    </span>
  </p>
}

fn why_send_again(saved: MyForm) -> Text? {
  match saved.status {
    :stand_in_left =>
      "{who_has_left(saved)} Name another if there is one, and send your form again."
    :out_of_date => "The questionnaire has been updated since you sent it on {locale.moment_date(try saved.sent_at)}. Look it over, and send it again."
    :up_to_date | :not_sent => none
  }
}

fn who_has_left(saved: MyForm) -> Text {
  duties = saved.questions.filter(it => it.has_lost_stand_in).map(it => "“{it.wording.name}”")
  if duties.is_empty() { return "Your main stand-in has left the office." }
  also = if saved.has_lost_main_stand_in { " So has your main stand-in." } else { "" }
  "Whoever you chose for {locale.list(duties)} has left the office.{also}"
}

fn when_sent(saved: MyForm) -> Text {
  sent_at = saved.sent_at else return "You haven't sent your form yet."
  "You sent this on {locale.moment_date(sent_at)}. If your work changes, send it again."
}

pub view SendBar(tick_count: Int, has_unsent_changes: Bool, was_just_sent: Bool) {
  <footer class="send-bar">
    <output>"{tick_count.with_noun("duty", "duties")} ticked"</output>

    // A toast would go on saying that the form has been sent after the next tick.
    <p role="status">
      if has_unsent_changes {
        <span class="status warning">"You have unsent changes."</span>
      } else if was_just_sent {
        <span class="status success">"Thank you. Your form has been sent."</span>
      }
    </p>
    <button class="primary"><Icon name={icons.send}/>"Send my form"</button>
  </footer>
}
