// What a form says of whether the answers on its screen have been sent.
import calls { Seen }
import test_tabs { BrowserTab, css, role }
import server/scenarios { TestClient, wait }
import ./cases
import ./forms
import ./main { play }
import ./named { Named }
import ./office {
  Worker, add_duty, assess, hired, listed_duty, prepare, retire, signed_in, standard_office,
}
import ./people

// Whether the form says so at the top, and whether it does beside its button.
fn says_unsent(tab: BrowserTab) -> (Bool, Bool) {
  says = ["main > .alert", ".send-bar"].map(
    place => tab.texts(css(place)).any(it => it.contains("unsent changes"))
  )
  (says[0], says[1])
}

fn says_sent(tab: BrowserTab) -> Bool {
  ["You sent this", "has been sent"].any(words => tab.screen().contains(words))
}

test "a tick is called unsent until it's sent or taken back, also in a new tab"
    with scenarios, test_tabs {
  play(() => {
    (ida, ann) = (standard_office(), hired("Ann").client)
    first_tab = ann.open_tab("/")
    first_tab.click("Prepare refunds")
    first_tab.click("Send my form")
    expect first_tab.is_visible("Thank you. Your form has been sent.")
    first_tab.click("Approve refunds")
    expect says_unsent(first_tab) == (true, true) and not says_sent(first_tab)
    wait(1s)
    first_tab.close()

    tab = ann.open_tab("/")
    expect tab.is_checked("Approve refunds") and ida.send(Server.cases.list()).is_empty()
    expect says_unsent(tab) == (true, true) and not says_sent(tab)
    tab.click("Approve refunds")
    expect tab.is_visible("You sent this on Mar 1, 2027. If your work changes, send it again.")
    expect says_unsent(tab) == (false, false)

    tab.click("Approve refunds")
    tab.click("Send my form")
    expect says_unsent(tab) == (false, false) and says_sent(tab)
    expect ida.send(Server.cases.list()).size == 1
  })
}

type Part = note | long_note | main_stand_in | half_a_name | taker

test "a change to any part is called unsent, beside the warning of a new round"
    with scenarios, test_tabs {
  play(() => {
    (ida, ann, bo, _) = (standard_office(), hired("Ann"), hired("Bo"), hired("Cy"))
    ann.answers(["Prepare refunds"], stand_in: bo)
    tab = ann.client.open_tab("/my-form")
    match each(Part.all) {
      :note => tab.type("Note", "Only on Fridays")
      :long_note => tab.paste("Note", "x".repeat(1_001))
      :main_stand_in => tab.type("Main stand-in", "Cy")
      :half_a_name => tab.type("Main stand-in", "C")
      :taker => {
        tab.click("Hand some duties to someone else")
        tab.click("Hand Prepare refunds to someone else")
        tab.type("Stand-in for Prepare refunds", "Cy")
      }
    }

    expect says_unsent(tab) == (true, true) and not says_sent(tab)
    ida.send(Server.forms.ask_again())
    wait(5s)
    expect says_unsent(tab) == (true, true) and not says_sent(tab)
    expect tab.has_text(css("main > .alert"), "The questionnaire has been updated")
  })
}

test "with half a name in two fields, a form is called unsent until both are put back"
    with scenarios, test_tabs {
  play(() => {
    (_, jo, ann, bo) = (standard_office(), hired("Jo", role: :auditor), hired("Ann"), hired("Bo"))
    jo.answers([assess], stand_in: ann, handed: [(assess, bo)])
    tab = jo.client.open_tab("/my-form")
    tab.type("Main stand-in", "A")
    tab.type("Stand-in for Assess tax", "B")
    tab.type("Main stand-in", "Ann")
    expect says_unsent(tab) == (true, true) and not says_sent(tab)
    tab.type("Stand-in for Assess tax", "Bo")
    expect tab.is_visible("You sent this on Mar 1, 2027. If your work changes, send it again.")
    expect says_unsent(tab) == (false, false)
  })
}

test "half a name stops being a change when its field goes" with scenarios, test_tabs {
  play(() => {
    (_, ann, bo) = (standard_office(), hired("Ann"), hired("Bo"))
    ann.answers([assess], handed: [(assess, bo)])
    tab = ann.client.open_tab("/my-form")
    tab.type("Stand-in for Assess tax", "B")
    tab.press("escape")
    expect says_unsent(tab) == (true, true)
    for _ in 0..2 { tab.click(role(:checkbox, assess)) }
    expect tab.value("Stand-in for Assess tax") == "Bo" and says_unsent(tab) == (false, false)
  })
}

test "on a laptop, a tick moves no duty, and a quick correction is sent" with scenarios, test_tabs {
  play(() => {
    (ida, bo) = (standard_office(), hired("Bo").client)
    tab = bo.open_tab("/my-form")
    tab.resize(1366, 650)
    expect tab.is_visible("You haven't sent your form yet.")
    place = tab.bounding_box("Approve refunds")
    tab.click("Prepare refunds")
    expect tab.bounding_box("Approve refunds") == place
    tab.click("Send my form")
    tab.click("Approve refunds")
    tab.click("Send my form")
    expect ida.send(Server.cases.list()).size == 1
  })
}

// ## Whatever is done to a form

// A form as a person reads it. `handed` is by duty, and a stand-in who is nobody is blank.
data Reading { ticks: List<Text>, stand_in: Text, handed: Map<Text, Text>, note: Text }

fn on_screen(tab: BrowserTab) -> Reading {
  ticks = tab.texts(css(".duty:has(:checked) strong")).map(it => Text(it.cut(' ').0))
  handed = ticks.filter(duty => tab.is_visible("Stand-in for {duty}"))
  Reading {
    ticks,
    stand_in: tab.value("Main stand-in"),
    handed: Map.of(handed, duty => (duty, tab.value("Stand-in for {duty}"))),
    note: tab.value("Note"),
  }
}

// Gives what the auditor has, apart from retired duties and stand-ins who have left.
fn received(form: forms.SentForm?) -> Reading {
  duties = (form?.duties else []).filter(it => not it.is_retired)
  Reading {
    ticks: duties.map(it => it.name),
    stand_in: name_of(form?.stand_in),
    handed: Map.of(duties.filter(it => it.is_handed), it => (it.name, name_of(it.stand_in))),
    note: form?.note else "",
  }
}

fn name_of(stand_in: Named?) -> Text {
  if stand_in is some(person) and not person.has_left { person.name } else { "" }
}

table Duty | title: Str {
  prepare  | "Prepare"
  file     | "File"
}

table Typed   | text: Str {
  nothing     | ""
  bo          | "Bo"
  cy          | "Cy"
  half_a_name | "C"
}

type Step =
  | tick(Duty)
  | hand_on(Duty)
  | name_taker(Duty, Typed)
  | name_main_stand_in(Typed)
  | write_note(Typed)
  | escape
  | send
  | send_while_offline
  | send_from_a_phone(Duty)
  | reload
  | new_round
  | retire(Duty)
  | bo_leaves

type Steps = List<Step> where it.size <= 12

data Desk { tab: BrowserTab, ida: TestClient, ann: Worker, bo: Worker }

fn Desk.take_step(self, step: Step) {
  match step {
    :tick(duty) => if @tab.is_visible(role(:checkbox, duty.title)) {
      @tab.click(role(:checkbox, duty.title))
    }
    :hand_on(duty) => if on_screen(@tab).ticks.has(duty.title) {
      box = "Hand {duty.title} to someone else"
      if not @tab.is_visible(box) { @tab.click("Hand some duties to someone else") }
      @tab.click(box)
    }
    :name_taker(duty, typed) => if on_screen(@tab).handed.has(duty.title) {
      @tab.type("Stand-in for {duty.title}", typed.text)
    }
    :name_main_stand_in(typed) => @tab.type("Main stand-in", typed.text)
    :write_note(typed) => @tab.type("Note", typed.text)
    :escape => for _ in 0..2 { @tab.press("escape") }
    :send => @tab.click("Send my form")
    :send_while_offline => {
      @tab.set_network(:offline)
      @tab.click("Send my form")
      wait(40s)
      @tab.set_network(:ok)
    }
    :send_from_a_phone(duty) => if not listed_duty(@ida, duty.title).is_retired {
      @ann.answers([duty.title])
    }
    :reload => @tab.reload()
    :new_round => @ida.send(Server.forms.ask_again())
    :retire(duty) => retire(@ida, duty.title)
    :bo_leaves => @ida.send(Server.people.set_disabled(@bo.id, true))
  }

  // This closes the field's list, which could cover what's clicked next.
  if step is :name_taker(_, _) | :name_main_stand_in(_) { @tab.press("escape") }
  wait(3s)
}

fn check_every_step(has_sent_one: Bool, steps: [Step]) {
  (ida, ann, bo, cy) = (signed_in("admin"), hired("Ann"), hired("Bo"), hired("Cy"))
  for title in ["Prepare", "File", "Stamp"] { _ = add_duty(ida, title) }
  if has_sent_one {
    ann.answers(["Prepare", "File"], stand_in: bo, handed: [("File", cy)])
  }

  tab = ann.client.open_tab("/my-form")
  for step in steps {
    Desk { tab, ida, ann, bo }.take_step(step)
    history = ida.send(Server.forms.history(ann.id))
    differs = on_screen(tab) != received(history.latest)
    expect says_unsent(tab) == (differs, differs)
    expect says_sent(tab) == (not differs and history.status is :up_to_date)
    expect tab.screen().contains("has been updated") == (history.status is :out_of_date)
    expect tab.screen().contains("has left the office") == (history.status is :stand_in_left)
  }
}

test "a form is called unsent just when its screen differs from what the auditor has" (
  has_sent_one: Bool,
  steps: Steps,
) with scenarios, test_tabs {
  set_time_limit(5m)
  play(() => check_every_step(has_sent_one, steps))
}
