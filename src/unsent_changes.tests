// What a form says of whether the answers on its screen have been sent.
import test_tabs { BrowserTab, css }
import server/scenarios { wait }
import ./cases
import ./forms
import ./main { play }
import ./office { hired, standard_office }

// Whether the form says so at the top, and whether it does beside its button.
fn says_unsent(tab: BrowserTab) -> (Bool, Bool) {
  says = ["main > .alert", ".send-bar"].map(
    place => tab.texts(css(place)).any(it => it.contains("unsent changes"))
  )
  (says[0], says[1])
}

fn says_sent(tab: BrowserTab) -> Bool {
  ["You sent this", "has been sent"].any(words => tab.screen().contains(words))
}

test "a tick is called unsent until it's sent or taken back, also in a new tab"
    with scenarios, test_tabs {
  play(() => {
    (ida, ann) = (standard_office(), hired("Ann").client)
    first_tab = ann.open_tab("/")
    first_tab.click("Prepare refunds")
    first_tab.click("Send my form")
    expect first_tab.is_visible("Thank you. Your form has been sent.")
    first_tab.click("Approve refunds")
    expect says_unsent(first_tab) == (true, true) and not says_sent(first_tab)
    wait(1s)
    first_tab.close()

    tab = ann.open_tab("/")
    expect tab.is_checked("Approve refunds") and ida.send(Server.cases.list()).is_empty()
    expect says_unsent(tab) == (true, true) and not says_sent(tab)
    tab.click("Approve refunds")
    expect tab.is_visible("You sent this on Mar 1, 2027. If your work changes, send it again.")
    expect says_unsent(tab) == (false, false)

    tab.click("Approve refunds")
    tab.click("Send my form")
    expect says_unsent(tab) == (false, false) and says_sent(tab)
    expect ida.send(Server.cases.list()).size == 1
  })
}

type Part = note | long_note | main_stand_in | half_a_name | taker

test "a change to any part is called unsent, beside the warning of a new round"
    with scenarios, test_tabs {
  play(() => {
    (ida, ann, bo, _) = (standard_office(), hired("Ann"), hired("Bo"), hired("Cy"))
    ann.answers(["Prepare refunds"], stand_in: bo)
    tab = ann.client.open_tab("/my-form")
    match each(Part.all) {
      :note => tab.type("Note", "Only on Fridays")
      :long_note => tab.paste("Note", "x".repeat(1_001))
      :main_stand_in => tab.type("Main stand-in", "Cy")
      :half_a_name => tab.type("Main stand-in", "C")
      :taker => {
        tab.click("Hand some duties to someone else")
        tab.click("Hand Prepare refunds to someone else")
        tab.type("Stand-in for Prepare refunds", "Cy")
      }
    }

    expect says_unsent(tab) == (true, true) and not says_sent(tab)
    ida.send(Server.forms.ask_again())
    wait(5s)
    expect says_unsent(tab) == (true, true) and not says_sent(tab)
    expect tab.has_text(css("main > .alert"), "The questionnaire has been updated")
  })
}
