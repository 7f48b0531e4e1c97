import calls { Edit, Seen }
import test_tabs { css }
import time
import server/scenarios { kill, move_clock, start }
import ./main { play }
import ./my_form { Answers }
import ./office {
  add_duty, assess, hired, post, receive, rename_duty, retire, rows, sample_office, standard_office,
}
import ./people

test "an auditor sees who has answered, and starts a new round" with scenarios, test_tabs {
  play(() => {
    office = sample_office()
    office.ida.send(Server.people.set_disabled(office.flo.id, true))
    tab = office.ida.open_tab("/forms")
    expect rows(tab) == [
      "Lead auditor Not sent",
      "Bo Diaz Refund supervisor Stand-in has left Mar 1, 2027 Nobody 1",
      "Ann Lee Refund clerk Up to date Mar 1, 2027 Bo Diaz 1",
      "Cy Okafor Cashier Up to date Mar 1, 2027 Di Novak 2",
      "Di Novak Accountant Up to date Mar 1, 2027 Nobody 1",
      "Ed Park Records officer Up to date Mar 1, 2027 Ann Lee 1",
      "Gus Adler Refund clerk Up to date Mar 1, 2027 Bo Diaz 2",
    ]
    expect tab.is_visible("5 of 7 up to date")

    tab.click("Start a new round")
    tab.click("Ask everyone")
    expect tab.is_visible("0 of 7 up to date")
    office.ann.answers(["Prepare refunds"], stand_in: office.bo)
    tab.reload()
    expect tab.is_visible("1 of 7 up to date")
  })
}

test "a form's history shows each change, and rewording a duty doesn't alter a tick"
    with scenarios, test_tabs {
  play(() => {
    office = sample_office()
    office.cy.answers(["Receive payments", "Post payments"], stand_in: office.di)
    office.cy.answers(["Receive payments", "Assess tax"])
    rename_duty(office.ida, "Assess tax", "Sign checks")

    tab = office.ida.open_tab("/forms")
    tab.click("Cy Okafor's form")
    expect tab.texts(css(".ticks li"))
      == ["Assess tax Since reworded as “Sign checks” to nobody", "Receive payments to nobody"]
    expect tab.texts(css(".timeline p")) == [
      "Ticked Assess tax", "No longer ticks Post payments", "Named nobody as main stand-in",
      "Confirmed with no changes",
      "Ticked Receive payments", "Ticked Post payments", "Named Di Novak as main stand-in",
    ]
    expect tab.count(css("main input, main textarea, main button")) == 0
  })
}

test "each version is dated and in order, even after a duty is retired and its sender has left"
    with scenarios {
  play(() => {
    office = sample_office()
    (ida, flo) = (office.ida, office.flo)
    expect ida.send(Server.forms.history(flo.id)).versions.is_empty()
    _ = add_duty(ida, "File")
    for duty in ["File", "Assess tax", "Post payments"] {
      move_clock(24h)
      ida.send(Server.forms.ask_again())
      flo.answers([duty])
    }

    expect ida.send(Server.forms.history(flo.id)).status is :up_to_date
    retire(ida, "File")
    ida.send(Server.people.set_disabled(flo.id, true))
    versions = ida.send(Server.forms.history(flo.id)).versions
    expect versions.map(
      it => (time.date(it.sent_at).day, it.duties[0].name, it.duties[0].is_retired)
    ) == [(4, "Post payments", false), (3, "Assess tax", false), (2, "File", true)]
  })
}

test "an employee can't make their form too large to read by sending it again and again"
    with scenarios {
  play(() => {
    office = sample_office()
    sizes = [1, 2].map(_ => {
      for _ in 0..40 {
        move_clock(1h)
        office.flo.answers(["Assess tax"])
      }

      office.ida.send(Server.forms.history(office.flo.id)).versions.size
    })

    expect sizes[0] == sizes[1]
  })
}

test "a long history is read a page at a time, beside the latest answers"
    with scenarios, test_tabs {
  play(() => {
    office = sample_office()
    for n in 1..=26 {
      office.flo.answers([], stand_in: office.di, note: "Note {n}")
    }

    tab = office.ida.open_tab("/forms/{office.flo.id}")
    expect tab.texts(css(".timeline p")) == List.filled_by(25, i => "Wrote “Note {26 - i}”")
    expect not tab.is_visible("Later versions")
    tab.click("Earlier versions")
    expect tab.texts(css(".timeline p")) == ["Named Di Novak as main stand-in", "Wrote “Note 1”"]
    expect tab.texts(css("blockquote")) == ["Note 26"] and not tab.is_visible("Earlier versions")
    tab.click("Later versions")
    expect tab.count(css(".timeline li")) == 25
    expect office.ida.send(Server.forms.history(office.flo.id, page: u32.max_value())).versions
      .is_empty()
  })
}

test "an employee who follows a link to a colleague's form is turned away"
    with scenarios, test_tabs {
  play(() => {
    office = sample_office()
    tab = office.bo.client.open_tab("/forms/{office.ann.id}")
    expect not tab.received_text().contains("Prepare refunds")
    expect tab.texts(css("h1")) == ["This page is only for auditors."]
  })
}

test "an auditor who sends an employee's own call changes only the auditor's form" with scenarios {
  play(() => {
    office = sample_office()
    before = office.ida.send(Server.forms.history(office.flo.id))
    _ = office.ida.send(office.flo.sending(Answers { note: "Written by Ida" }))
    expect office.ida.send(Server.forms.history(office.flo.id)) == before
    expect office.ida.send(Server.my_form.get()).answers.note == "Written by Ida"
  })
}

test "an auditor is shown that a form has a note, and reads it" with scenarios, test_tabs {
  play(() => {
    office = sample_office()
    office.flo.answers([], stand_in: office.di, note: "I keep the safe's key.")
    tab = office.ida.open_tab("/forms")
    expect rows(tab).has("Flo Marsh Deputy director Up to date Has a note Mar 1, 2027 Di Novak 0")
    tab.click("Flo Marsh's form")
    expect tab.texts(css(".answers"))
      == ["Duties They ticked none. Main stand-in Di Novak Note I keep the safe's key."]
  })
}

// ## Split cover

test "Forms lists each of a person's stand-ins once, with the main one first"
    with scenarios, test_tabs {
  play(() => {
    (ida, ann, bo, cy, di) =
      (standard_office(), hired("Ann"), hired("Bo"), hired("Cy"), hired("Di"))
    cy.answers(["Assess tax", receive, post], di, [("Assess tax", bo), (receive, ann), (post, bo)])
    tab = ida.open_tab("/forms")
    expect rows(tab).has("Cy Up to date Mar 1, 2027 Di, Bo, and Ann 3")
    ida.send(Server.people.set_disabled(bo.id, true))
    tab.reload()
    expect rows(tab).has("Cy Stand-in has left Mar 1, 2027 Di and Ann 3")
    tab.click("Cy's form")
    expect tab.texts(css(".ticks li"))
      == ["Assess tax to Bo (has left)", "{receive} to Ann", "{post} to Bo (has left)"]
  })
}

test "a history shows who took each duty and what changed, also after a restart"
    with scenarios, test_tabs {
  play(() => {
    (ida, ann, bo, cy) = (standard_office(), hired("Ann"), hired("Bo"), hired("Cy"))
    cy.answers([receive, post], ann)
    for _ in 0..2 { cy.answers([receive, post], ann, [(post, bo)]) }
    cy.answers([receive, post], ann, [(receive, none), (post, none)])
    cy.answers([receive, post], bo, [(post, none)])
    kill()
    start([])
    tab = ida.open_tab("/forms/{cy.id}")
    expect tab.texts(css(".timeline p")) == [
      "Named Bo as main stand-in",
      "Gave {receive} back to the main stand-in",
      "Handed {receive} to nobody",
      "Handed {post} to nobody",
      "Confirmed with no changes",
      "Handed {post} to Bo",
      "Ticked {receive}",
      "Ticked {post}",
      "Named Ann as main stand-in",
    ]

    for n in 1..=5 { tab.click(css(".timeline li:nth-child({n}) summary")) }
    expect tab.texts(css(".timeline details div")) == [
      "{receive} to Bo", "{post} to nobody",
      "{receive} to nobody", "{post} to nobody",
      "{receive} to Ann", "{post} to Bo",
      "{receive} to Ann", "{post} to Bo",
      "{receive} to Ann", "{post} to Ann",
    ]
  })
}

test "a leaver's history says when a note came and went, and someone with no form has none"
    with scenarios, test_tabs {
  play(() => {
    (ida, ann, bo) = (standard_office(), hired("Ann"), hired("Bo"))
    for note in ["", "Only on Fridays", ""] { ann.answers([], note: note) }
    ida.send(Server.people.set_disabled(ann.id, true))
    tab = ida.open_tab("/forms/{ann.id}")
    expect tab.is_visible("Has left, so this no longer counts")
    expect tab.texts(css(".timeline p"))
      == ["Removed the note", "Wrote “Only on Fridays”", "Ticked nothing"]
    tab.visit("/forms/{bo.id}")
    expect tab.is_visible("Bo hasn't sent a form, so their own duties aren't known.")
  })
}

test "sorted by stand-ins, Forms has Nobody after every name, and Absences has it among them"
    with scenarios, test_tabs {
  play(() => {
    (ida, ann, bo, cy, zoe) =
      (standard_office(), hired("Ann"), hired("Bo"), hired("Cy"), hired("Zoe"))
    ann.answers([assess], stand_in: zoe)
    bo.answers([assess], stand_in: cy)
    cy.answers([assess])
    tab = ida.open_tab("/forms")
    tab.click(css("th button", text: "Stand-ins"))
    expect tab.texts(css("tbody strong"))[..2] == ["Bo", "Ann"]
    tab.visit("/absences")
    tab.click(css("th button", text: "Stand-ins"))
    names = tab.texts(css("tbody strong"))
    expect names[..3] == ["Bo", "Cy", "Ann"] and names[3..].sorted() == ["Lead auditor", "Zoe"]
  })
}
