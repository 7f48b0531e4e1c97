import calls { Edit }
import test_tabs { css }
import server/scenarios { TestClient }
import ./absences
import ./cases
import ./forms
import ./main { play }
import ./office {
  Worker, add_duty, allow, approve, assess, hired, id_of, march, post, prepare, receive,
  rename_duty, rows, signed_in, standard_office,
}
import ./state { Wording }
import ./people

const nobody_safe = "Nobody safe was found"

// Each row has a duty, who takes it on the form, and who is suggested.
fn suggested(auditor: TestClient, absent: Worker) -> List<Text> {
  rows(auditor.open_tab("/absences/{absent.id}"), ".suggestion")
}

test "a cashier's pair is split between safe colleagues, and nothing is saved"
    with scenarios, test_tabs {
  play(() => {
    (ida, ann, bo, cy) = (standard_office(), hired("Ann"), hired("Bo"), hired("Cy"))
    (di, ed, _) = (hired("Di"), hired("Ed"), hired("Flo"))
    cy.answers([receive, post], stand_in: di)
    di.answers(["Reconcile the bank account"])
    ann.answers([assess])
    bo.answers([post])
    ed.answers([receive, post])
    before = (ida.send(Server.forms.history(cy.id)), ida.send(Server.cases.list()))
    expect suggested(ida, cy) == ["{receive} Di Ann Differs", "{post} Di Bo Differs"]
    expect (ida.send(Server.forms.history(cy.id)), ida.send(Server.cases.list())) == before

    ida.send(Server.people.set_disabled(bo.id, true))
    expect suggested(ida, cy) == ["{receive} Di Ann Differs", "{post} Di {nobody_safe} Differs"]
  })
}

data RefundDesk { ida: TestClient, ann: Worker, bo: Worker, cy: Worker, gus: Worker }

fn refund_desk() -> RefundDesk {
  (ida, ann, bo, cy, gus) =
    (standard_office(), hired("Ann"), hired("Bo"), hired("Cy"), hired("Gus"))
  ann.answers([prepare, assess], stand_in: bo)
  bo.answers([approve])
  cy.answers([])
  hired("Ed").answers(["Release refund payments"])
  gus.answers([prepare])
  RefundDesk { ida, ann, bo, cy, gus }
}

test "a duty stays if it's safe, else goes to someone who performs it, else to someone in its area"
    with scenarios, test_tabs {
  play(() => {
    RefundDesk { ida, ann, bo, gus, .. } = refund_desk()
    expect suggested(ida, ann) == ["{prepare} Bo Gus Differs", "{assess} Bo Bo"]
    expect ida.open_tab("/absences/{ann.id}").texts(css(".candidates .person strong"))[..3]
      == ["Gus", "Cy", "Ed"]
    allow(ida, bo, march(9))
    expect suggested(ida, ann) == ["{prepare} Bo Gus Differs", "{assess} Bo Bo"]
    ida.send(Server.people.set_disabled(gus.id, true))
    expect suggested(ida, ann) == ["{prepare} Bo Ed Differs", "{assess} Bo Bo"]
  })
}

test "a suggestion rests on no form that's out of date" with scenarios, test_tabs {
  play(() => {
    RefundDesk { ida, ann, bo, cy, .. } = refund_desk()
    ida.send(Server.forms.ask_again())
    tab = ida.open_tab("/absences/{ann.id}")
    expect tab.texts(css("main > header .status")) == ["Conflict"]
    expect tab.texts(css(".suggestion")) == [
      "A suggested split Ann's form is out of date, so nothing is suggested until they send it again.",
    ]

    ann.answers([prepare, assess], stand_in: bo)
    expect suggested(ida, ann)
      == ["{prepare} Bo {nobody_safe} Differs", "{assess} Bo {nobody_safe} Differs"]
    cy.answers([])
    expect suggested(ida, ann) == ["{prepare} Bo Cy Differs", "{assess} Bo Cy Differs"]
  })
}

test "there's a suggestion for a duty that nobody covers, but none if all is well or not known"
    with scenarios, test_tabs {
  play(() => {
    (ida, ann, bo) = (standard_office(), hired("Ann"), hired("Bo"))
    ann.answers([assess], stand_in: bo)
    expect ida.open_tab("/absences/{ann.id}").count(css(".suggestion")) == 0
    ann.answers([assess])
    expect suggested(ida, ann) == ["{assess} Nobody {nobody_safe}"]

    // Her form isn't out of date just because a stand-in has left.
    (cy, _) = (hired("Cy"), bo.answers([]))
    ann.answers([assess], bo, [(assess, cy)])
    ida.send(Server.people.set_disabled(cy.id, true))
    expect suggested(ida, ann) == ["{assess} Nobody Bo Differs"]
    ann.answers([assess], stand_in: bo)
    expect ida.open_tab("/absences/{ann.id}").count(css(".suggestion")) == 0
  })
}

test "someone who is alone in the office has nobody to suggest or to try"
    with scenarios, test_tabs {
  play(() => {
    ida = Worker { client: standard_office(), id: id_of(signed_in("admin"), "admin") }
    ida.answers([assess])
    expect suggested(ida.client, ida) == ["{assess} Nobody {nobody_safe}"]
    tab = ida.client.open_tab("/absences/{ida.id}")
    expect tab.texts(css("main > header .status")) == ["Nobody covers"]
    expect tab.has_text(css(".candidates"), "There's nobody else in the office.")
  })
}

test "every duty that can stay does so before an earlier one is moved" with scenarios, test_tabs {
  play(() => {
    (ida, ann, bo, cy) = (standard_office(), hired("Ann"), hired("Bo"), hired("Cy"))
    for person in [ann, bo] { person.answers([]) }
    cy.answers([receive, post], handed: [(post, ann)])
    expect suggested(ida, cy) == ["{receive} Nobody Bo Differs", "{post} Ann Ann"]
  })
}

test "duties go in the order that they were added, however they're ticked or reworded"
    with scenarios, test_tabs {
  play(() => {
    (ida, ann, bo, cy) = (standard_office(), hired("Ann"), hired("Bo"), hired("Cy"))
    rename_duty(ida, receive, "Take cash")
    for person in [ann, bo] { person.answers([]) }
    cy.answers([post, "Take cash"], stand_in: bo)
    expect suggested(ida, cy) == ["Take cash Bo Bo", "{post} Bo Ann Differs"]
  })
}

test "ties go by name, whatever its case or accents" with scenarios, test_tabs {
  play(() => {
    (ida, ann, zoe, flo) = (standard_office(), hired("Ann"), hired("Zoe"), hired("Flo"))
    eli = hired("Eli")
    _ = ida.send(
      Server.people.rename(
        eli.id,
        Edit.of(state.Profile { name: "Eli" }, state.Profile { name: "éli" }),
      )
    )
    for person in [zoe, flo, eli] { person.answers([]) }
    ann.answers([assess])
    expect suggested(ida, ann) == ["{assess} Nobody éli Differs"]
  })
}

test "a long suggestion goes on to a second page" with scenarios, test_tabs {
  play(() => {
    (ida, ann, bo) = (signed_in("admin"), hired("Ann"), hired("Bo"))
    names = List.filled_by(26, i => "Duty {26 - i}")
    for name in names { _ = add_duty(ida, name) }
    ann.answers(names.map(name => name[..]))
    bo.answers([])
    tab = ida.open_tab("/absences/{ann.id}")
    expect rows(tab, ".suggestion") == names[..25].map(name => "{name} Nobody Bo Differs")
    tab.click(css(".suggestion button", text: "2"))
    expect rows(tab, ".suggestion") == ["Duty 1 Nobody Bo Differs"]
  })
}

// README.md gives this as a limit.
test "a split that exists can be missed" with scenarios, test_tabs {
  play(() => {
    (ida, ann, bo, cy) = (standard_office(), hired("Ann"), hired("Bo"), hired("Cy"))
    ann.answers([prepare, approve])
    bo.answers([])
    cy.answers(["Grant system access"])
    expect suggested(ida, ann) == ["{prepare} Nobody Bo Differs", "{approve} Nobody {nobody_safe}"]
    ann.answers([prepare, approve], bo, [(prepare, cy)])
    expect ida.send(Server.absences.file(ann.id)).absence.outcome is :clear
  })
}
