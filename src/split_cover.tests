// What follows when someone hands their duties to more than one stand-in.
import test_tabs { css }
import server/scenarios { TestClient }
import ./absences
import ./cases
import ./forms
import ./main { play }
import ./my_form
import ./office {
  Worker, allow, approve, assess, hired, march, post, prepare, receive, rows, standard_office,
}
import ./people

// Gives each case's holder, and whose absences bring it about.
fn cases_of(auditor: TestClient) -> List<Text> {
  auditor.send(Server.cases.list())
    .map(case => case.holder.name + case.absences.map(it => " without {it.name}").join(""))
}

// Gives their row in the list of absences, without their name.
fn absence_of(auditor: TestClient, name: Str) -> Text {
  rows(auditor.open_tab("/absences")).filter_map(row => Text(try row.strip_prefix("{name} ")))[0]
}

test "a cashier who splits her pair passes it to nobody" with scenarios, test_tabs {
  play(() => {
    (ida, ann, bo, cy) = (standard_office(), hired("Ann"), hired("Bo"), hired("Cy"))
    cy.answers([receive, post], stand_in: ann)
    for person in [ann, bo] { person.answers([]) }
    expect cases_of(ida) == ["Cy", "Ann without Cy"]

    cy.answers([receive, post], stand_in: ann, handed: [(post, bo)])
    expect cases_of(ida) == ["Cy"]
    expect absence_of(ida, "Cy") == "Ann and Bo No new conflict 2"
    tab = ida.open_tab("/absences/{cy.id}")
    expect tab.texts(css(".handover")) == [
      "Cy hands over Receive payments to Ann, who already performs none of the listed duties",
      "Cy hands over Post payments to Bo, who already performs none of the listed duties",
    ]
  })
}

test "a stand-in holds just the duties that are handed to them" with scenarios {
  play(() => {
    (ida, ann, bo, cy) = (standard_office(), hired("Ann"), hired("Bo"), hired("Cy"))
    ann.answers([prepare, assess], stand_in: bo, handed: [(prepare, cy)])
    bo.answers([approve])
    cy.answers([], stand_in: bo)
    expect cases_of(ida).is_empty()
    ann.answers([prepare, assess], stand_in: bo, handed: [(assess, cy)])
    expect cases_of(ida) == ["Bo without Ann"]
  })
}

test "a leaver's duty goes to nobody, and not to the main stand-in, until they're back"
    with scenarios, test_tabs {
  play(() => {
    (ida, ann, bo, cy) = (standard_office(), hired("Ann"), hired("Bo"), hired("Cy"))
    ann.answers([prepare, assess], stand_in: bo, handed: [(prepare, cy)])
    bo.answers([approve])
    cy.answers(["Change taxpayer bank details"])
    expect cases_of(ida) == ["Cy without Ann"]

    ida.send(Server.people.set_disabled(cy.id, true))
    expect rows(ida.open_tab("/changes"))[0].ends_with(
      "Marked Cy as having left Cy: “Prepare refunds” and “Change taxpayer bank details”"
    )
    expect cases_of(ida).is_empty()
    expect absence_of(ida, "Ann") == "Bo Nobody covers Prepare refunds 2"
    tab = ida.open_tab("/absences/{ann.id}")
    expect tab.texts(css(".alert")) == ["Nobody covers: Prepare refunds."]
    expect tab.texts(css(".handover"))[1] == "Ann hands over Prepare refunds to nobody"
    expect ann.client.send(Server.my_form.get()).status is :stand_in_left

    ida.send(Server.people.set_disabled(cy.id, false))
    expect cases_of(ida) == ["Cy without Ann"]
    expect ann.client.send(Server.my_form.get()).status is :up_to_date
  })
}

test "an absence's outcome is the first that fits" with scenarios, test_tabs {
  play(() => {
    (ida, ann, bo, di, ed) =
      (standard_office(), hired("Ann"), hired("Bo"), hired("Di"), hired("Ed"))
    grant = "Grant system access"
    bo.answers([approve])
    ann.answers([prepare, assess, grant], ed, [(prepare, bo), (assess, none), (grant, di)])
    expect absence_of(ida, "Ann") == "Bo and Di Conflict 1 forbidden pair with no exception 3"
    allow(ida, bo, march(9))
    expect absence_of(ida, "Ann") == "Bo and Di Nobody covers Assess tax 3"
    ann.answers([prepare, assess, grant], ed, [(prepare, bo), (assess, bo), (grant, di)])
    expect absence_of(ida, "Ann") == "Bo and Di Not known Di hasn't sent a form 3"
    di.answers([])
    expect absence_of(ida, "Ann") == "Bo and Di Under an exception 1 forbidden pair 3"
  })
}

test "each stand-in is shown with the pairs that they gain, under their own exceptions"
    with scenarios, test_tabs {
  play(() => {
    (ida, ann, bo, cy) = (standard_office(), hired("Ann"), hired("Bo"), hired("Cy"))
    ann.answers([prepare, approve], handed: [(prepare, bo), (approve, cy)])
    bo.answers([approve])
    cy.answers([prepare])
    allow(ida, bo, march(9))
    tab = ida.open_tab("/absences/{ann.id}")
    expect tab.texts(css("main > header .status")) == ["Conflict"]
    expect tab.texts(css("h2"))[..2]
      == ["Bo would then hold both keys", "Cy would then hold both keys"]
    expect tab.texts(css(".gains li")) == [
      "Prepare refunds Approve refunds Excepted until Mar 9, 2027 High See the case",
      "Prepare refunds Approve refunds High See the case",
    ]
  })
}

test "the form of a stand-in who has nothing to take isn't blamed" with scenarios, test_tabs {
  play(() => {
    ida = standard_office()
    hired("Ann").answers([], stand_in: hired("Bo"))
    ida.send(Server.forms.ask_again())
    expect absence_of(ida, "Ann") == "Bo Not known Ann's form is out of date 0"
  })
}

test "everyone is tried with all of the duties, apart from a stand-in who has them all"
    with scenarios, test_tabs {
  play(() => {
    (ida, ann, bo, cy, di) =
      (standard_office(), hired("Ann"), hired("Bo"), hired("Cy"), hired("Di"))
    bo.answers([approve, prepare, assess])
    cy.answers([approve, assess])
    di.answers([prepare])
    (handed, names): (List<(Str, Worker?)>, List<Text>) = each(
      ([], ["Di", "Lead auditor", "Cy"]),
      ([(prepare, cy), (assess, cy)], ["Bo", "Di", "Lead auditor"]),
      ([(assess, cy)], ["Bo", "Di", "Lead auditor", "Cy"]),
      ([(assess, none)], ["Bo", "Di", "Lead auditor", "Cy"]),
    )
    ann.answers([prepare, assess], bo, handed)
    tab = ida.open_tab("/absences/{ann.id}")
    expect tab.texts(css("tbody .person strong")) == names
  })
}

test "a stand-in's screens show nothing of a duty that's handed to them, and nor will the server"
    with scenarios, test_tabs {
  play(() => {
    (_, ann, bo, cy) = (standard_office(), hired("Ann"), hired("Bo"), hired("Cy"))
    before = cy.client.open_tab("/").screen()
    ann.answers([assess], stand_in: bo, handed: [(assess, cy)])
    expect cy.client.open_tab("/").screen() == before

    // The suggestion only comes with the absence.
    for person in [ann, cy] {
      expect person.client.send(Server.absences.file(ann.id)) fails e and e.kind is :forbidden
    }
  })
}
