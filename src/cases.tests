import calls { Seen }
import test_tabs { css }
import server/scenarios { TestClient, becomes_true }
import ./account { signed_in }
import ./main { play }
import ./office { rows, sample_office }
import ./forms

fn holders(auditor: TestClient) -> List<Text> {
  auditor.send(Server.cases.list()).map(case => case.holder.name).sorted()
}

// Ann covers Ed's bank details and Bo covers Ann, but Bo never gets the bank details. In the same
// way Flo covers Bo, and never gets what Bo covers for Ann.
test "the auditor sees the everyday cases, and then those of each absence"
    with scenarios, test_tabs {
  play(() => {
    tab = sample_office().ida.open_tab("/")
    expect rows(tab) == [
      "Cy Okafor Cashier Receive payments Post payments Every day High Open",
      "Ann Lee Refund clerk Prepare refunds Change taxpayer bank details While Ed Park is away High Open",
      "Bo Diaz Refund supervisor Prepare refunds Approve refunds While Ann Lee or Gus Adler is away High Open",
      "Di Novak Accountant Receive payments Post payments While Cy Okafor is away High Open",
      "Di Novak Accountant Receive payments Reconcile the bank account While Cy Okafor is away High Open",
      "Di Novak Accountant Post payments Reconcile the bank account While Cy Okafor is away Low Open",
    ]
    expect tab.texts(css(".stats dd")) == ["1", "5", "0", "6 of 8"]
    expect tab.has_text(css(".alert"), "2 forms are missing or out of date")
  })
}

test "an open screen follows the forms as they come in" with scenarios, test_tabs {
  play(() => {
    office = sample_office()
    tab = office.ida.open_tab("/cases")
    office.cy.answers(["Receive payments"])
    expect becomes_true(5s, () => tab.texts(css("tbody .person strong")) == ["Ann Lee", "Bo Diaz"])
  })
}

test "someone who has left is neither a holder nor an absence, until they're back" with scenarios {
  play(() => {
    office = sample_office()
    for id in [office.di.id, office.ed.id] { office.ida.send(Server.people.set_disabled(id, true)) }
    expect holders(office.ida) == ["Bo Diaz", "Cy Okafor"]
    office.ida.send(Server.people.set_disabled(office.ed.id, false))
    expect holders(office.ida) == ["Ann Lee", "Bo Diaz", "Cy Okafor"]
  })
}

test "a form that's out of date still counts, and a pair that's removed doesn't" with scenarios {
  play(() => {
    ida = sample_office().ida
    ida.send(Server.forms.ask_again())
    ida.send(Server.pairs.remove(Seen.of(ida.send(Server.pairs.list())[0])))
    expect holders(ida) == ["Ann Lee", "Cy Okafor", "Di Novak", "Di Novak", "Di Novak"]
  })
}

test "a new office is shown where to begin, and isn't told that all is well"
    with scenarios, test_tabs {
  play(() => {
    ida = signed_in("admin")
    tab = ida.open_tab("/")
    tab.click("List the office's duties")
    tab.click("Start from the standard list")
    tab.click("Cases")
    expect tab.is_visible("On the forms sent so far, nobody holds both keys.")
    expect tab.has_text(css(".alert"), "1 form is missing")
  })
}

test "a filter is still on after reading a case and going back" with scenarios, test_tabs {
  play(() => {
    tab = sample_office().ida.open_tab("/cases?filter=timing:every_day")
    tab.click("Cy Okafor: Receive payments and Post payments")
    tab.back()
    expect tab.texts(css("tbody .person strong")) == ["Cy Okafor"]
  })
}
