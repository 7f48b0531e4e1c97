import calls { Edit, Seen }
import test_tabs { css }
import server/scenarios { TestClient, becomes_true }
import ./conflicts { Pair }
import ./duties
import ./main { play }
import ./office { add_duty, allow, march, retire, reword, rows, sample_office, signed_in }
import ./roles { Role }
import ./state { Concern, Profile, Wording }
import ./forms
import ./people

fn holders(auditor: TestClient) -> List<Text> {
  auditor.send(Server.cases.list()).map(case => case.holder.name).sorted()
}

// Ann covers Ed's bank details and Bo covers Ann, but Bo never gets the bank details. In the same
// way Flo covers Bo, and never gets what Bo covers for Ann.
test "the auditor sees the everyday cases, and then those of each absence"
    with scenarios, test_tabs {
  play(() => {
    tab = sample_office().ida.open_tab("/")
    expect rows(tab) == [
      "Cy Okafor Cashier Receive payments Post payments Every day High Open",
      "Ann Lee Refund clerk Prepare refunds Change taxpayer bank details While Ed Park is away High Open",
      "Bo Diaz Refund supervisor Prepare refunds Approve refunds While Ann Lee or Gus Adler is away High Open",
      "Di Novak Accountant Receive payments Post payments While Cy Okafor is away High Open",
      "Di Novak Accountant Receive payments Reconcile the bank account While Cy Okafor is away High Open",
      "Di Novak Accountant Post payments Reconcile the bank account While Cy Okafor is away Low Open",
    ]
    expect tab.texts(css(".stats dd")) == ["1", "5", "0", "6 of 8"]
    expect tab.has_text(css(".alert"), "2 forms are missing or out of date")
  })
}

test "an open screen follows the forms as they come in" with scenarios, test_tabs {
  play(() => {
    office = sample_office()
    tab = office.ida.open_tab("/cases")
    office.cy.answers(["Receive payments"])
    expect becomes_true(5s, () => tab.texts(css("tbody .person strong")) == ["Ann Lee", "Bo Diaz"])
  })
}

test "someone who has left is neither a holder nor an absence, until they're back" with scenarios {
  play(() => {
    office = sample_office()
    for id in [office.di.id, office.ed.id] { office.ida.send(Server.people.set_disabled(id, true)) }
    expect holders(office.ida) == ["Bo Diaz", "Cy Okafor"]
    office.ida.send(Server.people.set_disabled(office.ed.id, false))
    expect holders(office.ida) == ["Ann Lee", "Bo Diaz", "Cy Okafor"]
  })
}

test "a form that's out of date still counts, and a pair that's removed doesn't" with scenarios {
  play(() => {
    ida = sample_office().ida
    ida.send(Server.forms.ask_again())
    ida.send(Server.pairs.remove(Seen.of(ida.send(Server.pairs.list())[0])))
    expect holders(ida) == ["Ann Lee", "Cy Okafor", "Di Novak", "Di Novak", "Di Novak"]
  })
}

// Gives each case's person, pair, absences and exception, with no names.
fn findings(auditor: TestClient) -> List<(Text, Pair, List<Text>, Date?)> {
  auditor.send(Server.cases.list()).map(case => {
    (case.holder.id, case.forbidden.pair.ids, case.absences.map(it => it.id), case.excepted_until)
  })
}

// The claims say that the cases follow from the rows, and not which rows a mutation may change.
test "looking after people, duties and pairs ends no case and no exception" with scenarios {
  play(() => {
    office = sample_office()
    ida = office.ida
    for holder in [office.bo, office.cy] { allow(ida, holder, march(9)) }
    before = findings(ida)

    for person in ida.send(Server.people.list()).filter(it => it.may_manage) {
      renamed = Profile { name: "{person.profile.name} Jr" }
      _ = ida.send(Server.people.rename(person.id, Edit.of(person.profile, renamed)))
      for role in [Role.auditor, :lead_auditor, :employee] {
        ida.send(Server.people.set_role(person.id, role))
      }

      expect findings(ida) == before
    }

    for duty in ida.send(Server.duties.list()) {
      name = duty.wording.name
      _ = reword(ida, name, it => Wording { ..it, area: "Front desk" })
      _ = reword(ida, name, it => Wording { ..it, name: "{name} online", description: "" })
      expect findings(ida) == before
    }

    for listed in ida.send(Server.pairs.list()) {
      _ = ida.send(Server.pairs.update(listed.pair.ids, Edit.of(listed.concern, Concern {
        risk: :low,
      })))
    }

    file = add_duty(ida, "File")
    retire(ida, "File")
    ida.send(Server.duties.restore(file))
    ida.send(Server.forms.ask_again())
    expect findings(ida) == before and before.size == 6
  })
}

test "a new office is shown where to begin, and isn't told that all is well"
    with scenarios, test_tabs {
  play(() => {
    ida = signed_in("admin")
    tab = ida.open_tab("/")
    tab.click("List the office's duties")
    tab.click("Start from the standard list")
    tab.click("Cases")
    expect tab.is_visible("On the forms sent so far, nobody holds both keys.")
    expect tab.has_text(css(".alert"), "1 form is missing")
  })
}

test "a filter is still on after reading a case and going back" with scenarios, test_tabs {
  play(() => {
    tab = sample_office().ida.open_tab("/cases?filter=timing:every_day")
    tab.click("Cy Okafor: Receive payments and Post payments")
    tab.back()
    expect tab.texts(css("tbody .person strong")) == ["Cy Okafor"]
  })
}
