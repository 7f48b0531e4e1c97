import test_tabs { css }
import server/scenarios
import ./main { play }
import ./forms
import ./office {
  add_duty, allow, case_of, forbid_pair, hired, march, refund_office, rows, sample_office,
  signed_in, standard_office,
}
import ./people

test "each absence shows its outcome, counting only the stand-in's exceptions"
    with scenarios, test_tabs {
  play(() => {
    office = sample_office()
    for holder in [office.ann, office.cy] { allow(office.ida, holder, march(9)) }
    office.gus.answers(["Assess tax"], stand_in: office.bo)
    expect rows(office.ida.open_tab("/absences")) == [
      "Ann Lee Refund clerk Bo Diaz Conflict 1 forbidden pair with no exception 1",
      "Cy Okafor Cashier Di Novak Conflict 3 forbidden pairs with no exception 2",
      "Di Novak Accountant Nobody Nobody covers Reconcile the bank account 1",
      "Bo Diaz Refund supervisor Flo Marsh Not known Flo Marsh hasn't sent a form 1",
      "Flo Marsh Deputy director Not known Flo Marsh hasn't sent a form",
      "Lead auditor Not known Lead auditor hasn't sent a form",
      "Ed Park Records officer Ann Lee Under an exception 1 forbidden pair 1",
      "Gus Adler Refund clerk Bo Diaz No new conflict 1",
    ]
  })
}

test "an absence shows what's handed over, and who could safely stand in instead"
    with scenarios, test_tabs {
  play(() => {
    tab = sample_office().ida.open_tab("/absences")
    tab.click("If Ann Lee is away")
    expect tab.texts(css(".handover .card"))
      == ["Ann Lee hands over Prepare refunds", "to Bo Diaz, who already performs Approve refunds"]
    expect tab.texts(css(".gains .pair")) == ["Prepare refunds Approve refunds"]
    expect rows(tab, ".candidates") == [
      "Gus Adler Refund clerk No new conflict 1",
      "Cy Okafor Cashier No new conflict 0",
      "Di Novak Accountant No new conflict 0",
      "Flo Marsh Deputy director Not known Flo Marsh hasn't sent a form",
      "Lead auditor Not known Lead auditor hasn't sent a form",
      "Ed Park Records officer Conflict 1 forbidden pair with no exception 0 Prepare refunds and Change taxpayer bank details",
    ]

    expect tab.count(css(".alert")) == 0
    tab.click("See the case: Prepare refunds and Approve refunds")
    expect tab.title() == "Bo Diaz"

    tab.visit("/absences")
    tab.click("If Cy Okafor is away")
    expect tab.has_text(css(".alert"), "Cy Okafor holds a forbidden pair every day")
  })
}

test "someone with no duties needs no cover, and an excepted pair is marked"
    with scenarios, test_tabs {
  play(() => {
    office = sample_office()
    office.flo.answers([])
    allow(office.ida, office.di, march(9))
    tab = office.ida.open_tab("/absences")
    expect rows(tab).has("Flo Marsh Deputy director Nobody No new conflict 0")
    tab.click("If Cy Okafor is away")
    expect tab.texts(css(".gains li")) == [
      "Receive payments Post payments Excepted until Mar 9, 2027 High See the case",
      "Receive payments Reconcile the bank account High See the case",
      "Post payments Reconcile the bank account Low See the case",
    ]
  })
}

test "an exception doesn't make an absence look safe while other pairs are open or unknown"
    with scenarios, test_tabs {
  play(() => {
    office = sample_office()
    allow(office.ida, office.di, march(9))
    tab = office.ida.open_tab("/absences")
    expect rows(tab)
      .has("Cy Okafor Cashier Di Novak Conflict 2 forbidden pairs with no exception 2")

    office.cy.answers(["Receive payments", "Post payments"], stand_in: office.flo)
    allow(office.ida, office.flo, march(9))
    tab.reload()
    expect rows(tab).has("Cy Okafor Cashier Flo Marsh Not known Flo Marsh hasn't sent a form 2")
  })
}

test "a stand-in who would inherit both duties is shown as having neither of their own"
    with scenarios, test_tabs {
  play(() => {
    tab = sample_office().ida.open_tab("/absences")
    tab.click("If Cy Okafor is away")
    expect tab.texts(css(".handover .badge"))
      == ["Receive payments", "Post payments", "Reconcile the bank account"]
    tab.click("See the case: Receive payments and Post payments")
    expect tab.texts(css(".key"))
      == ["Receive payments Inherited from Cy Okafor", "Post payments Inherited from Cy Okafor"]
  })
}

test "a stand-in who was never asked about a duty isn't shown as safe" with scenarios, test_tabs {
  play(() => {
    (ida, ann, bo, cy) = (signed_in("admin"), hired("Ann"), hired("Bo"), hired("Cy"))
    prepare = add_duty(ida, "Prepare refunds")
    for person in [bo, cy] { person.answers([]) }
    _ = forbid_pair(ida, prepare, add_duty(ida, "Approve refunds"))
    ann.answers(["Prepare refunds"], stand_in: bo)
    tab = ida.open_tab("/absences")
    expect rows(tab)[0] == "Ann Bo Not known Bo's form is out of date 1"

    bo.answers([])
    tab.reload()
    expect rows(tab).has("Ann Bo No new conflict 1")
    tab.click("If Ann is away")
    expect rows(tab)[0] == "Cy Not known Cy's form is out of date 0"
  })
}

test "a conflict outlasts a new round, but an exception only reassures once both have answered"
    with scenarios, test_tabs {
  play(() => {
    (ida, ann, bo) = (refund_office(), hired("Ann"), hired("Bo"))
    ann.answers(["Prepare refunds"], stand_in: bo)
    bo.answers(["Approve refunds"])
    ida.send(Server.forms.ask_again())
    tab = ida.open_tab("/absences")
    expect rows(tab) == [
      "Ann Bo Conflict 1 forbidden pair with no exception 1",
      "Bo Nobody Nobody covers Approve refunds 1",
      "Lead auditor Not known Lead auditor hasn't sent a form",
    ]

    allow(ida, bo, march(9))
    expect case_of(ida, bo).excepted_until == march(9)
    tab.reload()
    expect rows(tab).has("Ann Bo Not known Ann's form is out of date Bo's form is out of date 1")
    tab.click("If Ann is away")
    expect tab.texts(css(".alert"))
      == ["Not known: Ann's form is out of date and Bo's form is out of date."]

    bo.answers(["Approve refunds"])
    tab.visit("/absences")
    expect rows(tab).has("Ann Bo Not known Ann's form is out of date 1")
    ann.answers(["Prepare refunds"], stand_in: bo)
    tab.reload()
    expect rows(tab).has("Ann Bo Under an exception 1 forbidden pair 1")
  })
}

test "a form isn't out of date because its stand-in has left, but a new round still makes it so"
    with scenarios, test_tabs {
  play(() => {
    (ida, ann, bo, cy, di) = (refund_office(), hired("Ann"), hired("Bo"), hired("Cy"), hired("Di"))
    ann.answers(["Prepare refunds"], stand_in: bo)
    bo.answers([], stand_in: cy)
    di.answers([])
    ida.send(Server.people.set_disabled(cy.id, true))
    tab = ida.open_tab("/absences")
    expect rows(tab) == [
      "Lead auditor Not known Lead auditor hasn't sent a form",
      "Ann Bo No new conflict 1",
      "Bo Nobody No new conflict 0",
      "Di Nobody No new conflict 0",
    ]

    ida.send(Server.forms.ask_again())
    tab.reload()
    expect rows(tab) == [
      "Ann Bo Not known Ann's form is out of date Bo's form is out of date 1",
      "Bo Nobody Not known Bo's form is out of date 0",
      "Di Nobody Not known Di's form is out of date 0",
      "Lead auditor Not known Lead auditor hasn't sent a form",
    ]
  })
}

test "an up-to-date form that ticks nothing is safe in the list, whoever stands in"
    with scenarios, test_tabs {
  play(() => {
    (ida, ann, bo, cy) = (refund_office(), hired("Ann"), hired("Bo"), hired("Cy"))
    bo.answers([])
    ida.send(Server.forms.ask_again())
    ann.answers([], stand_in: bo)
    cy.answers([], stand_in: hired("Di"))
    tab = ida.open_tab("/absences")
    expect rows(tab)[1..] == [
      "Di Not known Di hasn't sent a form",
      "Lead auditor Not known Lead auditor hasn't sent a form",
      "Ann Bo No new conflict 0",
      "Cy Di No new conflict 0",
    ]

    tab.click("If Bo is away")
    expect rows(tab)[0] == "Ann Not known Bo's form is out of date 0"
  })
}

test "someone who hasn't sent a form has an absence that isn't known, until they leave"
    with scenarios, test_tabs {
  play(() => {
    (ida, _) = (standard_office(), hired("Jo", role: :auditor))
    (ann, bo, cy) = (hired("Ann"), hired("Bo"), hired("Cy"))
    ann.answers(["Assess tax"], stand_in: bo)
    bo.answers([])
    tab = ida.open_tab("/absences")
    expect rows(tab) == [
      "Cy Not known Cy hasn't sent a form",
      "Jo Not known Jo hasn't sent a form",
      "Lead auditor Not known Lead auditor hasn't sent a form",
      "Ann Bo No new conflict 1",
      "Bo Nobody No new conflict 0",
    ]

    tab.click("If Cy is away")
    expect tab.texts(css("main .alert")) == ["Not known: Cy hasn't sent a form."]
    expect tab.count(css(".handover, .suggestion, .candidates")) == 0

    ida.send(Server.people.set_disabled(cy.id, true))
    tab.reload()
    expect tab.is_visible("That person isn't in the office.")
    tab.visit("/absences")
    expect rows(tab).size == 4 and not rows(tab).any(row => row.starts_with("Cy"))
  })
}
