// What the tables' searches find.
import calls { Seen }
import test_tabs { BrowserTab, css }
import server/scenarios { TestClient, move_clock }
import ./absences
import ./exceptions
import ./main { play }
import ./office {
  SampleOffice, add_duty, address, allow, hired, march, refunds, retire, rows, sample_office,
  standard_office,
}
import ./people
import ./state { Profile }

// Gives the name at the start of each row that's found, in alphabetical order.
fn found(tab: BrowserTab, words: Str) -> List<Text> {
  tab.type("Search", words)
  tab.texts(css("tbody strong")).filter(it => it != "Every day").sorted()
}

fn retire_new_duty(auditor: TestClient, name: Str) {
  _ = add_duty(auditor, name)
  retire(auditor, name)
}

test "a search finds just the rows that show a status, a label or a duty"
    with scenarios, test_tabs {
  play(() => {
    (ida, _) = (standard_office(), hired("Jo", role: :auditor))
    (ann, bo, cy) = (hired("Ann"), hired("Bo"), hired("Cy"))
    for person in [ann, bo] { person.answers(refunds) }
    cy.answers(refunds, note: "Only on Fridays")
    allow(ida, ann, march(4))

    tab = ida.open_tab("/cases")
    expect found(tab, "Open") == ["Bo", "Cy"] and found(tab, "Excepted") == ["Ann"]
    tab.visit("/forms")
    expect found(tab, "Nobody") == ["Ann", "Bo", "Cy"] and found(tab, "Has a note") == ["Cy"]
    tab.visit("/exceptions")
    expect found(tab, "Ends in") == ["Ann"] and found(tab, "Has left").is_empty()
    tab.visit("/absences")
    expect found(tab, "Prepare refunds") == ["Ann", "Bo", "Cy"]
    expect found(tab, "hasn't sent") == ["Jo", "Lead auditor"]
    tab.visit("/absences/{bo.id}")
    expect found(tab, "Prepare refunds") == ["Jo", "Lead auditor"]

    ida.send(Server.people.set_disabled(ann.id, true))
    retire_new_duty(ida, "File letters")
    tab.visit("/exceptions")
    expect found(tab, "Has left") == ["Ann"]
    tab.visit("/duties")
    expect found(tab, "Retired") == ["File letters Retired"]
  })
}

// ## Every row of every table

// Gives the lead auditor of an office whose tables have all of `labels`, on March 3.
fn office_with_every_label() -> TestClient {
  SampleOffice { ida, ann, bo, cy, di, ed, gus, .. } = sample_office()
  (hal, ivy, jo) = (hired("Hal"), hired("Ivy"), hired("Jo", role: :auditor))
  ida.send(Server.people.invite(Profile { name: "Kim" }, "kim@example.com", :employee))
  retire_new_duty(ida, "File letters")
  ann.answers(["Prepare refunds"], stand_in: bo)
  bo.answers(["Approve refunds"], stand_in: jo)
  ed.answers(["Change taxpayer bank details"], stand_in: ann, note: "Only on Fridays")
  gus.answers(["Assess tax"], stand_in: bo)
  hal.answers(refunds)
  ivy.answers([], stand_in: hal)

  for (holder, day) in [(ann, 3), (bo, 2), (cy, 9), (cy, 4), (hal, 9), (di, 31)] {
    allow(ida, holder, march(day))
  }

  ida.send(Server.exceptions.withdraw(ida.send(Server.exceptions.register()).exceptions[0].id))
  ida.send(Server.people.set_disabled(hal.id, true))
  move_clock(48h)
  ida
}

const labels = [
  "Open", "Excepted until", "Exception ended", "Every day", "is away", "Conflict", "Nobody covers",
  "Not known", "Under an exception", "No new conflict", "with no exception", "hasn't sent",
  "is out of date", "In force", "Expired", "Withdrawn on", "Replaced on", "Ends today",
  "Ends tomorrow", "Ends in", "Has left", "Not sent", "Stand-in has left", "Out of date",
  "Up to date", "Has a note", "Retired", "Invited",
]

// Gives what a row says, apart from dates and numbers.
fn wording(row: Str) -> Text {
  words = row.words().list().map(word => Text(word.strip_suffix(",") else word))
  words.filter(word => word != "Mar" and word.to_int() is none).join(" ")
}

// Gives the rows that were on the screen, and those that their own words don't find.
fn search_for_each_row(tab: BrowserTab) -> (List<Text>, List<Text>) {
  within = if tab.count(css(".candidates")) > 0 { ".candidates" } else { "main" }
  shown = rows(tab, within)
  lost = shown.filter(row => {
    tab.type("Search", "")
    tab.paste("Search", wording(row))
    not rows(tab, within).has(row)
  })

  (shown, lost)
}

// This finds a new screen by its link, but its labels have to be added to the office.
test "every row is found by the words that it shows" with scenarios, test_tabs {
  set_time_limit(2m)
  play(() => {
    ida = office_with_every_label()
    tab = ida.open_tab("/cases")
    screens =
      tab.texts(css("nav a")).filter_map(it => tab.attribute(css("nav a", text: it), "href"))
    absences = ida.send(Server.absences.list()).map(it => "/absences/{it.absent.id}")
    var all_shown = List<Text>(), all_lost = List<Text>()
    for address in screens + absences {
      tab.visit(address)
      if not tab.is_visible("Search") { continue }
      (shown, lost) = search_for_each_row(tab)
      all_shown += shown
      all_lost += lost
    }

    expect labels.filter(label => not all_shown.any(row => row.contains(label))).is_empty()
    expect all_lost == []
  })
}
