// What the tables' searches find.
import calls { Seen }
import test_tabs { BrowserTab, css }
import server/scenarios { TestClient }
import ./duties { add_duty }
import ./exceptions { allow, march }
import ./main { play }
import ./my_form { Answers, sending }
import ./office { Worker, hired, standard_office }
import ./people

// Gives the name at the start of each row that's found, in alphabetical order.
fn found(tab: BrowserTab, words: Str) -> List<Text> {
  tab.type("Search", words)
  tab.texts(css("tbody strong")).filter(it => it != "Every day").sorted()
}

const refunds = ["Prepare refunds", "Approve refunds"]

fn write_note(person: Worker) {
  answers = person.client.send(Server.my_form.get()).answers
  _ = person.client.send(sending(person.client, Answers { ..answers, note: "Only on Fridays" }))
}

fn retire_new_duty(auditor: TestClient, name: Str) {
  id = add_duty(auditor, name)
  duty = auditor.send(Server.duties.list()).first_where(it => it.id == id) else never
  auditor.send(Server.duties.retire(Seen.of(duty)))
}

test "a search finds just the rows that show a status, a label or a duty"
    with scenarios, test_tabs {
  play(() => {
    (ida, _) = (standard_office(), hired("Jo", role: :auditor))
    (ann, bo, cy) = (hired("Ann"), hired("Bo"), hired("Cy"))
    for person in [ann, bo, cy] { person.answers(refunds) }
    write_note(cy)
    allow(ida, ann, march(4))

    tab = ida.open_tab("/cases")
    expect found(tab, "Open") == ["Bo", "Cy"] and found(tab, "Excepted") == ["Ann"]
    tab.visit("/forms")
    expect found(tab, "Nobody") == ["Ann", "Bo", "Cy"] and found(tab, "Has a note") == ["Cy"]
    tab.visit("/exceptions")
    expect found(tab, "Ends in") == ["Ann"] and found(tab, "Has left").is_empty()
    tab.visit("/absences")
    expect found(tab, "Prepare refunds") == ["Ann", "Bo", "Cy"]
    expect found(tab, "hasn't sent") == ["Jo", "Lead auditor"]
    tab.visit("/absences/{bo.id}")
    expect found(tab, "Prepare refunds") == ["Jo", "Lead auditor"]

    ida.send(Server.people.set_disabled(ann.id, true))
    retire_new_duty(ida, "File letters")
    tab.visit("/exceptions")
    expect found(tab, "Has left") == ["Ann"]
    tab.visit("/duties")
    expect found(tab, "Retired") == ["File letters Retired"]
  })
}
