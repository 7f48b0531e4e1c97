import calls { Edit, Seen }
import test_tabs { BrowserTab, css }
import server/scenarios { TestClient, anonymous, kill, move_clock, start }
import ./account { signed_in }
import ./duties { add_duty, rename }
import ./main { play }
import ./office { Worker, hired, refund_office }
import ./pairs { forbid_pair }
import ./state { Concern, Profile, Wording }
import ./forms
import ./people
import ./standard_list

// Gives the text of each entry, without its time.
fn entries(tab: BrowserTab) -> List<Text> {
  tab.texts(css("tbody tr")).map(row => Text(row.cut_text(" AM ").1 else panic("no time in {row}")))
}

fn record_of(auditor: TestClient) -> List<Text> { entries(auditor.open_tab("/changes")) }

test "each change to a duty or a pair says who changed what, from what to what"
    with scenarios, test_tabs {
  play(() => {
    ida = signed_in("admin")
    expect ida.open_tab("/changes").is_visible("No change has been recorded yet.")
    file = Wording { name: "File", area: "Records", description: "On paper." }
    (id, pay) = (ida.send(Server.duties.add(file)), add_duty(ida, "Pay"))
    pair = forbid_pair(ida, id, pay)
    _ = ida.send(Server.duties.reword(id, Edit.of(file, Wording { name: "Scan", area: "Desk" })))
    theft = Concern { risk: :low, harm: "Theft" }
    _ = ida.send(Server.pairs.update(pair, Edit.of(Concern { risk: :high }, theft)))
    ida.send(Server.pairs.remove(Seen.of(ida.send(Server.pairs.list())[0])))
    ida.send(Server.duties.retire(Seen.of(ida.send(Server.duties.list())[1])))
    ida.send(Server.duties.restore(pay))
    ida.send(Server.forms.ask_again())
    expect record_of(ida) == [
      "Lead auditor Started a new round",
      "Lead auditor Restored the duty “Pay”",
      "Lead auditor Retired the duty “Pay”",
      "Lead auditor Removed the pair “Scan” and “Pay” Risk: Low What could go wrong: Theft",
      "Lead auditor Changed the pair “Scan” and “Pay” Risk: from “High” to “Low” What could go wrong: from nothing to “Theft”",
      "Lead auditor Changed the duty “File” Name: from “File” to “Scan” Area: from “Records” to “Desk” What it involves: from “On paper.” to nothing",
      "Lead auditor Forbade the pair “File” and “Pay” Risk: High",
      "Lead auditor Added the duty “Pay” Area: Refunds",
      "Lead auditor Added the duty “File” Area: Records What it involves: On paper.",
    ]
  })
}

test "so does each change to a person, under the names that people had then"
    with scenarios, test_tabs {
  play(() => {
    (ida, al) = (signed_in("admin"), hired("Al", "Clerk"))
    ida.send(Server.people.set_role(al.id, :auditor))
    renaming = Edit.of(Profile { name: "Al", job_title: "Clerk" }, Profile { name: "Alf" })
    _ = al.client.send(Server.people.rename(al.id, renaming))
    for has_left in [true, false] { ida.send(Server.people.set_disabled(al.id, has_left)) }
    expect record_of(ida) == [
      "Lead auditor Let Alf back in",
      "Lead auditor Marked Alf as having left",
      "Al Changed Al's details Name: from “Al” to “Alf” Job title: from “Clerk” to nothing",
      "Lead auditor Changed Al's role Role: from “Employee” to “Auditor”",
      "Lead auditor Invited Al at al@example.com Role: Employee Job title: Clerk",
    ]
  })
}

test "an invitation is recorded, and so are sending it again and withdrawing it"
    with scenarios, test_tabs {
  play(() => {
    al = hired("Al", role: :auditor).client
    inviting = Server.people.invite(Profile { name: "Di" }, "di@example.com", :employee)
    al.send(inviting)
    al.send(Server.people.withdraw(al.send(Server.people.list())[2].id))
    al.send(inviting)
    al.send(Server.people.invite_again(al.send(Server.people.list())[2].id))
    expect record_of(al)[..4] == [
      "Al Sent Di a new invitation at di@example.com",
      "Al Invited Di at di@example.com Role: Employee",
      "Al Withdrew Di's invitation at di@example.com",
      "Al Invited Di at di@example.com Role: Employee",
    ]
  })
}

test "the standard list is one entry, which has all of its duties and pairs"
    with scenarios, test_tabs {
  play(() => {
    ida = signed_in("admin")
    ida.send(Server.standard_list.load())
    tab = ida.open_tab("/changes")
    expect entries(tab).size == 1
    tab.click("Loaded the standard list")
    lines = tab.texts(css("details .stack strong"))
    expect lines.size == 24 and lines[0] == "Added the duty “Prepare refunds”"
    expect lines[12] == "Forbade the pair “Prepare refunds” and “Approve refunds”"
  })
}

test "a long record is read a page at a time" with scenarios, test_tabs {
  play(() => {
    ida = signed_in("admin")
    for n in 1..=26 { _ = add_duty(ida, "Duty {n}") }
    tab = ida.open_tab("/changes")
    expect tab.texts(css("tbody strong"))
      == List.filled_by(25, i => "Added the duty “Duty {26 - i}”")
    tab.click("Next page")
    expect tab.texts(css("tbody strong")) == ["Added the duty “Duty 1”"]
    expect ida.send(Server.changes.list(page: u32.max_value())).entries.is_empty()
  })
}

test "only an auditor has a link to the record, or can ask for it" with scenarios, test_tabs {
  play(() => {
    (ida, ann) = (refund_office(), hired("Ann").client)
    expect ida.open_tab("/").is_visible("Changes") and not ann.open_tab("/").is_visible("Changes")
    expect ann.open_tab("/changes").texts(css("h1")) == ["This page is only for auditors."]
    expect ann.send(Server.changes.list()) fails e and e.kind is :forbidden
    expect anonymous().send(Server.changes.list()) fails e and e.kind is :signed_out
  })
}

// ## The cases that a change ends

const both: List<Str> = ["Prepare refunds", "Approve refunds"]
const refunds = "“Prepare refunds” and “Approve refunds”"

test "an auditor who ends their own case is marked, and the entry never reads differently"
    with scenarios, test_tabs {
  play(() => {
    (ida, al, bo) = (refund_office(), hired("Al", role: :auditor), hired("Bo"))
    for person in [al, bo] { person.answers(both) }
    earlier = record_of(ida)
    move_clock(90m)
    al.client.send(Server.pairs.remove(Seen.of(ida.send(Server.pairs.list())[0])))
    removal =
      "Al Removed the pair {refunds} Risk: High Ended their own case Al: {refunds} Bo: {refunds}"
    expect record_of(ida) == [removal] + earlier
    expect ida.open_tab("/changes").texts(css("tbody td"))[0] == "Mar 1, 2027, 10:30 AM"

    renaming = Edit.of(Profile { name: "Al" }, Profile { name: "Alf" })
    _ = ida.send(Server.people.rename(al.id, renaming))
    rename(ida, ida.send(Server.duties.list())[0].id, "Draft refunds")
    later = record_of(ida)
    expect later[2..] == [removal] + earlier
    kill()
    start([])
    expect record_of(ida) == later
  })
}

test "a departure ends the leaver's case and their stand-in's" with scenarios, test_tabs {
  play(() => {
    (ida, al, ann, bo) = (refund_office(), hired("Al", role: :auditor), hired("Ann"), hired("Bo"))
    ann.answers(both, stand_in: bo)
    bo.answers([])
    al.client.send(Server.people.set_disabled(ann.id, true))
    record = record_of(ida)
    expect record[0] == "Al Marked Ann as having left Ann: {refunds} Bo: {refunds}"

    inviting = Server.people.invite(Profile { name: "ann" }, "new@example.com", :employee)
    expect al.client.send(inviting) fails e and e.kind is :invalid
    renaming = Edit.of(Profile { name: "Bo" }, Profile { name: "Ann" })
    expect al.client.send(Server.people.rename(bo.id, renaming)) fails e and e.kind is :invalid
    expect record_of(ida) == record
  })
}

test "an auditor's case for two absences only ends with the second departure"
    with scenarios, test_tabs {
  play(() => {
    (ida, al, ann, bo) = (refund_office(), hired("Al", role: :auditor), hired("Ann"), hired("Bo"))
    al.answers(["Approve refunds"])
    for person in [ann, bo] { person.answers(["Prepare refunds"], stand_in: al) }
    for person in [ann, bo] { al.client.send(Server.people.set_disabled(person.id, true)) }
    expect record_of(ida)[..2] == [
      "Al Marked Bo as having left Ended their own case Al: {refunds}",
      "Al Marked Ann as having left",
    ]
  })
}

test "withdrawing a stand-in's invitation ends their case" with scenarios, test_tabs {
  play(() => {
    (ida, ann) = (refund_office(), hired("Ann"))
    ida.send(Server.people.invite(Profile { name: "Di" }, "di@example.com", :employee))
    di = Worker { client: anonymous(), id: ida.send(Server.people.list())[2].id }
    ann.answers(both, stand_in: di)
    ida.send(Server.people.withdraw(di.id))
    expect record_of(ida)[0]
      == "Lead auditor Withdrew Di's invitation at di@example.com Di: {refunds}"
  })
}
