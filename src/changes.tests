import calls { Edit, Seen }
import tasks
import test_tabs { BrowserTab, css }
import server/scenarios { TestClient, anonymous, kill, move_clock, start }
import ./cases
import ./conflicts { Pair }
import ./duties { ListedDuty }
import ./forms
import ./main { play }
import ./my_form
import ./office {
  Worker, add_duty, forbid_pair, hired, refund_office, refunds, rename_duty, retire, reword,
  signed_in,
}
import ./pairs { ListedPair }
import ./people { Account }
import ./roles { Role }
import ./standard_list
import ./state { Concern, Profile, Risk, Wording }

// Gives the text of each entry, without its time.
fn entries(tab: BrowserTab) -> List<Text> {
  tab.texts(css("tbody tr")).map(row => Text(row.cut_text(" AM ").1 else panic("no time in {row}")))
}

fn record_of(auditor: TestClient) -> List<Text> { entries(auditor.open_tab("/changes")) }

test "each change to a duty or a pair says who changed what, from what to what"
    with scenarios, test_tabs {
  play(() => {
    ida = signed_in("admin")
    expect ida.open_tab("/changes").is_visible("No change has been recorded yet.")
    file = Wording { name: "File", area: "Records", description: "On paper." }
    (id, pay) = (ida.send(Server.duties.add(file)), add_duty(ida, "Pay"))
    pair = forbid_pair(ida, id, pay)
    _ = reword(ida, "File", _ => Wording { name: "Scan", area: "Desk" })
    theft = Concern { risk: :low, harm: "Theft" }
    _ = ida.send(Server.pairs.update(pair, Edit.of(Concern { risk: :high }, theft)))
    ida.send(Server.pairs.remove(Seen.of(ida.send(Server.pairs.list())[0])))
    retire(ida, "Pay")
    ida.send(Server.duties.restore(pay))
    ida.send(Server.forms.ask_again())
    expect record_of(ida) == [
      "Lead auditor Started a new round",
      "Lead auditor Restored the duty “Pay”",
      "Lead auditor Retired the duty “Pay”",
      "Lead auditor Removed the pair “Scan” and “Pay” Risk: Low What could go wrong: Theft",
      "Lead auditor Changed the pair “Scan” and “Pay” Risk: from “High” to “Low” What could go wrong: from nothing to “Theft”",
      "Lead auditor Changed the duty “File” Name: from “File” to “Scan” Area: from “Records” to “Desk” What it involves: from “On paper.” to nothing",
      "Lead auditor Forbade the pair “File” and “Pay” Risk: High",
      "Lead auditor Added the duty “Pay” Area: Refunds",
      "Lead auditor Added the duty “File” Area: Records What it involves: On paper.",
    ]
  })
}

test "so does each change to a person, under the names that people had then"
    with scenarios, test_tabs {
  play(() => {
    (ida, al) = (signed_in("admin"), hired("Al", "Clerk"))
    ida.send(Server.people.set_role(al.id, :auditor))
    renaming = Edit.of(Profile { name: "Al", job_title: "Clerk" }, Profile { name: "Alf" })
    _ = al.client.send(Server.people.rename(al.id, renaming))
    for has_left in [true, false] { ida.send(Server.people.set_disabled(al.id, has_left)) }
    expect record_of(ida) == [
      "Lead auditor Let Alf back in",
      "Lead auditor Marked Alf as having left",
      "Al Changed Al's details Name: from “Al” to “Alf” Job title: from “Clerk” to nothing",
      "Lead auditor Changed Al's role Role: from “Employee” to “Auditor”",
      "Lead auditor Invited Al at al@example.com Role: Employee Job title: Clerk",
    ]
  })
}

test "an invitation is recorded, and so are sending it again and withdrawing it"
    with scenarios, test_tabs {
  play(() => {
    al = hired("Al", role: :auditor).client
    inviting = Server.people.invite(Profile { name: "Di" }, "di@example.com", :employee)
    al.send(inviting)
    al.send(Server.people.withdraw(al.send(Server.people.list())[2].id))
    al.send(inviting)
    al.send(Server.people.invite_again(al.send(Server.people.list())[2].id))
    expect record_of(al)[..4] == [
      "Al Sent Di a new invitation at di@example.com",
      "Al Invited Di at di@example.com Role: Employee",
      "Al Withdrew Di's invitation at di@example.com",
      "Al Invited Di at di@example.com Role: Employee",
    ]
  })
}

test "the standard list is one entry, which has all of its duties and pairs"
    with scenarios, test_tabs {
  play(() => {
    ida = signed_in("admin")
    ida.send(Server.standard_list.load())
    tab = ida.open_tab("/changes")
    expect entries(tab).size == 1
    tab.click("Loaded the standard list")
    lines = tab.texts(css("details .stack strong"))
    expect lines.size == 24 and lines[0] == "Added the duty “Prepare refunds”"
    expect lines[12] == "Forbade the pair “Prepare refunds” and “Approve refunds”"
  })
}

test "a long record is read a page at a time" with scenarios, test_tabs {
  play(() => {
    ida = signed_in("admin")
    for n in 1..=26 { _ = add_duty(ida, "Duty {n}") }
    tab = ida.open_tab("/changes")
    expect tab.texts(css("tbody strong"))
      == List.filled_by(25, i => "Added the duty “Duty {26 - i}”")
    tab.click("Next page")
    expect tab.texts(css("tbody strong")) == ["Added the duty “Duty 1”"]
    expect ida.send(Server.changes.list(page: u32.max_value())).entries.is_empty()
  })
}

test "only an auditor has a link to the record, or can ask for it" with scenarios, test_tabs {
  play(() => {
    (ida, ann) = (refund_office(), hired("Ann").client)
    expect ida.open_tab("/").is_visible("Changes") and not ann.open_tab("/").is_visible("Changes")
    expect ann.open_tab("/changes").texts(css("h1")) == ["This page is only for auditors."]
    expect ann.send(Server.changes.list()) fails e and e.kind is :forbidden
    expect anonymous().send(Server.changes.list()) fails e and e.kind is :signed_out
  })
}

// ## The cases that a change ends

const quoted_refunds = "“Prepare refunds” and “Approve refunds”"

test "an auditor who ends their own case is marked, and the entry never reads differently"
    with scenarios, test_tabs {
  play(() => {
    (ida, al, bo) = (refund_office(), hired("Al", role: :auditor), hired("Bo"))
    for person in [al, bo] { person.answers(refunds) }
    earlier = record_of(ida)
    move_clock(90m)
    al.client.send(Server.pairs.remove(Seen.of(ida.send(Server.pairs.list())[0])))
    removal = "Al Removed the pair {quoted_refunds} Risk: High Ended their own case Al: {quoted_refunds} Bo: {quoted_refunds}"
    expect record_of(ida) == [removal] + earlier
    expect ida.open_tab("/changes").texts(css("tbody td"))[0] == "Mar 1, 2027, 10:30 AM"

    renaming = Edit.of(Profile { name: "Al" }, Profile { name: "Alf" })
    _ = ida.send(Server.people.rename(al.id, renaming))
    rename_duty(ida, "Prepare refunds", "Draft refunds")
    later = record_of(ida)
    expect later[2..] == [removal] + earlier
    kill()
    start([])
    expect record_of(ida) == later
  })
}

test "a departure ends the leaver's case and their stand-in's" with scenarios, test_tabs {
  play(() => {
    (ida, al, ann, bo) = (refund_office(), hired("Al", role: :auditor), hired("Ann"), hired("Bo"))
    ann.answers(refunds, stand_in: bo)
    bo.answers([])
    al.client.send(Server.people.set_disabled(ann.id, true))
    record = record_of(ida)
    expect record[0] == "Al Marked Ann as having left Ann: {quoted_refunds} Bo: {quoted_refunds}"

    inviting = Server.people.invite(Profile { name: "ann" }, "new@example.com", :employee)
    expect al.client.send(inviting) fails e and e.kind is :invalid
    renaming = Edit.of(Profile { name: "Bo" }, Profile { name: "Ann" })
    expect al.client.send(Server.people.rename(bo.id, renaming)) fails e and e.kind is :invalid
    expect record_of(ida) == record
  })
}

test "an auditor's case for two absences only ends with the second departure"
    with scenarios, test_tabs {
  play(() => {
    (ida, al, ann, bo) = (refund_office(), hired("Al", role: :auditor), hired("Ann"), hired("Bo"))
    al.answers(["Approve refunds"])
    for person in [ann, bo] { person.answers(["Prepare refunds"], stand_in: al) }
    for person in [ann, bo] { al.client.send(Server.people.set_disabled(person.id, true)) }
    expect record_of(ida)[..2] == [
      "Al Marked Bo as having left Ended their own case Al: {quoted_refunds}",
      "Al Marked Ann as having left",
    ]
  })
}

test "withdrawing a stand-in's invitation ends their case" with scenarios, test_tabs {
  play(() => {
    (ida, ann) = (refund_office(), hired("Ann"))
    ida.send(Server.people.invite(Profile { name: "Di" }, "di@example.com", :employee))
    di = Worker { client: anonymous(), id: ida.send(Server.people.list())[2].id }
    ann.answers(refunds, stand_in: di)
    ida.send(Server.people.withdraw(di.id))
    expect record_of(ida)[0]
      == "Lead auditor Withdrew Di's invitation at di@example.com Di: {quoted_refunds}"
  })
}

// ## Any requests, in any order

type Request =
  | invite
  | withdraw
  | rename
  | set_role
  | leave
  | come_back
  | add_duty
  | reword
  | retire
  | restore
  | forbid
  | update_pair
  | remove_pair
  | new_round
  | standard_list

// `which` picks a person, duty or pair, and `value` what it's given. Both have few choices, so that
// many requests are refused or change nothing.
data Step { is_by_lead: Bool, request: Request, which: u8, value: u8 }

fn Step.send(self, auditor: TestClient) {
  (which, value) = (Int(@which), Int(@value) % 3)
  accounts = auditor.send(Server.people.list())
  duties = auditor.send(Server.duties.list())
  listed = auditor.send(Server.pairs.list())
  (person, duty) = (accounts[which % accounts.size], duties[which % duties.size])
  pair = listed.get(which % 2) else listed.first()
  profile = Profile { name: ["Ann", "Bo", "Zed"][value] }
  wording = Wording { name: ["Prepare refunds", "File", "Scan"][value], area: "Refunds" }
  concern = Concern { risk: Risk.all[value] }
  match @request {
    :invite => auditor.send(Server.people.invite(profile, "{which}@example.com", :employee))
    :withdraw => auditor.send(Server.people.withdraw(person.id))
    :rename => _ = auditor.send(Server.people.rename(person.id, Edit.of(person.profile, profile)))
    :set_role => auditor.send(Server.people.set_role(person.id, Role.all[value]))
    :leave => auditor.send(Server.people.set_disabled(person.id, true))
    :come_back => auditor.send(Server.people.set_disabled(person.id, false))
    :add_duty => _ = auditor.send(Server.duties.add(wording))
    :reword => _ = reword(auditor, duty.wording.name, _ => wording)
    :retire => retire(auditor, duty.wording.name)
    :restore => auditor.send(Server.duties.restore(duty.id))
    :forbid => auditor.send(Server.pairs.forbid(concern, duty.id, duties[value].id))
    :update_pair => if pair is some(it) {
      _ = auditor.send(Server.pairs.update(it.pair.ids, Edit.of(it.concern, concern)))
    }
    :remove_pair => if pair is some(it) { auditor.send(Server.pairs.remove(Seen.of(it))) }
    :new_round => auditor.send(Server.forms.ask_again())
    :standard_list => auditor.send(Server.standard_list.load())
  }
}

fn all_that_shows(lead: TestClient) -> (List<Account>, List<ListedDuty>, List<ListedPair>, Int) {
  (
    lead.send(Server.people.list()),
    lead.send(Server.duties.list()),
    lead.send(Server.pairs.list()),
    lead.send(Server.my_form.get()).edition,
  )
}

fn case_keys(auditor: TestClient) -> List<(Text, Pair)> {
  auditor.send(Server.cases.list()).map(case => (case.holder.id, case.forbidden.pair.ids))
}

fn check_entries(steps: [Step]) {
  (ida, al, ann, bo) = (refund_office(), hired("Al", role: :auditor), hired("Ann"), hired("Bo"))
  _ = add_duty(ida, "File")
  ida.send(Server.people.invite(Profile { name: "Di" }, "di@example.com", :employee))
  di = Worker { client: anonymous(), id: ida.send(Server.people.list())[4].id }
  al.answers(["Approve refunds"])
  ann.answers(["Prepare refunds", "File"], stand_in: al)
  bo.answers(refunds, stand_in: di)
  for step in steps {
    (shown, held) = (all_that_shows(ida), case_keys(ida))
    earlier = ida.send(Server.changes.list()).entries

    // Al can't demote or disable Ida, even as a lead, or nobody would be left to read the record.
    is_by_lead = step.is_by_lead
      or (step.request is :set_role | :leave and Int(step.which) % shown.0.size == 0)
    step.send(if is_by_lead { ida } else { al.client }) catch refusal {
      expect refusal.kind is :invalid | :forbidden | :signed_out
    }

    later = ida.send(Server.changes.list()).entries
    if all_that_shows(ida) == shown {
      expect later == earlier
      continue
    }

    expect later[1..] == earlier[..min(earlier.size, 24)]
    (entry, remaining) = (later[0], case_keys(ida))
    ended = held.filter(key => not remaining.has(key))
    expect entry.ended.size == ended.size
    expect ended.all(key => entry.ended.any(it => (it.holder_id, it.pair) == key))
    expect (entry.by_id == al.id) != is_by_lead
    expect entry.ends_own_case == ended.any(key => key.0 == entry.by_id)
  }
}

test "a request adds one entry if it changes anything, and none otherwise" (steps: [Step; 20])
    with scenarios {
  set_time_limit(5m)
  play(() => check_entries(steps))
}

test "so does each kind of request, when it's sent twice" with scenarios {
  (request, which) = (each(Request.all), each(u8(0), 2, 4))
  step = Step { is_by_lead: true, request, which, value: 0 }
  play(() => check_entries([step, step]))
}

test "auditors who act at once each get an entry, and a case is only ended once" with scenarios {
  play(() => {
    (ida, al, ann) = (refund_office(), hired("Al", role: :auditor), hired("Ann"))
    ann.answers(refunds)
    removing = Server.pairs.remove(Seen.of(ida.send(Server.pairs.list())[0]))
    calls = [removing, removing, Server.people.set_disabled(ann.id, true)]
    (auditors, count) = ([ida, al.client, al.client], ida.send(Server.changes.list()).entries.size)
    simulate(only: [], () => {
      statuses = tasks.map_index(3, i => auditors[i].post_call(calls[i]).status())
      record = ida.send(Server.changes.list()).entries
      expect statuses.count(it => it == 200) == 2 and record.size == count + 2
      expect record.flat_map(it => it.ended).map(it => it.holder_name) == ["Ann"]
    })
  })
}

test "a change and its entry are saved together, even if the server crashes or its disk fails"
    with scenarios {
  play(() => {
    ida = refund_office()
    removing = Server.pairs.remove(Seen.of(ida.send(Server.pairs.list())[0]))
    _ = simulate(() => ida.post_call(removing))
    kill()
    start([])
    is_removed = ida.send(Server.pairs.list()).is_empty()
    expect ida.send(Server.changes.list()).entries.size == if is_removed { 4 } else { 3 }
  })
}
