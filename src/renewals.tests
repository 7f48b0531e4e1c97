import calls { Seen }
import tasks
import test_tabs { BrowserTab, css }
import server/scenarios { TestClient, becomes_true, kill, move_clock, start, wait }
import ./duties
import ./exceptions
import ./main { play, play_in_zone }
import ./office {
  Worker, allow, case_of, hired, june_30, march, prepare, recording, refunds, rename_duty,
  renewing_ids, reword, rows, signed_in, standard_office,
}
import ./people
import ./state { Wording }

// Ida is the lead auditor, and Jo is an auditor.
data Quarter { ida: TestClient, jo: TestClient, ann: Worker, bo: Worker, cy: Worker }

const anns_reason = " Flo checks each refund.\n\nShe signs the  list. "
const bos_reason = "Appeals are sampled."
const cys_reason = "The till is counted daily."

// Ann's exception ends on March 1, Bo's on the 15th and Cy's on the 16th.
fn end_of_quarter() -> Quarter {
  (ida, jo) = (standard_office(), hired("Jo", role: :auditor).client)
  (ann, bo, cy) = (hired("Ann"), hired("Bo"), hired("Cy"))
  ann.answers(refunds)
  bo.answers(["Assess tax", "Decide appeals"])
  cy.answers(["Receive payments", "Post payments"])
  for (holder, day, reason) in [(ann, 1, anns_reason), (bo, 15, bos_reason), (cy, 16, cys_reason)] {
    ida.send(Server.exceptions.record(Seen.of(case_of(ida, holder)), march(day), reason))
  }

  Quarter { ida, jo, ann, bo, cy }
}

fn ending_soon_for(auditor: TestClient) -> List<Text> {
  auditor.send(Server.renewals.due())
    .map(it => it.exception.holder.name + (it.left_out.map(why => " {why.name}") else ""))
}

// A scene starts just after 09:00 UTC on March 1, which is 18:00 in the zone that's 9 hours ahead.
test "an exception is ending soon from 14 days before its last, by the office's clock"
    with scenarios {
  (zone, until_midnight): (Str, Duration) = each(("UTC0", 15h), ("JST-9", 6h), ("EST5", 20h))
  play_in_zone(zone, () => {
    office = end_of_quarter()
    move_clock(until_midnight - 5m)
    expect ending_soon_for(office.jo) == ["Ann", "Bo"]
    move_clock(5m)
    expect ending_soon_for(office.jo) == ["Bo", "Cy"]
  })
}

test "those that end on one day go by name, and none that was replaced is listed" with scenarios {
  play(() => {
    office = end_of_quarter()
    for name in ["Zed", "Émile", "al"] {
      person = hired(name)
      person.answers(refunds)
      allow(office.ida, person, march(15))
    }

    allow(office.ida, office.cy, march(2))
    allow(office.ida, office.ann, march(31))
    expect ending_soon_for(office.jo) == ["Cy", "al", "Bo", "Émile", "Zed"]
  })
}

test "an exception is left out if its case has gone, or for the auditor whom it covers"
    with scenarios {
  play(() => {
    office = end_of_quarter()
    office.ida.send(Server.people.set_role(office.ann.id, :auditor))

    // He still has a case, but for another pair.
    office.bo.answers(refunds)
    expect ending_soon_for(office.jo) == ["Ann", "Bo case_gone"]
    expect ending_soon_for(office.ann.client) == ["Ann own", "Bo case_gone"]
  })
}

// ## Renewing

// Gives the ids that the dialog would now show for these people.
fn ids_for(auditor: TestClient, names: [Str]) -> Set<Text> {
  listed = auditor.send(Server.renewals.due()).map(it => it.exception)
  Set.of(listed.filter(it => names.has(it.holder.name)).map(it => it.id))
}

fn renewing(auditor: TestClient, names: [Str], ends_on: Date = june_30) -> calls.ExportCall<Int> {
  renewing_ids(auditor, ids_for(auditor, names), ends_on)
}

fn saved(auditor: TestClient) -> List<ListedException> {
  auditor.send(Server.exceptions.register()).exceptions
}

// Gives each row of the register, in alphabetical order.
fn register_of(auditor: TestClient) -> List<Text> {
  saved(auditor)
    .map(it => {
      closed = it.closed.map(closing => " on {closing.on} by {closing.by}") else ""
      "{it.holder.name}, {it.recorded_on} to {it.ends_on}, by {it.recorded_by}: {it.stage.name}{closed}"
    })
    .sorted()
}

const with_two_renewed: List<Text> = [
  "Ann, 2027-03-01 to 2027-03-01, by Lead auditor: replaced on 2027-03-01 by Jo",
  "Ann, 2027-03-01 to 2027-06-30, by Jo: in_force",
  "Bo, 2027-03-01 to 2027-03-15, by Lead auditor: replaced on 2027-03-01 by Jo",
  "Bo, 2027-03-01 to 2027-06-30, by Jo: in_force",
  "Cy, 2027-03-01 to 2027-03-16, by Lead auditor: in_force",
]

test "a renewal keeps each reason word for word, and lasts through its new last day"
    with scenarios {
  play(() => {
    office = end_of_quarter()
    expect office.jo.send(renewing(office.jo, ["Ann", "Bo"])) == 2
    kill()
    start([])
    expect register_of(office.jo) == with_two_renewed
    expect saved(office.jo).map(it => it.reason)
      == [bos_reason, anns_reason, cys_reason, bos_reason, anns_reason]

    move_clock(24h * 121)
    expect signed_in("admin").send(Server.exceptions.register()).today == june_30
    expect case_of(signed_in("admin"), office.ann).excepted_until == june_30
    move_clock(24h)
    expect case_of(signed_in("admin"), office.ann).excepted_until is none
  })
}

test "a renewal starts on the day that it's made, with that day's names for the duties"
    with scenarios {
  play(() => {
    Quarter { ida, jo, .. } = end_of_quarter()
    rename_duty(ida, "Assess tax", "Set tax")
    move_clock(48h)
    expect jo.send(renewing(jo, ["Bo"])) == 1
    [newer, _, older, _] = saved(jo) else never
    expect (newer.pair.first, older.pair.first) == ("Set tax", "Assess tax")
    expect newer.recorded_on == march(3) and older.closed?.on == march(3)
  })
}

type Meanwhile = expired | withdrawn | replaced | unticked | left | pair_removed

test "nothing is renewed if one has ended or lost its case since it was shown" with scenarios {
  play(() => {
    Quarter { ida, jo, bo, .. } = end_of_quarter()
    move_clock(24h)
    call = renewing_ids(jo, Set.of(ids_for(jo, ["Cy"]).keys() + ids_for(jo, ["Bo"]).keys()))
    meanwhile = each(Meanwhile.all)
    match meanwhile {
      :expired => move_clock(24h * 14)
      :withdrawn => ida.send(Server.exceptions.withdraw(saved(ida)[1].id))
      :replaced => allow(ida, bo, march(15))
      :unticked => bo.answers(["Assess tax"])
      :left => ida.send(Server.people.set_disabled(bo.id, true))
      :pair_removed => ida.send(Server.pairs.remove(Seen.of(case_of(ida, bo).forbidden)))
    }

    why = match meanwhile {
      :expired => "has expired"
      :withdrawn => "has been withdrawn"
      :replaced => "has been replaced"
      else => "has lost its case"
    }

    before = saved(jo)
    expect jo.send(call) fails e
      and e.message.starts_with("Bo's exception for Assess tax and Decide appeals {why}.")
    expect saved(jo) == before
  })
}

test "either duty's new name stops a renewal, as does a name that's missing from the request"
    with scenarios {
  play(() => {
    Quarter { ida, jo, .. } = end_of_quarter()
    (before, call) = (saved(jo), renewing(jo, ["Ann", "Bo"]))
    expect jo.send(Server.renewals.renew(ids_for(jo, ["Bo"]), Map(), june_30)) fails e
      and e.message.contains("reworded")
    duty = each("Assess tax", "Decide appeals")
    rename_duty(ida, duty, duty.upper_ascii())
    expect jo.send(call) fails e
      and e.message.starts_with("Bo's")
      and e.message.contains("reworded")
    expect saved(jo) == before

    rename_duty(ida, duty.upper_ascii(), duty)
    expect jo.send(call) == 2
  })
}

test "nothing is renewed for an employee, or that the dialog wouldn't have offered" with scenarios {
  play(() => {
    Quarter { ida, jo, bo, cy, .. } = end_of_quarter()
    before = saved(ida)
    expect cy.client.send(renewing(jo, ["Bo"])) fails e and e.kind is :forbidden
    ida.send(Server.people.set_role(bo.id, :auditor))
    expect bo.client.send(renewing(jo, ["Ann", "Bo"])) fails e
      and e.message.contains("Another auditor")
    expect jo.send(renewing_ids(jo, Set.of(before.map(it => it.id)))) fails e
      and e.message.starts_with("Cy's")
      and e.message.contains("isn't ending soon")
    expect jo.send(renewing_ids(jo, Set.of([before[1].id, "made up"]))) fails e
      and e.kind is :not_found
    expect saved(ida) == before
  })
}

test "a request that's sent twice renews once, even if the new exception is ending soon"
    with scenarios {
  play(() => {
    jo = end_of_quarter().jo
    call = renewing(jo, ["Ann"], each(march(2), june_30))
    expect jo.send(call) == 1
    expect jo.send(call) fails e and e.message.contains("has been replaced")
    expect saved(jo).size == 4
  })
}

test "of a renewal and another decision on one of its exceptions, just one is saved"
    with scenarios {
  play(() => {
    Quarter { ida, jo, bo, .. } = end_of_quarter()
    (both, bos) = (renewing(jo, ["Ann", "Bo"]), renewing(ida, ["Bo"], march(31)))
    (withdrawing, replacing) =
      (Server.exceptions.withdraw(saved(ida)[1].id), recording(case_of(ida, bo), march(31)))
    simulate(only: [], () => {
      statuses = tasks.map_index(4, i => match i {
        0 => jo.post_call(both).status()
        1 => ida.post_call(bos).status()
        2 => ida.post_call(withdrawing).status()
        else => ida.post_call(replacing).status()
      })

      expect statuses.count(it => it == 200) == 1
      if statuses[0] == 200 {
        expect register_of(jo) == with_two_renewed
      } else {
        expect saved(jo).all(it => it.recorded_by != "Jo" and it.closed?.by != "Jo")
      }
    })
  })
}

test "a renewal is saved whole or not at all, even if the server crashes or its disk fails"
    with scenarios {
  play(() => {
    jo = end_of_quarter().jo
    (before, call) = (register_of(jo), renewing(jo, ["Ann", "Bo"]))
    same_request = jo.with_header("idempotency-key", "quarter")
    _ = simulate(() => same_request.post_call(call))
    kill()
    start([])
    expect register_of(jo) == before or register_of(jo) == with_two_renewed
    expect same_request.send(call) == 2 and register_of(jo) == with_two_renewed
  })
}

// ## Through the page

const renew_button = "Renew those ending soon"
const anns_box = "Ann: Prepare refunds and Approve refunds"
const bos_box = "Bo: Assess tax and Decide appeals"

fn open_dialog(auditor: TestClient) -> BrowserTab {
  tab = auditor.open_tab("/exceptions")
  tab.click(renew_button)
  tab
}

fn names_in_dialog(tab: BrowserTab) -> List<Text> { tab.texts(css("dialog tbody strong")) }

fn renew_to(tab: BrowserTab, last_day: Str) {
  tab.type("New last day", last_day)
  tab.click("Renew")
}

test "an auditor renews all that are ending soon, and the button goes" with scenarios, test_tabs {
  play(() => {
    jo = end_of_quarter().jo
    tab = open_dialog(jo)
    expect rows(tab, within: "dialog") == [
      "Ann Prepare refunds Approve refunds Flo checks each refund. She signs the list. Mar 1, 2027",
      "Bo Assess tax Decide appeals Appeals are sampled. Mar 15, 2027",
    ]
    expect tab.is_checked(anns_box) and tab.is_checked(bos_box)
    renew_to(tab, "2027-06-30")
    expect tab.is_visible("2 exceptions were renewed.") and not tab.is_visible(renew_button)
    expect rows(tab).size == 5 and register_of(jo) == with_two_renewed
  })
}

test "one that's unticked runs to its end" with scenarios, test_tabs {
  play(() => {
    office = end_of_quarter()
    tab = open_dialog(office.jo)
    tab.click(anns_box)
    expect tab.is_visible("1 of 2 ticked")
    renew_to(tab, "2027-06-30")
    expect tab.is_visible("1 exception was renewed.")
    expect case_of(office.jo, office.ann).excepted_until == march(1)
    move_clock(24h)
    expect case_of(office.jo, office.ann).excepted_until is none
    expect names_in_dialog(open_dialog(office.jo)) == ["Cy"]
  })
}

test "a renewal needs a tick, and a day that's later than every ticked one's"
    with scenarios, test_tabs {
  play(() => {
    jo = end_of_quarter().jo
    (before, tab) = (saved(jo), open_dialog(jo))
    renew_to(tab, "2027-03-15")
    expect tab.is_visible("The new last day has to be later than that of every ticked exception.")
    for box in [anns_box, bos_box] { tab.click(box) }
    renew_to(tab, "2027-06-30")
    expect tab.is_visible("Tick at least one exception to renew.") and saved(jo) == before
    tab.click(anns_box)
    renew_to(tab, "2027-03-15")
    expect saved(jo).size == 4
      and register_of(jo).has("Ann, 2027-03-01 to 2027-03-15, by Jo: in_force")
  })
}

test "unticking the later one is enough to have a refused day accepted" with scenarios, test_tabs {
  play(() => {
    tab = open_dialog(end_of_quarter().jo)
    renew_to(tab, "2027-03-15")
    tab.click(bos_box)
    tab.click("Renew")
    expect tab.is_visible("1 exception was renewed.")
  })
}

test "one whose case has gone is shown as left out, and runs to its end" with scenarios, test_tabs {
  play(() => {
    Quarter { ida, jo, bo, .. } = end_of_quarter()
    has_left = each(false, true)
    if has_left {
      ida.send(Server.people.set_disabled(bo.id, true))
    } else {
      bo.answers(["Assess tax"])
    }

    (bos, tab) = (saved(jo)[1], open_dialog(jo))
    expect rows(tab, within: "dialog")[1].starts_with("Bo Left out: its case has gone Assess tax")
    expect tab.count(css("dialog [type=checkbox]")) == 1
    renew_to(tab, "2027-06-30")
    expect tab.is_visible("1 exception was renewed.") and saved(jo)[0].holder.name == "Ann"
    tab.close()
    move_clock(24h * 14)
    expect saved(jo)[2] == bos and bos.stage is :in_force
    move_clock(24h)
    expect saved(jo)[2].stage is :expired
  })
}

test "an auditor's own is shown as left out, and the rest are renewed" with scenarios, test_tabs {
  play(() => {
    Quarter { ida, ann, .. } = end_of_quarter()
    ida.send(Server.people.set_role(ann.id, :auditor))
    tab = open_dialog(ann.client)
    expect rows(tab, within: "dialog")[0].starts_with("Ann Left out: another auditor has to renew")
    renew_to(tab, "2027-06-30")
    expect saved(ida).size == 4
      and register_of(ida).has("Bo, 2027-03-01 to 2027-06-30, by Ann: in_force")
  })
}

test "the search makes no difference, and an exception for an absence is renewed too"
    with scenarios, test_tabs {
  play(() => {
    Quarter { ida, jo, .. } = end_of_quarter()
    (di, ed) = (hired("Di"), hired("Ed"))
    di.answers(["Prepare refunds"], stand_in: ed)
    ed.answers(["Approve refunds"])
    allow(ida, ed, march(10))
    tab = jo.open_tab("/exceptions")
    tab.type("Search", each("Ann", "Cy", "nobody at all"))
    tab.click(renew_button)
    expect names_in_dialog(tab) == ["Ann", "Ed", "Bo"]
    renew_to(tab, "2027-06-30")
    expect tab.is_visible("3 exceptions were renewed.")
    tab.close()
    move_clock(24h * 10)
    expect rows(jo.open_tab("/absences")).any(row => row.starts_with("Di Ed Under an exception"))
  })
}

test "a dialog that's out of date is refused, until the auditor looks again"
    with scenarios, test_tabs {
  play(() => {
    Quarter { ida, jo, .. } = end_of_quarter()
    (tab, for_ann) = (open_dialog(jo), renewing(jo, ["Ann"]))
    ida.send(Server.exceptions.withdraw(saved(ida)[1].id))
    before = saved(jo)
    wait(5s)
    renew_to(tab, "2027-06-30")
    expect tab.has_text(
      css("dialog"),
      "Bo's exception for Assess tax and Decide appeals has been withdrawn.",
    )
    expect saved(jo) == before

    tab.click("Cancel")
    tab.click(renew_button)
    expect names_in_dialog(tab) == ["Ann"]
    renew_to(tab, "2027-06-30")
    expect tab.is_visible("1 exception was renewed.")
    expect jo.send(for_ann) fails e and e.message.contains("has been replaced")
    expect saved(jo).size == 4
  })
}

test "one that comes to be ending soon or gets its case back while the dialog is open isn't renewed"
    with scenarios, test_tabs {
  play(() => {
    Quarter { ida, jo, bo, cy, .. } = end_of_quarter()
    bo.answers([])
    tab = open_dialog(jo)
    bo.answers(["Assess tax", "Decide appeals"])
    allow(ida, cy, march(2))
    wait(5s)
    renew_to(tab, "2027-06-30")
    expect tab.is_visible("1 exception was renewed.") and ending_soon_for(jo) == ["Cy", "Bo"]
  })
}

test "a dialog stays open to say why it's refused, even once its button has gone"
    with scenarios, test_tabs {
  play(() => {
    Quarter { ida, jo, .. } = end_of_quarter()
    tab = open_dialog(jo)
    _ = ida.send(renewing(ida, ["Ann", "Bo"]))
    expect becomes_true(5s, () => tab.count(css("main > header button")) == 0)
    renew_to(tab, "2027-09-30")
    expect tab.has_text(css("dialog"), "has been replaced.") and saved(jo).size == 5
  })
}

test "the dialog shows a duty's new name beside the one that was recorded"
    with scenarios, test_tabs {
  play(() => {
    Quarter { ida, jo, .. } = end_of_quarter()
    rename_duty(ida, "Assess tax", "Set tax")
    expect rows(open_dialog(jo), within: "dialog")[1]
      .starts_with("Bo Set tax Decide appeals Recorded as Assess tax and Decide appeals")
  })
}

// Gives Ida, and then Jo. Ann's exception ends on March 4, and Bo's on the 5th.
fn two_ending_soon() -> (TestClient, TestClient) {
  (ida, ann, bo) = (standard_office(), hired("Ann"), hired("Bo"))
  ann.answers(refunds)
  bo.answers(["Assess tax", "Decide appeals"])
  allow(ida, ann, march(4))
  allow(ida, bo, march(5))
  (ida, hired("Jo", role: :auditor).client)
}

test "nothing is renewed if a duty has been renamed since the dialog showed it"
    with scenarios, test_tabs {
  play(() => {
    (ida, jo) = two_ending_soon()
    (before, tab) = (saved(ida), open_dialog(ida))
    rename_duty(jo, "Prepare refunds", "Enter refunds")
    wait(5s)
    renew_to(tab, "2027-06-30")
    expect saved(ida) == before and before.size == 2
    expect tab.is_visible(
      "Ann's exception for Prepare refunds and Approve refunds has a duty that's been reworded to “Enter refunds”. Untick it, or open this list again."
    )

    tab.click(anns_box)
    tab.click("Renew")
    expect tab.is_visible("1 exception was renewed.") and saved(ida)[0].holder.name == "Bo"
    wait(10s)
    tab.click(renew_button)
    expect rows(tab, within: "dialog")[0].starts_with("Ann Enter refunds Approve refunds")
    renew_to(tab, "2027-06-30")
    expect rows(tab).size == 4
    expect (saved(ida)[0].holder.name, saved(ida)[0].pair.first) == ("Ann", "Enter refunds")
  })
}

test "one that's been both withdrawn and reworded is refused as withdrawn, under the names shown"
    with scenarios, test_tabs {
  play(() => {
    (ida, jo, ann) = (standard_office(), hired("Jo", role: :auditor).client, hired("Ann"))
    ann.answers(refunds)
    allow(ida, ann, march(4))
    tab = open_dialog(ida)
    rename_duty(jo, prepare, "Enter refunds")
    jo.send(Server.exceptions.withdraw(saved(jo)[0].id))
    wait(5s)
    renew_to(tab, "2027-06-30")
    expect tab.is_visible(
      "Ann's exception for Prepare refunds and Approve refunds has been withdrawn. Untick it, or open this list again."
    )
  })
}

test "a duty's new area or description doesn't stop a renewal" with scenarios, test_tabs {
  play(() => {
    (ida, jo) = two_ending_soon()
    (tab, is_moved) = (open_dialog(ida), each(true, false))
    _ = reword(jo, "Prepare refunds", it => {
      if is_moved { Wording { ..it, area: "Desk" } } else { Wording { ..it, description: "" } }
    })

    renew_to(tab, "2027-06-30")
    expect tab.is_visible("2 exceptions were renewed.")
  })
}

test "a long list has no second page" with scenarios, test_tabs {
  play(() => {
    ida = standard_office()
    every_duty = ida.send(Server.duties.list()).map(it => it.wording.name)
    for name in ["Ann", "Bo", "Cy"] { hired(name).answers(every_duty.map(duty => duty[..])) }

    for case in ida.send(Server.cases.list()) { ida.send(recording(case, march(9))) }
    tab = open_dialog(ida)
    expect names_in_dialog(tab).size == 36
    renew_to(tab, "2027-06-30")
    expect tab.is_visible("36 exceptions were renewed.")
  })
}

test "the dialog says so if none is left by the time that it opens" with scenarios, test_tabs {
  play(() => {
    Quarter { ida, jo, .. } = end_of_quarter()
    tab = jo.open_tab("/exceptions")
    tab.set_network(:late_request(5s), only: "/_calls/renewals/due")
    tab.click(renew_button)
    _ = ida.send(renewing(ida, ["Ann", "Bo"]))
    wait(10s)
    expect tab.is_visible("None is ending soon any more.")
  })
}

test "a renewal is saved once, whatever the network does" with scenarios, test_tabs {
  play(() => {
    jo = end_of_quarter().jo
    tab = open_dialog(jo)
    tab.set_network(
      each(:lost_request(1), :lost_reply(1), :repeat(5s)),
      only: "/_calls/renewals/renew",
    )
    renew_to(tab, "2027-06-30")
    expect becomes_true(45s, () => tab.is_visible("2 exceptions were renewed."))
    wait(10s)
    expect register_of(jo) == with_two_renewed
  })
}
