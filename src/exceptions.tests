import tasks
import test_tabs { BrowserTab, css }
import server/scenarios { TestClient, becomes_true, wait, kill, move_clock, start }
import ./main { play, play_in_zone }
import ./office {
  allow, approve, case_of, hired, march, post, prepare, recording, refunds, rename_duty, rows,
  sample_office, standard_office,
}
import ./people

fn excepted(auditor: TestClient) -> List<Text> {
  covered = auditor.send(Server.cases.list()).filter(case => case.excepted_until is not none)
  covered.map(case => "{case.holder.name}: {case.forbidden.pair.second}")
}

fn stages(auditor: TestClient) -> List<Stage> {
  auditor.send(Server.exceptions.register()).exceptions.map(it => it.stage)
}

test "an exception covers one person and one pair, and doesn't pass to their stand-in"
    with scenarios {
  play(() => {
    office = sample_office()
    allow(office.ida, office.cy, march(9))
    expect excepted(office.ida) == ["Cy Okafor: Post payments"]
    allow(office.ida, office.di, march(9))
    expect excepted(office.ida) == ["Cy Okafor: Post payments", "Di Novak: Post payments"]
  })
}

// A scene starts just after 09:00 UTC on March 1, which is 18:00 in the zone that's 9 hours ahead.
test "an exception lasts until midnight on its end date, by the office's clock" with scenarios {
  (zone, until_midnight): (Str, Duration) = each(("UTC0", 15h), ("JST-9", 6h), ("EST5", 20h))
  play_in_zone(zone, () => {
    office = sample_office()
    allow(office.ida, office.cy, march(1))
    move_clock(until_midnight - 5m)
    expect excepted(office.ida).size == 1 and stages(office.ida) == [:in_force]
    move_clock(5m)
    expect excepted(office.ida).is_empty() and stages(office.ida) == [:expired]
    expect allow(office.ida, office.cy, march(1)) fails e
      and e.message == "That date has already passed."
    allow(office.ida, office.cy, march(2))
    expect stages(office.ida) == [:in_force, :expired]
  })
}

test "a new exception replaces the old, and withdrawing it reopens the case" with scenarios {
  play(() => {
    office = sample_office()
    (ida, far_off) = (office.ida, Date.of(9999, 12, 31) else never)
    for ends_on in [far_off, march(5)] { allow(ida, office.cy, ends_on) }
    expect case_of(ida, office.cy).excepted_until == march(5)

    [newer, older] = ida.send(Server.exceptions.register()).exceptions else never
    expect ida.send(Server.exceptions.withdraw(older.id)) fails e and e.message.contains("already")
    ida.send(Server.exceptions.withdraw(newer.id))
    expect stages(ida) == [:withdrawn, :replaced] and excepted(ida).is_empty()
  })
}

test "an exception isn't recorded for a case that has grown or gone since it was read"
    with scenarios {
  play(() => {
    office = sample_office()
    in_absences = case_of(office.ida, office.bo)
    office.bo.answers(refunds)
    expect office.ida.send(recording(in_absences, march(9))) fails e
      and e.code == "changed_elsewhere"
    every_day = case_of(office.ida, office.cy)
    office.cy.answers([])
    expect office.ida.send(recording(every_day, march(9))) fails e
      and e.message.contains("no longer a case")
  })
}

test "an exception isn't recorded for a duty that has been renamed since it was read"
    with scenarios {
  play(() => {
    office = sample_office()
    as_it_was = case_of(office.ida, office.cy)
    rename_duty(office.ida, post, "Enter write-offs")
    expect office.ida.send(recording(as_it_was, march(9))) fails e and e.code == "changed_elsewhere"
  })
}

test "an exception isn't replaced unseen, even by one with the same last day" with scenarios {
  play(() => {
    office = sample_office()
    allow(office.ida, office.cy, march(9))
    as_it_was = case_of(office.ida, office.cy)
    allow(hired("Jo", role: :auditor).client, office.cy, march(9))
    expect office.ida.send(recording(as_it_was, march(31))) fails e
      and e.code == "changed_elsewhere"
  })
}

test "an exception is still in force when its case goes away and comes back" with scenarios {
  play(() => {
    office = sample_office()
    allow(office.ida, office.bo, march(9))
    office.bo.answers([])
    expect excepted(office.ida).is_empty() and stages(office.ida) == [:in_force]

    // It was recorded for an absence, and now he holds the pair every day.
    office.bo.answers(refunds)
    case = case_of(office.ida, office.bo)
    expect case.absences.is_empty() and case.excepted_until == march(9)
  })
}

test "an employee can't decide on an exception, and nor can an auditor on their own"
    with scenarios {
  play(() => {
    office = sample_office()
    (ida, cy) = (office.ida, office.cy.client)
    allow(ida, office.cy, march(9))
    withdrawing =
      Server.exceptions.withdraw(ida.send(Server.exceptions.register()).exceptions[0].id)
    for call in [recording(case_of(ida, office.cy), march(31)), withdrawing] {
      expect office.di.client.send(call) fails e and e.kind is :forbidden
      ida.send(Server.people.set_role(office.cy.id, :auditor))
      expect cy.send(call) fails e and e.message.contains("Another auditor")
    }
  })
}

test "of two auditors who record an exception at once, the second is told" with scenarios {
  play(() => {
    office = sample_office()
    auditors = [office.ida, hired("Jo", role: :auditor).client]
    case = case_of(office.ida, office.cy)
    simulate(only: [], () => {
      statuses =
        tasks.map_index(2, i => auditors[i].post_call(recording(case, march(9 + i))).status())
      expect statuses.count(it => it == 200) == 1 and stages(office.ida) == [:in_force]
    })
  })
}

test "an exception is recorded once, even if the server crashes or its disk fails" with scenarios {
  play(() => {
    office = sample_office()
    call = recording(case_of(office.ida, office.cy), march(9))
    same_request = office.ida.with_header("idempotency-key", "cy")
    _ = simulate(() => same_request.post_call(call))
    same_request.send(call)
    kill()
    start([])
    expect stages(office.ida) == [:in_force]
  })
}

// ## Through the page

const bos_case = "Bo Diaz: Prepare refunds and Approve refunds"

fn fill_in_exception(tab: BrowserTab, last_day: Str) {
  tab.type("Last day that it applies", last_day)
  tab.type("Reason, and what makes up for the risk", "Flo checks each refund.")
}

test "an auditor reads a case, records an exception, extends it and withdraws it"
    with scenarios, test_tabs {
  play(() => {
    office = sample_office()
    allow(office.ida, office.di, march(4))
    tab = office.ida.open_tab("/cases")
    tab.click(bos_case)
    expect tab.texts(css(".key"))
      == ["Prepare refunds Inherited from Ann Lee or Gus Adler", "Approve refunds Their own duty"]
    tab.click("Record an exception")
    fill_in_exception(tab, "2027-03-12")
    tab.click("Record")
    tab.click(css("nav a", text: "Cases"))
    expect tab.texts(css(".stats dd")) == ["1", "3", "2", "6 of 8"]
    expect rows(tab)[4].starts_with("Bo Diaz")
      and rows(tab)[4].ends_with("Excepted until Mar 12, 2027")

    tab.click(bos_case)
    tab.click("Extend or replace")
    fill_in_exception(tab, "2027-04-30")
    tab.click("Record")
    tab.click("Withdraw")
    tab.click("Withdraw it")
    expect tab.texts(css(".timeline .row"))
      == ["Until Apr 30, 2027 Withdrawn", "Until Mar 12, 2027 Replaced"]
    expect tab.texts(css(".facts .status")) == ["Open"]
  })
}

test "a case that's left on the screen overnight reopens when its exception ends"
    with scenarios, test_tabs {
  play(() => {
    office = sample_office()
    allow(office.ida, office.cy, march(1))
    tab = office.ida.open_tab("/cases")
    expect tab.texts(css(".stats dd"))[0] == "0"
    move_clock(15h)
    expect becomes_true(10s, () => tab.texts(css(".stats dd"))[0] == "1")
    expect rows(tab)[0].ends_with("Open Exception ended Mar 1, 2027")
  })
}

test "an exception is recorded once, whatever the network does" with scenarios, test_tabs {
  play(() => {
    ida = sample_office().ida
    tab = ida.open_tab("/cases")
    tab.click(bos_case)
    tab.click("Record an exception")
    fill_in_exception(tab, "2027-03-12")
    tab.set_network(
      each(:lost_request(1), :lost_reply(1), :repeat(5s)),
      only: "/_calls/exceptions/record",
    )
    tab.click("Record")
    wait(45s)
    expect stages(ida) == [:in_force] and tab.is_visible("Extend or replace")
  })
}

test "a case's page offers no decision to its subject, or once it's been resolved"
    with scenarios, test_tabs {
  play(() => {
    office = sample_office()
    office.ida.send(Server.people.set_role(office.bo.id, :auditor))
    (own, idas) = (office.bo.client.open_tab("/cases"), office.ida.open_tab("/cases"))
    for tab in [own, idas] { tab.click(bos_case) }
    expect own.is_visible("This is about you, so another auditor has to decide.")
    expect not own.is_visible("Record an exception") and idas.is_visible("Record an exception")
    office.bo.answers([])
    expect becomes_true(5s, () => idas.is_visible("This isn't a case today"))
    expect not idas.is_visible("Record an exception")
  })
}

test "the register lists every exception, with those that end soonest first"
    with scenarios, test_tabs {
  play(() => {
    office = sample_office()
    ida = office.ida
    expect ida.open_tab("/exceptions").has_text(css("main"), "None has been recorded.")
    for (holder, day) in [
      (office.ann, 17),
      (office.bo, 1),
      (office.cy, 31),
      (office.cy, 2),
      (office.di, 16),
    ] {
      allow(ida, holder, march(day))
    }

    move_clock(24h)
    tab = ida.open_tab("/exceptions")
    expect tab.texts(css("tbody strong"))
      == ["Cy Okafor", "Di Novak", "Ann Lee", "Bo Diaz", "Cy Okafor"]
    expect tab.texts(css("tbody td:nth-child(4)"))
      == ["Mar 2, 2027", "Mar 16, 2027", "Mar 17, 2027", "Mar 1, 2027", "Mar 31, 2027"]
    expect tab.texts(css("tbody td:nth-child(5)")) == [
      "In force Ends today",
      "In force Ends in 14 days",
      "In force",
      "Expired",
      "Replaced on Mar 1, 2027",
    ]
    expect rows(tab)[0].contains(
      "Receive payments Post payments The director checks their work weekly. Lead auditor, Mar 1, 2027"
    )
  })
}

// Gives the lines of the first download, without its quotes or its byte-order mark.
fn downloaded_lines(tab: BrowserTab) -> List<Text> {
  tab.downloads()[0].text().replace("\"", "").replace("\u{feff}", "").lines().map(it => Text(it))
}

test "a spreadsheet has the rows that match the search, and runs no formula"
    with scenarios, test_tabs {
  play(() => {
    office = sample_office()
    office.ida.send(
      Server.exceptions.record(Seen.of(case_of(office.ida, office.cy)), march(9), "=1+1")
    )
    tab = office.ida.open_tab("/cases")
    tab.type("Search", "Refund")
    tab.click("Download as CSV")
    tab.type("Search", "Cashier")
    tab.click("Download as CSV")
    tab.click("Exceptions")
    tab.click("Download as CSV")
    expect tab.downloads().map(file => file.text().replace("\"", "").lines()[1..].join("\n")) == [
      """
        Ann Lee,Refund clerk,Prepare refunds,Change taxpayer bank details,While Ed Park is away,High,Open,
        Bo Diaz,Refund supervisor,Prepare refunds,Approve refunds,While Ann Lee or Gus Adler is away,High,Open,
        """,
      "Cy Okafor,Cashier,Receive payments,Post payments,Every day,High,Excepted,2027-03-09",
      "Cy Okafor,Receive payments,Post payments,'=1+1,Lead auditor,2027-03-01,2027-03-09,In force,,",
    ]
  })
}

test "a spreadsheet of the open cases has its headings, and no case that's excepted"
    with scenarios, test_tabs {
  play(() => {
    (ida, ann, bo) = (standard_office(), hired("Ann", "Clerk"), hired("Bo", "Clerk"))
    for person in [ann, bo] { person.answers(refunds) }
    allow(ida, ann, march(9))
    tab = ida.open_tab("/cases")
    tab.click(css("button:not(th *)", text: "Status"))
    tab.click("Open")
    tab.press("escape")
    tab.click("Download as CSV")
    expect downloaded_lines(tab) == [
      "Person,Job title,First duty,Second duty,When,Risk,Status,Excepted until",
      "Bo,Clerk,Prepare refunds,Approve refunds,Every day,High,Open,",
    ]

    // Someone may have kept this as a link.
    expect tab.address() == "/cases?filter=is_excepted%3Afalse"
  })
}

test "an exception that had expired isn't shown as closed by the next" with scenarios, test_tabs {
  play(() => {
    (ida, ann) = (standard_office(), hired("Ann"))
    ann.answers(refunds)
    allow(ida, ann, march(1))
    move_clock(24h)
    allow(ida, ann, march(31))
    tab = ida.open_tab("/exceptions")
    tab.click("Download as CSV")
    terms = "Ann,{prepare},{approve},The director checks their work weekly.,Lead auditor"
    expect downloaded_lines(tab) == [
      "Person,First duty,Second duty,Reason,Recorded by,Recorded on,Last day,Status,Closed by,Closed on",
      "{terms},2027-03-02,2027-03-31,In force,,",
      "{terms},2027-03-01,2027-03-01,Expired,,",
    ]
  })
}

test "a case's page lists only that person's exceptions for that pair" with scenarios, test_tabs {
  play(() => {
    office = sample_office()
    allow(office.ida, office.di, march(9))
    tab = office.ida.open_tab("/cases")
    tab.click(
      each(
        "Di Novak: Post payments and Reconcile the bank account",
        "Cy Okafor: Receive payments and Post payments",
      )
    )
    expect tab.is_visible("None has been recorded for this person and this pair.")
  })
}

test "the register says who withdrew an exception and when, even after its holder has left"
    with scenarios, test_tabs {
  play(() => {
    office = sample_office()
    (ida, jo) = (office.ida, hired("Jo", role: :auditor).client)
    allow(ida, office.cy, march(9))
    move_clock(48h)
    jo.send(Server.exceptions.withdraw(jo.send(Server.exceptions.register()).exceptions[0].id))
    ida.send(Server.people.set_disabled(office.cy.id, true))
    tab = ida.open_tab("/exceptions")
    expect rows(tab)[0].starts_with("Cy Okafor Has left")
    tab.click("Download as CSV")
    expect downloaded_lines(tab)[1]
      .ends_with("Lead auditor,2027-03-01,2027-03-09,Withdrawn,Jo,2027-03-03")
  })
}

test "the register keeps a duty's old name, and a withdrawal on the last day"
    with scenarios, test_tabs {
  play(() => {
    office = sample_office()
    ida = office.ida
    allow(ida, office.bo, march(1))
    ida.send(Server.exceptions.withdraw(ida.send(Server.exceptions.register()).exceptions[0].id))
    rename_duty(ida, prepare, "Open the mail")
    [row] = rows(ida.open_tab("/exceptions")) else never
    expect row.starts_with("Bo Diaz Prepare refunds Approve refunds")
      and row.ends_with("Withdrawn on Mar 1, 2027")
  })
}
