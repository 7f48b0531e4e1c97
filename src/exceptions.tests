import tasks
import server/scenarios { TestClient, kill, move_clock, start }
import ./main { play, play_in_zone }
import ./office { Worker, sample_office }
import ./people { invited }

pub fn march(day: Int) -> Date { Date.of(2027, 3, day) else panic("March has no such day") }

// Gives the first of this person's cases.
pub fn case_of(auditor: TestClient, holder: Worker) -> Case {
  auditor.send(Server.cases.list()).first_where(case => case.holder.id == holder.id)
    else panic("no case")
}

pub fn recording(case: Case, ends_on: Date) -> calls.ExportCall<()> {
  Server.exceptions.record(Seen.of(case), ends_on, "The director checks their work weekly.")
}

pub fn allow(auditor: TestClient, holder: Worker, ends_on: Date) {
  auditor.send(recording(case_of(auditor, holder), ends_on))
}

fn excepted(auditor: TestClient) -> List<Text> {
  covered = auditor.send(Server.cases.list()).filter(case => case.excepted_until is not none)
  covered.map(case => "{case.holder.name}: {case.forbidden.pair.second}")
}

fn stages(auditor: TestClient) -> List<Stage> {
  auditor.send(Server.exceptions.register()).exceptions.map(it => it.stage)
}

test "an exception covers one person and one pair, and doesn't pass to their stand-in"
    with scenarios {
  play(() => {
    office = sample_office()
    allow(office.ida, office.cy, march(9))
    expect excepted(office.ida) == ["Cy Okafor: Post payments"]
    allow(office.ida, office.di, march(9))
    expect excepted(office.ida) == ["Cy Okafor: Post payments", "Di Novak: Post payments"]
  })
}

// A scene starts just after 09:00 UTC on March 1, which is 18:00 in the zone that's 9 hours ahead.
test "an exception lasts until midnight on its end date, by the office's clock" with scenarios {
  (zone, until_midnight): (Str, Duration) = each(("UTC0", 15h), ("JST-9", 6h), ("EST5", 20h))
  play_in_zone(zone, () => {
    office = sample_office()
    allow(office.ida, office.cy, march(1))
    move_clock(until_midnight - 5m)
    expect excepted(office.ida).size == 1 and stages(office.ida) == [:in_force]
    move_clock(5m)
    expect excepted(office.ida).is_empty() and stages(office.ida) == [:expired]
    expect allow(office.ida, office.cy, march(1)) fails e
      and e.message == "That date has already passed."
    allow(office.ida, office.cy, march(2))
    expect stages(office.ida) == [:in_force, :expired]
  })
}

test "a new exception replaces the old, and withdrawing it reopens the case" with scenarios {
  play(() => {
    office = sample_office()
    (ida, far_off) = (office.ida, Date.of(9999, 12, 31) else never)
    for ends_on in [far_off, march(5)] { allow(ida, office.cy, ends_on) }
    expect case_of(ida, office.cy).excepted_until == march(5)

    [newer, older] = ida.send(Server.exceptions.register()).exceptions else never
    expect ida.send(Server.exceptions.withdraw(older.id)) fails e and e.message.contains("already")
    ida.send(Server.exceptions.withdraw(newer.id))
    expect stages(ida) == [:withdrawn, :replaced] and excepted(ida).is_empty()
  })
}

test "an exception isn't recorded for a case that has grown or gone since it was read"
    with scenarios {
  play(() => {
    office = sample_office()
    in_absences = case_of(office.ida, office.bo)
    office.bo.answers(["Prepare refunds", "Approve refunds"])
    expect office.ida.send(recording(in_absences, march(9))) fails e
      and e.code == "changed_elsewhere"
    every_day = case_of(office.ida, office.cy)
    office.cy.answers([])
    expect office.ida.send(recording(every_day, march(9))) fails e
      and e.message.contains("no longer a case")
  })
}

test "an employee can't decide on an exception, and nor can an auditor on their own"
    with scenarios {
  play(() => {
    office = sample_office()
    (ida, cy) = (office.ida, office.cy.client)
    allow(ida, office.cy, march(9))
    withdrawing =
      Server.exceptions.withdraw(ida.send(Server.exceptions.register()).exceptions[0].id)
    for call in [recording(case_of(ida, office.cy), march(31)), withdrawing] {
      expect office.di.client.send(call) fails e and e.kind is :forbidden
      ida.send(Server.people.set_role(office.cy.id, :auditor))
      expect cy.send(call) fails e and e.message.contains("Another auditor")
    }
  })
}

test "of two auditors who record an exception at once, the second is told" with scenarios {
  play(() => {
    office = sample_office()
    auditors = [office.ida, invited("Jo", :auditor).0]
    case = case_of(office.ida, office.cy)
    simulate(only: [], () => {
      statuses =
        tasks.map_index(2, i => auditors[i].post_call(recording(case, march(9 + i))).status())
      expect statuses.count(it => it == 200) == 1 and stages(office.ida) == [:in_force]
    })
  })
}

test "an exception is recorded once, even if the server crashes or its disk fails" with scenarios {
  play(() => {
    office = sample_office()
    call = recording(case_of(office.ida, office.cy), march(9))
    same_request = office.ida.with_header("idempotency-key", "cy")
    _ = simulate(() => same_request.post_call(call))
    same_request.send(call)
    kill()
    start([])
    expect stages(office.ida) == [:in_force]
  })
}
