import calls { Seen }
import server/access_test { Customer }
import server/request_search
import server/scenarios { TestClient, anonymous }
import server/two_worlds
import ./absences
import ./cases { Case }
import ./conflicts { Pair }
import ./duties
import ./exceptions
import ./main { play }
import ./my_form { Answers }
import ./named { Named }
import ./office {
  add_duty, allow, case_of, forbid_pair, hand, hired, march, recording, renewing_ids, retire,
  signed_in,
}
import ./pairs { ListedPair, NamedPair }
import ./people
import ./renewals
import ./state { Concern, Profile }
import ./standard_list

// This fails if an employee can see or change what's another's, or use what's only for auditors. It
// finds each export by itself.
test "each route keeps users apart" with scenarios {
  set_time_limit(5m)
  access_test.run(play_with_duties, set_up_users, [
    :shared("/_calls/reset/*"),
    :shared_reply("/_calls/my_form/colleagues"),
    :shared_input("/_calls/my_form/send", "stand_in"),
  ])
}

// The next tests each play a scene twice, changing only a secret, and fail if any route then sends
// an outsider something different.
test "an employee can't tell what's on a colleague's form, even as their stand-in" with scenarios {
  set_time_limit(5m)
  two_worlds.run(play, worlds => {
    (ida, ann, bo) = (signed_in("admin"), hired("ann"), hired("bo"))
    (prepare, approve) = (add_duty(ida, "Prepare"), add_duty(ida, "Approve"))
    _ = forbid_pair(ida, prepare, approve)
    bo.answers(["Approve"])
    secret = Answers { duties: [prepare], stand_in: bo.id, note: "Only on Fridays" }
    _ = worlds.secretly(
      owner: ann.client,
      outsiders: [bo.client, anonymous()],
      () => ann.client.post_call(ann.sending(secret)),
    )
    pry([bo.client, anonymous()], bo.id, prepare, approve)
  })
}

// Handing it to Bo also gives Ann's absence a conflict, and so a suggestion.
test "an employee can't tell that they've been handed a duty, or what's suggested" with scenarios {
  set_time_limit(5m)
  two_worlds.run(play, worlds => {
    (ida, ann, bo, cy) = (signed_in("admin"), hired("ann"), hired("bo"), hired("cy"))
    (prepare, approve) = (add_duty(ida, "Prepare"), add_duty(ida, "Approve"))
    _ = forbid_pair(ida, prepare, approve)
    bo.answers(["Approve"])
    cy.answers([])
    ann.answers(["Prepare"], stand_in: cy)
    secret = Answers { duties: [prepare], stand_in: cy.id, handed: [hand(prepare, bo.id)] }
    outsiders = [bo.client, cy.client, anonymous()]
    _ = worlds.secretly(
      owner: ann.client,
      outsiders: outsiders,
      () => ann.client.post_call(ann.sending(secret)),
    )
    for outsider in outsiders { _ = outsider.post_call(Server.absences.file(ann.id)) }
    pry(outsiders, bo.id, prepare, approve)
  })
}

test "an employee can't tell which pairs are forbidden" with scenarios {
  set_time_limit(5m)
  two_worlds.run(play, worlds => {
    (ida, ann) = (signed_in("admin"), hired("ann"))
    (prepare, approve) = (add_duty(ida, "Prepare"), add_duty(ida, "Approve"))
    ann.answers(["Prepare", "Approve"])
    forbidding = Server.pairs.forbid(Concern { risk: :high }, prepare, approve)
    _ = worlds.secretly(
      owner: ida,
      outsiders: [ann.client, anonymous()],
      () => ida.post_call(forbidding),
    )
    pry([ann.client, anonymous()], ann.id, prepare, approve)
  })
}

// Ann's latest form is the same in both worlds, so only her history differs.
test "an employee can't tell what a colleague sent before, or how often" with scenarios {
  set_time_limit(5m)
  two_worlds.run(play, worlds => {
    (ida, ann, bo) = (signed_in("admin"), hired("ann"), hired("bo"))
    (prepare, approve) = (add_duty(ida, "Prepare"), add_duty(ida, "Approve"))
    _ = forbid_pair(ida, prepare, approve)
    bo.answers(["Approve"], stand_in: ann)
    secret = Answers { duties: [prepare], stand_in: bo.id, note: "Only on Fridays" }
    _ = worlds.secretly(
      owner: ida,
      outsiders: [bo.client, anonymous()],
      () => ann.client.post_call(ann.sending(secret)),
    )
    ann.answers([], stand_in: bo)
    pry([bo.client, anonymous()], ann.id, prepare, approve)
  })
}

type Decision = record | replace | renew | withdraw

test "an employee can't tell what's decided about an exception, even their own" with scenarios {
  set_time_limit(5m)
  decision = each(Decision.all)
  two_worlds.run(play, worlds => {
    (ida, ann, bo) = (signed_in("admin"), hired("ann"), hired("bo"))
    (prepare, approve) = (add_duty(ida, "Prepare"), add_duty(ida, "Approve"))
    _ = forbid_pair(ida, prepare, approve)
    ann.answers(["Prepare", "Approve"], stand_in: bo)
    outsiders = [ann.client, bo.client, anonymous()]
    if decision is not :record { allow(ida, ann, march(9)) }
    ids = ida.send(Server.exceptions.register()).exceptions.map(it => it.id)
    (case, renewing) = (case_of(ida, ann), renewing_ids(ida, Set.of(ids), march(31)))
    _ = worlds.secretly(owner: ida, outsiders: outsiders, () => match decision {
      :record | :replace => ida.post_call(recording(case, march(31)))
      :renew => ida.post_call(renewing)
      :withdraw => ida.post_call(Server.exceptions.withdraw(ids[0]))
    })

    for outsider in outsiders { _ = outsider.post_call(renewing) }

    // Employees see duties' ids, which mustn't count the exceptions that came before them.
    _ = add_duty(ida, "File")
    pry(outsiders, ann.id, prepare, approve)
  })
}

// The duties and pairs end up the same in both worlds, so only the record differs.
test "an employee can't tell what's in the record of changes" with scenarios {
  set_time_limit(5m)
  two_worlds.run(play, worlds => {
    (ida, ann) = (signed_in("admin"), hired("ann"))
    (prepare, approve) = (add_duty(ida, "Prepare"), add_duty(ida, "Approve"))
    _ = forbid_pair(ida, prepare, approve)
    ann.answers(["Prepare", "Approve"])
    removing = Server.pairs.remove(Seen.of(ida.send(Server.pairs.list())[0]))
    _ = worlds.secretly(
      owner: ida,
      outsiders: [ann.client, anonymous()],
      () => ida.post_call(removing),
    )
    _ = ida.post_call(Server.pairs.forbid(Concern { risk: :high }, prepare, approve))
    pry([ann.client, anonymous()], ann.id, prepare, approve)
  })
}

// Makes the calls for which two_worlds can't find telling arguments by itself.
fn pry(outsiders: [TestClient], holder_id: Str, prepare: Str, approve: Str) {
  pair = NamedPair {
    ids: Pair.of(prepare, approve) else never,
    first: "Prepare",
    second: "Approve",
  }

  guess = Case {
    holder: Named { id: holder_id, name: "ann", job_title: "", has_left: false },
    forbidden: ListedPair { pair, concern: Concern { risk: :high } },
    absences: [],
    performs_first: true,
    performs_second: true,
    excepted_until: none,
    last_exception: none,
  }

  shown_names = Map.of([(prepare, "Prepare"), (approve, "Approve")], it => (Text(it.0), Text(it.1)))
  for outsider in outsiders {
    _ = outsider.post_call(Server.renewals.renew(Set.of([Text("a guess")]), shown_names, march(31)))
    _ = outsider.post_call(Server.exceptions.case_file(holder_id, prepare, approve))
    _ = outsider.post_call(recording(guess, march(31)))
    _ = outsider.post_call(Server.standard_list.load())
  }
}

test "only an auditor can tell what someone's email address is" with scenarios {
  set_time_limit(5m)
  two_worlds.run(play, worlds => {
    (ida, bo, ann) = (signed_in("admin"), hired("bo"), Profile { name: "Ann" })
    (prepare, approve) = (add_duty(ida, "Prepare"), add_duty(ida, "Approve"))
    _ = forbid_pair(ida, prepare, approve)
    _ = worlds.secretly_either(
      owner: ida,
      outsiders: [bo.client, anonymous()],
      () => ida.post_call(Server.people.invite(ann, "ann@example.com", :employee)),
      () => ida.post_call(Server.people.invite(ann, "amy@example.com", :employee)),
    )
    pry([bo.client, anonymous()], bo.id, prepare, approve)
  })
}

// These two list what a role may use after `except`, so that a route that's added later is refused.
const not_for_employees = """
  /_calls/* except /_calls/my_form/* /_calls/account/* /_calls/reset/* /_calls/session
  /_calls/sign_out
  """

const only_for_leads = """
  /_calls/people/* except /_calls/people/list /_calls/people/invite /_calls/people/withdraw
  /_calls/people/set_disabled /_calls/people/rename /_calls/people/invite_again
  """

// The duties belong to the whole office, so they're listed before anyone is set up.
fn play_with_duties(scene: fn()) {
  play(() => {
    lead = signed_in("admin")
    _ = forbid_pair(lead, add_duty(lead, "Prepare"), add_duty(lead, "Approve"))
    for name in ["File", "Stamp"] { _ = add_duty(lead, name) }
    retire(lead, "Stamp")
    scene()
  })
}

// This is called for each of two employees, on one server.
fn set_up_users(name: Str) -> Customer {
  (user, signed_out, lead) = (hired(name), hired("old-{name}").client, signed_in("admin"))
  expect signed_out.post("/_calls/sign_out", "").status() == 204
  (auditor, leaver) =
    (hired("aud-{name}", role: :auditor).client, hired("left-{name}", role: :auditor))

  // This changes nothing, but shows the test a request to retire a duty that works.
  retire(lead, "Stamp")
  duties = lead.send(Server.duties.list()).map(duty => duty.id)
  _ = user.client.send(user.sending(Answers { duties, note: "From {name}" }))
  allow(lead, user, march(31))
  Customer {
    people: [copy user.client],
    staff: [copy lead, copy auditor],
    staff_only: [
      "/_calls/people/*", "/_calls/duties/*", "/_calls/pairs/*", "/_calls/absences/*",
      "/_calls/exceptions/*", "/_calls/cases/*", "/_calls/forms/*", "/_calls/standard_list/*",
      "/_calls/changes/*", "/_calls/renewals/*",
    ],
    refused: [
      (signed_out, "/_calls/account/me"),
      (user.client, not_for_employees),
      (auditor, only_for_leads),
    ],
    leavers: [(leaver.client, lead.new_call(Server.people.set_disabled(leaver.id, true)))],
  }
}

test "no request breaks a rule" (seed: request_search.Seed) with scenarios {
  set_time_limit(5m)
  request_search.run(play_with_duties, seed, set_up_users)
}
