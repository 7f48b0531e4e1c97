import test_tabs { css }
import server/private_rows { Private }
import server/scenarios { TestClient, anonymous, checkpoint, start, wait }
import ./account
import ./forms
import ./main { play }
import ./my_form
import ./office { Worker, hired, id_of, mailed_code, signed_in }
import ./reset
import ./roles { Role }
import ./state { Form }

test "a lead invites someone as an auditor, demotes them, and marks them as having left"
    with scenarios, test_tabs {
  play(() => {
    (office, since) = (signed_in("admin").open_tab("/people"), checkpoint())
    office.click("Invite someone")
    office.type("Full name", "Ann Lee")
    office.type("Their email", "ann@example.com")
    office.type("Their role", "Auditor")
    office.click("Invite")
    expect office.texts(css("tbody .status")) == ["Invited", "Active"]
    anonymous().send(Server.reset.set_password(mailed_code("ann", since), "a-password"))

    ann = signed_in("ann")
    expect ann.send(Server.people.list()).size == 2
    wait(3s)
    office.click("Actions for Ann Lee")
    office.click("Make employee")
    expect ann.send(Server.people.list()) fails e and e.kind is :forbidden
    office.click("Actions for Ann Lee")
    office.click("Mark as having left")
    office.click("Yes, they've left")
    expect ann.send(Server.people.list()) fails e and e.kind is :signed_out
    expect office.texts(css("tbody .status")) == ["Has left", "Active"]
  })
}

test "a name can be corrected, but not to a colleague's" with scenarios, test_tabs {
  play(() => {
    _ = hired("Ann")
    tab = signed_in("admin").open_tab("/people")
    tab.click("Actions for Lead auditor")
    tab.click("Edit name or job title")
    tab.type("Full name", "ANN")
    tab.click("Save")
    expect tab.is_visible("Someone else has that name. Add an initial to tell them apart.")
    tab.type("Full name", "Ida")
    tab.click("Save")
    expect tab.texts(css("tbody strong")) == ["Ann", "Ida"]
  })
}

test "an invitation can be sent again, and one that's withdrawn frees its name" with scenarios {
  play(() => {
    (lead, ann) = (signed_in("admin"), Profile { name: "Ann" })
    lead.send(Server.people.invite(ann, "typo@example.com", :employee))
    id = id_of(lead, "typo")
    lead.send(Server.people.invite_again(id))
    expect lead.send(Server.people.invite(ann, "ann@example.com", :employee)) fails _
    lead.send(Server.people.withdraw(id))
    expect lead.send(Server.people.invite_again(id)) fails e and e.kind is :not_found
    lead.send(Server.people.invite(ann, "ann@example.com", :employee))
    expect lead.send(Server.people.list()).size == 2
  })
}

test "a new link ends the old one, and only goes to someone whom the auditor looks after"
    with scenarios {
  play(() => {
    (lead, jo, first) = (signed_in("admin"), hired("Jo", role: :auditor).client, checkpoint())
    lead.send(Server.people.invite(Profile { name: "Bo" }, "bo@example.com", :auditor))
    (id, old_code, second) = (id_of(lead, "bo"), mailed_code("bo", first), checkpoint())
    expect jo.send(Server.people.invite_again(id)) fails e and e.kind is :forbidden
    lead.send(Server.people.invite_again(id))
    new_code = mailed_code("bo", second)
    expect anonymous().send(Server.reset.set_password(old_code, "a-password")) fails _
    anonymous().send(Server.reset.set_password(new_code, "a-password"))
    expect lead.send(Server.people.invite_again(id)) fails e and e.message.contains("accepted")
  })
}

test "inviting an address twice says whose it is, and leaves their link working" with scenarios {
  play(() => {
    (lead, since) = (signed_in("admin"), checkpoint())
    lead.send(Server.people.invite(Profile { name: "Bo" }, "bo@example.com", :employee))
    code = mailed_code("bo", since)
    expect lead.send(
      Server.people.invite(Profile { name: "Cy" }, "bo@example.com", :employee)
    ) fails e and e.message == "Bo has already been invited at that address."
    anonymous().send(Server.reset.set_password(code, "a-password"))
  })
}

test "inviting someone at a colleague's address doesn't change whom a form names" with scenarios {
  play(() => {
    (lead, ann) = (signed_in("admin"), hired("ann"))
    lead.send(Server.people.invite(Profile { name: "Bo" }, "bo@example.com", :employee))
    ann.answers([], stand_in: Worker { client: anonymous(), id: id_of(lead, "bo") })
    _ = lead.post_call(Server.people.invite(Profile { name: "Cy" }, "BO@example.com", :employee))
    expect lead.send(Server.forms.history(ann.id)).versions[0].stand_in?.name == "Bo"
  })
}

test "a new invitation that arrives late doesn't undo a demotion" with scenarios, test_tabs {
  play(() => {
    lead = signed_in("admin")
    lead.send(Server.people.invite(Profile { name: "Bo" }, "bo@example.com", :auditor))
    tab = lead.open_tab("/people")
    tab.click("Actions for Bo")
    tab.set_network(:late_request(5s))
    tab.click("Send a new invitation")
    lead.send(Server.people.set_role(id_of(lead, "bo"), :employee))
    wait(10s)
    expect lead.send(Server.people.list())[1].role is :employee
  })
}

test "an invitation changes no account that's already there" with scenarios {
  (status, role, new_role) = (each(Status.all), each(Role.employee, :auditor), each(Role.all))
  play(() => {
    lead = signed_in("admin")
    if status is :active {
      _ = hired("Bo", role: role)
    } else {
      lead.send(Server.people.invite(Profile { name: "Bo" }, "bo@example.com", role))
    }

    if status is :disabled {
      lead.send(Server.people.set_disabled(id_of(lead, "bo"), true))
    }

    before = lead.send(Server.people.list())
    for name in ["Bo", "Cy"] {
      for email in ["bo@example.com", " BO@example.com", "admin@example.com", "cy@example.com"] {
        _ = lead.post_call(
          Server.people.invite(Profile { name, job_title: "New" }, email, new_role)
        )
        expect lead.send(Server.people.list())[..before.size] == before[..]
      }
    }
  })
}

// Otherwise their form would count again, and they could be named as a stand-in.
test "someone who has left stays gone if they're renamed or invited again" with scenarios {
  play(() => {
    (lead, ann) = (signed_in("admin"), Profile { name: "Ann" })
    lead.send(Server.people.invite(ann, "ann@example.com", :employee))
    id = id_of(lead, "ann")
    lead.send(Server.people.set_disabled(id, true))
    expect lead.send(Server.people.invite(ann, "ann@example.com", :employee)) fails e
      and e.code == "taken"
    _ = lead.send(Server.people.rename(id, Edit.of(ann, Profile { name: "Annie" })))
    expect lead.send(Server.my_form.colleagues()).is_empty()
  })
}

test "an auditor can't take over an account by inviting its owner again" with scenarios {
  play(() => {
    _ = hired("ann")
    inviting = Server.people.invite(Profile { name: "Other" }, "ann@example.com", :employee)
    expect signed_in("admin").send(inviting) fails _
    expect signed_in("ann").send(Server.account.me()).name == "ann"
  })
}

test "an auditor can't give a role, or change their equals or a lead" with scenarios {
  play(() => {
    (ann, _) = (hired("ann", role: :auditor).client, hired("bo", role: :auditor))
    inviting = Server.people.invite(Profile { name: "cy" }, "cy@example.com", :auditor)
    expect ann.send(inviting) fails e and e.kind is :forbidden
    for person in ann.send(Server.people.list()) {
      expect ann.send(Server.people.set_disabled(person.id, true)) fails e and e.kind is :forbidden
      renaming = Server.people.rename(person.id, Edit.of(person.profile, Profile { name: "Other" }))
      expect (ann.send(renaming) fails _) == (person.email != "ann@example.com")
    }
  })
}

test "a lead can disable another, even the first, but not themselves" with scenarios {
  play(() => {
    (ann, first) = (hired("ann", role: :lead_auditor), signed_in("admin"))
    ann.client.send(Server.people.set_disabled(id_of(first, "admin"), true))
    expect first.send(Server.people.list()) fails e and e.kind is :signed_out
    expect ann.client.send(Server.people.set_disabled(ann.id, true)) fails e
      and e.kind is :forbidden
  })
}

test "a lead auditor whom the settings add later gets a name that's free" with scenarios {
  play(() => {
    _ = hired("LEAD auditor 2")
    start(["ADMIN_EMAIL=ida@example.com"])
    names = signed_in("ida").send(Server.people.list()).map(it => it.profile.name)
    expect names == ["Lead auditor", "LEAD auditor 2", "Lead auditor 3"]
  })
}

test "a newcomer can't take the name of a leaver who sent a form" with scenarios, test_tabs {
  play(() => {
    (al, ann) = (hired("Al", role: :auditor).client, hired("Ann"))
    ann.answers([])
    al.send(Server.people.set_disabled(ann.id, true))
    tab = al.open_tab("/people")
    tab.click("Invite someone")
    tab.type("Full name", "ann")
    tab.type("Their email", "al.at.home@example.com")
    tab.click("Invite")
    expect al.send(Server.people.list()).size == 3
    expect tab.screen().contains("has sent a form has that name, and keeps it after they leave")

    al.send(Server.people.set_disabled(ann.id, false))
    expect signed_in("ann").send(Server.account.me()).name == "Ann"
  })
}

test "nobody can be renamed after a leaver who sent a form, even while they're away themselves"
    with scenarios {
  (is_away, name) = (each(false, true), each("Ann", " A\u{ad}NN"))
  play(() => {
    (ida, ann, bo) = (signed_in("admin"), hired("Ann"), hired("Bo"))
    ann.answers([])
    ida.send(Server.people.set_disabled(ann.id, true))
    ida.send(Server.people.set_disabled(bo.id, is_away))
    expect ida.send(
      Server.people.rename(bo.id, Edit.of(Profile { name: "Bo" }, Profile { name }))
    ) fails e and e.message.contains("keeps it after they leave")
  })
}

test "a leaver who never sent a form frees their name" with scenarios {
  play(() => {
    ida = signed_in("admin")
    ida.send(Server.people.set_disabled(hired("Ann").id, true))
    ida.send(Server.people.invite(Profile { name: "Ann" }, "other.ann@example.com", :employee))
  })
}

// An earlier release could save two such people.
test "someone who already shares a leaver's name can change their job, leave and come back" {
  var db = State {}
  form = Form { ticks: [], stand_in: none, note: "", edition: 0, sent_at: Moment.epoch() }
  for id in ["first", "second"] {
    db.people.put(id, Person { profile: Profile { name: "Ann" }, has_left: id == "first" })
    db.forms.put(id, Private(id, form))
  }

  for has_left in [false, true, false] {
    promoted = Person { profile: Profile { name: "Ann", job_title: "Supervisor" }, has_left }
    save_person(edit db, "second", promoted)
    expect db.person("second") == promoted
  }
}
