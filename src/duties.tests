import test_tabs { css }
import server/scenarios { TestClient, anonymous, move_clock }
import ./exceptions
import ./main { play, play_in_zone }
import ./office {
  add_duty, allow, case_of, forbid_pair, hired, listed_duty, march, prepare, refund_office, refunds,
  rename_duty, retire, reword, signed_in,
}
import ./pairs
import ./people
import ./state { Profile }

test "an auditor lists a duty, but not twice" with scenarios, test_tabs {
  play(() => {
    tab = signed_in("admin").open_tab("/duties")
    for name in ["Prepare refunds", " prepare REFUNDS"] {
      tab.click("Add a duty")
      tab.type("Name", name)
      tab.type("Area", "Refunds")
      tab.click("Add")
    }

    expect tab.is_visible("There's already a duty with that name.")
    tab.click("Cancel")
    expect tab.texts(css("tbody strong")) == ["Prepare refunds"]
  })
}

test "a second space doesn't make a second duty or colleague" with scenarios {
  play(() => {
    (ida, _) = (signed_in("admin"), hired("Ann Lee"))
    _ = add_duty(ida, "Prepare refunds")
    if each(true, false) {
      expect add_duty(ida, "Prepare  refunds") fails e and e.message.contains("already a duty")
    } else {
      expect ida.send(
        Server.people.invite(Profile { name: "Ann  Lee" }, "lee@example.com", :employee)
      ) fails e and e.message.contains("has that name")
    }
  })
}

test "an employee or a visitor can't add a duty" with scenarios {
  play(() => {
    adding = Server.duties.add(Wording { name: "Open the mail", area: "Receipts" })
    expect hired("ann").client.send(adding) fails e and e.kind is :forbidden
    expect anonymous().send(adding) fails e and e.kind is :signed_out
  })
}

test "an auditor rewords a duty, retires it and restores it" with scenarios, test_tabs {
  play(() => {
    ida = signed_in("admin")
    for name in ["Prepare", "Aprove"] { _ = add_duty(ida, name) }
    tab = ida.open_tab("/duties")
    tab.click("Actions for Aprove")
    tab.click("Reword")
    tab.type("Name", "Approve")
    tab.type("Area", "REFUNDS")
    tab.click("Save")
    expect tab.texts(css("tbody td")) == ["Prepare", "Refunds", "", "Approve", "Refunds", ""]

    for (choice, label) in [("Retire", "Approve Retired"), ("Restore", "Approve")] {
      tab.click("Actions for Approve")
      tab.click(choice)
      expect tab.texts(css("tbody strong")) == ["Prepare", label]
    }
  })
}

test "a duty isn't retired from a screen that's behind, or restored by rewording it"
    with scenarios {
  play(() => {
    ida = signed_in("admin")
    _ = add_duty(ida, "File")
    as_it_was = listed_duty(ida, "File")
    rename_duty(ida, "File", "Sign checks")
    expect ida.send(Server.duties.retire(Seen.of(as_it_was))) fails e
      and e.code == "changed_elsewhere"
    retire(ida, "Sign checks")
    rename_duty(ida, "Sign checks", "Sign letters")
    expect ida.send(Server.duties.list()).map(it => (it.wording.name, it.is_retired))
      == [("Sign letters", true)]
  })
}

test "a duty in a pair can't be retired, and a retired one can't be paired" with scenarios {
  play(() => {
    ida = signed_in("admin")
    ids = ["Prepare", "Approve", "File"].map(name => add_duty(ida, name))
    _ = forbid_pair(ida, ids[0], ids[1])
    for paired in ["Prepare", "Approve"] {
      expect retire(ida, paired) fails e and e.message.contains("Remove its pairs")
    }

    retire(ida, "File")
    expect forbid_pair(ida, ids[0], ids[2]) fails e and e.kind is :invalid
    expect add_duty(ida, "File") fails e and e.message.contains("you can restore it")
  })
}

test "an auditor can't reword their own exception into other work" with scenarios, test_tabs {
  play(() => {
    (ida, al) = (refund_office(), hired("Al", role: :auditor))
    al.answers(refunds)
    allow(ida, al, march(9))
    tab = al.client.open_tab("/duties")
    tab.click("Actions for Approve refunds")
    tab.click("Reword")
    tab.type("Name", "Approve write-offs")
    tab.click("Save")
    expect case_of(ida, al).forbidden.pair.second == "Approve refunds"
    expect tab.is_visible(
      "You have an exception that involves this duty, so another auditor has to reword it."
    )
  })
}

test "an excepted auditor can only move their duties, and another auditor can reword them"
    with scenarios {
  play(() => {
    (ida, al) = (refund_office(), hired("Al", role: :auditor))
    al.answers(refunds)
    allow(ida, al, march(9))
    for duty in refunds {
      expect rename_duty(al.client, duty, "Pay") fails e and e.kind is :forbidden
      expect reword(al.client, duty, it => Wording { ..it, description: "Pay." }) fails e
        and e.kind is :forbidden
      expect reword(al.client, duty, it => Wording { ..it, area: "Desk" }).area == "Desk"
    }

    _ = add_duty(ida, "File")
    rename_duty(al.client, "File", "File letters")
    rename_duty(ida, prepare, "Draft refunds")
    expect case_of(ida, al).excepted_until == march(9)
    ida.send(Server.exceptions.withdraw(ida.send(Server.exceptions.register()).exceptions[0].id))
    rename_duty(al.client, "Draft refunds", "Enter refunds")
  })
}

// The exception would come back with the pair.
test "removing the pair doesn't let an auditor reword it before their exception's last day is over"
    with scenarios {
  // A scene starts at 09:00 UTC on March 1.
  (zone, until_midnight): (Str, Duration) = each(("UTC0", 15h), ("JST-9", 6h), ("EST5", 20h))
  play_in_zone(zone, () => {
    (ida, al) = (refund_office(), hired("Al", role: :auditor))
    al.answers(refunds)
    allow(ida, al, march(1))
    al.client.send(Server.pairs.remove(Seen.of(ida.send(Server.pairs.list())[0])))
    retire(al.client, prepare)
    move_clock(until_midnight - 10m)
    expect rename_duty(signed_in("Al"), prepare, "Enter write-offs") fails e
      and e.kind is :forbidden
    move_clock(20m)
    rename_duty(signed_in("Al"), prepare, "Enter write-offs")
  })
}
