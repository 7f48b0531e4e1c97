import test_tabs { css }
import server/scenarios { TestClient, anonymous }
import ./account { signed_in }
import ./main { play }
import ./people { employee }

pub fn add_duty(auditor: TestClient, name: Str) -> Text {
  auditor.send(Server.duties.add(Wording { name, area: "Refunds" }))
}

test "an auditor lists a duty, but not twice" with scenarios, test_tabs {
  play(() => {
    tab = signed_in("admin").open_tab("/duties")
    for name in ["Prepare refunds", " prepare REFUNDS"] {
      tab.click("Add a duty")
      tab.type("Name", name)
      tab.type("Area", "Refunds")
      tab.click("Add")
    }

    expect tab.is_visible("There's already a duty with that name.")
    tab.click("Cancel")
    expect tab.texts(css("tbody strong")) == ["Prepare refunds"]
  })
}

test "an employee or a visitor can't add a duty" with scenarios {
  play(() => {
    adding = Server.duties.add(Wording { name: "Open the mail", area: "Receipts" })
    expect employee("ann").send(adding) fails e and e.kind is :forbidden
    expect anonymous().send(adding) fails e and e.kind is :signed_out
  })
}
