// A small office for scenes to use, with the standard duties and pairs.
import test_tabs { BrowserTab, css }
import server/scenarios { TestClient }
import ./account { signed_in }
import ./duties { add_duty }
import ./my_form
import ./pairs { forbid_pair }
import ./people { invited }
import ./roles { Role }
import ./standard_list

pub data Worker { client: TestClient, id: Text }

// Ida is the lead auditor. Neither she nor Flo has sent a form.
pub data Staff {
  ida: TestClient,
  ann: Worker,
  bo: Worker,
  cy: Worker,
  di: Worker,
  ed: Worker,
  flo: Worker,
  gus: Worker,
}

pub fn sample_office() -> Staff {
  office = Staff {
    ida: signed_in("admin"),
    ann: hired("Ann Lee", "Refund clerk"),
    bo: hired("Bo Diaz", "Refund supervisor"),
    cy: hired("Cy Okafor", "Cashier"),
    di: hired("Di Novak", "Accountant"),
    ed: hired("Ed Park", "Records officer"),
    flo: hired("Flo Marsh", "Deputy director"),
    gus: hired("Gus Adler", "Refund clerk"),
  }

  office.ida.send(Server.standard_list.load())
  office.ann.answers(["Prepare refunds"], stand_in: office.bo)
  office.bo.answers(["Approve refunds"], stand_in: office.flo)
  office.cy.answers(["Receive payments", "Post payments"], stand_in: office.di)
  office.di.answers(["Reconcile the bank account"])
  office.ed.answers(["Change taxpayer bank details"], stand_in: office.ann)
  office.gus.answers(["Prepare refunds", "Assess tax"], stand_in: office.bo)
  office
}

// Lists two duties and forbids them together. Returns the lead auditor.
pub fn refund_office() -> TestClient {
  ida = signed_in("admin")
  _ = forbid_pair(ida, add_duty(ida, "Prepare refunds"), add_duty(ida, "Approve refunds"))
  ida
}

pub fn hired(name: Str, job_title: Str = "", role: Role = :employee) -> Worker {
  (client, id) = invited(name, role, job_title)
  Worker { client, id }
}

// Gives the lead auditor, once she has loaded the standard list.
pub fn standard_office() -> TestClient {
  ida = signed_in("admin")
  ida.send(Server.standard_list.load())
  ida
}

// Sends a form that ticks the duties with these names, and hands some of them to others.
pub fn Worker.answers(
  self,
  duties: [Str],
  stand_in: Worker? = none,
  handed: [(Str, Worker?)] = [],
) {
  ids = Map.of(@client.send(Server.my_form.get()).questions, it => (Text(it.wording.name), it.id))
  my_form.answer(
    @client,
    duties.map(name => ids[name]),
    stand_in: stand_in?.id,
    handed: handed.map(((name, taker)) => my_form.hand(ids[name], taker?.id)),
  )
}

// Gives the text of each row in the page's tables, without the initials in an avatar.
pub fn rows(tab: BrowserTab, within: Str = "main") -> List<Text> {
  initials = tab.texts(css("tbody .avatar"))
  tab.texts(css("{within} tbody tr"))
    .map(row => row.words().list().filter(word => not initials.has(word)).join(" "))
}
