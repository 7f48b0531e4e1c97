// All that the scenes share: people, duties, forms, exceptions and a few offices to start from. A
// helper that only one file uses stays in that file.
import calls { Edit, Seen }
import test_tabs { BrowserTab, css }
import time { Date }
import server/scenarios {
  Checkpoint, TestClient, anonymous, as_user, becomes_true, checkpoint, last_as_reply,
}
import ./account
import ./cases { Case }
import ./conflicts { Pair }
import ./duties { ListedDuty }
import ./exceptions
import ./my_form { Answers, Handover }
import ./pairs
import ./people
import ./renewals
import ./reset
import ./roles { Role }
import ./standard_list
import ./state { Concern, Profile, Risk, Wording }

// ## People

pub data Worker { client: TestClient, id: Text }

// Ann Lee's address is ann@example.com.
pub fn address(name: Str) -> Text { "{name.cut(' ').0.lower_ascii()}@example.com" }

// The settings in `play` add a lead auditor, who is `signed_in("admin")`.
pub fn signed_in(name: Str) -> TestClient {
  signing_in = Server.account.sign_in(address(name), "a-password")
  as_user(name).with_login(anonymous().post_call(signing_in))
}

// The lead auditor invites them, and they choose a password and sign in.
pub fn hired(name: Str, job_title: Str = "", role: Role = :employee) -> Worker {
  (admin, since) = (signed_in("admin"), checkpoint())
  admin.send(Server.people.invite(Profile { name, job_title }, address(name), role))
  anonymous().send(Server.reset.set_password(mailed_code(name, since), "a-password"))
  Worker { client: signed_in(name), id: id_of(admin, name) }
}

pub fn id_of(auditor: TestClient, name: Str) -> Text {
  everyone = auditor.send(Server.people.list())
  copy (everyone.first_where(it => it.email == address(name)) else panic("not listed")).id
}

// Returns the code in the newest mail to them, which starts with a link that ends in it.
pub fn mailed_code(name: Str, since: Checkpoint) -> Text {
  to_them: Text = "MAIL {address(name)}"
  expect becomes_true(20s, () => not since.outgoing_calls(to_them).is_empty())
  line = copy last_as_reply(since.outgoing_calls(to_them)).body.lines()[0]
  Text(line.cut('#').1 else panic("the mail has no link"))
}

// ## Duties and pairs

// These are on the standard list, which forbids the first two together, and the last two.
pub const prepare = "Prepare refunds"
pub const approve = "Approve refunds"
pub const assess = "Assess tax"
pub const receive = "Receive payments"
pub const post = "Post payments"

pub const refunds: List<Str> = [prepare, approve]

pub fn add_duty(auditor: TestClient, name: Str) -> Text {
  auditor.send(Server.duties.add(Wording { name, area: "Refunds" }))
}

pub fn listed_duty(auditor: TestClient, name: Str) -> ListedDuty {
  auditor.send(Server.duties.list()).first_where(it => it.wording.name == name)
    else panic("no duty is called {name}")
}

// Returns the wording that was saved.
pub fn reword(auditor: TestClient, duty: Str, change: fn(Wording) -> Wording) -> Wording {
  listed = listed_duty(auditor, duty)
  auditor.send(Server.duties.reword(listed.id, Edit.of(listed.wording, change(listed.wording))))
}

pub fn rename_duty(auditor: TestClient, duty: Str, name: Str) {
  _ = reword(auditor, duty, it => Wording { ..it, name })
}

pub fn retire(auditor: TestClient, duty: Str) {
  auditor.send(Server.duties.retire(Seen.of(listed_duty(auditor, duty))))
}

pub fn forbid_pair(auditor: TestClient, one: Str, other: Str, risk: Risk = :high) -> Pair {
  auditor.send(Server.pairs.forbid(Concern { risk }, one, other))
  Pair.of(one, other) else panic("the server took it")
}

// ## Forms

// Sends a form that ticks the duties with these names, and hands some of them to others.
pub fn Worker.answers(
  self,
  duties: [Str],
  stand_in: Worker? = none,
  handed: [(Str, Worker?)] = [],
  note: Str = "",
) {
  ids = Map.of(@client.send(Server.my_form.get()).questions, it => (Text(it.wording.name), it.id))
  _ = @client.send(@sending(Answers {
    duties: duties.map(name => ids[name]),
    stand_in: stand_in?.id,
    handed: handed.map(((name, taker)) => hand(ids[name], taker?.id)),
    note,
  }))
}

// The call that their page would make, if they had just opened it.
pub fn Worker.sending(self, answers: Answers) -> calls.ExportCall<Answers> {
  form = @client.send(Server.my_form.get())
  Server.my_form.send(Seen.of(form.edition), Edit.of(form.answers, answers))
}

pub fn hand(duty_id: Str, stand_in: Text?) -> Handover { Handover { duty_id, stand_in } }

// ## Exceptions

pub fn march(day: Int) -> Date { Date.of(2027, 3, day) else panic("March has no such day") }

pub const june_30 = Date.of(2027, 6, 30) else never

// Gives the first of this person's cases.
pub fn case_of(auditor: TestClient, holder: Worker) -> Case {
  auditor.send(Server.cases.list()).first_where(case => case.holder.id == holder.id)
    else panic("no case")
}

pub fn allow(auditor: TestClient, holder: Worker, ends_on: Date) {
  auditor.send(recording(case_of(auditor, holder), ends_on))
}

pub fn recording(case: Case, ends_on: Date) -> calls.ExportCall<()> {
  Server.exceptions.record(Seen.of(case), ends_on, "The director checks their work weekly.")
}

// The call that a dialog would make for these exceptions, if it had just been opened.
pub fn renewing_ids(
  auditor: TestClient,
  ids: Set<Text>,
  ends_on: Date = june_30,
) -> calls.ExportCall<Int> {
  shown_names = Map.of(auditor.send(Server.duties.list()), it => (it.id, Text(it.wording.name)))
  Server.renewals.renew(ids, shown_names, ends_on)
}

// ## Offices

// Gives the lead auditor, once she has loaded the standard list.
pub fn standard_office() -> TestClient {
  ida = signed_in("admin")
  ida.send(Server.standard_list.load())
  ida
}

// Lists two duties and forbids them together. Returns the lead auditor.
pub fn refund_office() -> TestClient {
  ida = signed_in("admin")
  _ = forbid_pair(ida, add_duty(ida, prepare), add_duty(ida, approve))
  ida
}

// Ida is the lead auditor. Neither she nor Flo has sent a form.
pub data SampleOffice {
  ida: TestClient,
  ann: Worker,
  bo: Worker,
  cy: Worker,
  di: Worker,
  ed: Worker,
  flo: Worker,
  gus: Worker,
}

pub fn sample_office() -> SampleOffice {
  office = SampleOffice {
    ida: signed_in("admin"),
    ann: hired("Ann Lee", "Refund clerk"),
    bo: hired("Bo Diaz", "Refund supervisor"),
    cy: hired("Cy Okafor", "Cashier"),
    di: hired("Di Novak", "Accountant"),
    ed: hired("Ed Park", "Records officer"),
    flo: hired("Flo Marsh", "Deputy director"),
    gus: hired("Gus Adler", "Refund clerk"),
  }

  office.ida.send(Server.standard_list.load())
  office.ann.answers([prepare], stand_in: office.bo)
  office.bo.answers([approve], stand_in: office.flo)
  office.cy.answers([receive, post], stand_in: office.di)
  office.di.answers(["Reconcile the bank account"])
  office.ed.answers(["Change taxpayer bank details"], stand_in: office.ann)
  office.gus.answers([prepare, assess], stand_in: office.bo)
  office
}

// ## The page

pub fn sign_in_by_form(tab: BrowserTab, name: Str, password: Str) {
  tab.type("Email", address(name))
  tab.type("Password", password)
  tab.click("Sign in")
}

pub fn sign_out(tab: BrowserTab) {
  tab.click("Your account")
  tab.click("Sign out")
}

// Gives the text of each row in the page's tables, without the initials in an avatar.
pub fn rows(tab: BrowserTab, within: Str = "main") -> List<Text> {
  initials = tab.texts(css("tbody .avatar"))
  tab.texts(css("{within} tbody tr"))
    .map(row => row.words().list().filter(word => not initials.has(word)).join(" "))
}
