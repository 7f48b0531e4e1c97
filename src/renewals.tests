import calls { Seen }
import server/scenarios { TestClient, move_clock }
import ./exceptions { allow, case_of, march }
import ./main { play, play_in_zone }
import ./office { Worker, hired, standard_office }
import ./people

// Ida is the lead auditor, and Jo is an auditor.
data Quarter { ida: TestClient, jo: TestClient, ann: Worker, bo: Worker, cy: Worker }

const refunds = ["Prepare refunds", "Approve refunds"]
const anns_reason = " Flo checks each refund.\n\nShe signs the  list. "
const bos_reason = "Appeals are sampled."
const cys_reason = "The till is counted daily."

// Ann's exception ends on March 1, Bo's on the 15th and Cy's on the 16th.
fn end_of_quarter() -> Quarter {
  (ida, jo) = (standard_office(), hired("Jo", role: :auditor).client)
  (ann, bo, cy) = (hired("Ann"), hired("Bo"), hired("Cy"))
  ann.answers(refunds)
  bo.answers(["Assess tax", "Decide appeals"])
  cy.answers(["Receive payments", "Post payments"])
  for (holder, day, reason) in [(ann, 1, anns_reason), (bo, 15, bos_reason), (cy, 16, cys_reason)] {
    ida.send(Server.exceptions.record(Seen.of(case_of(ida, holder)), march(day), reason))
  }

  Quarter { ida, jo, ann, bo, cy }
}

fn due_for(auditor: TestClient) -> List<Text> {
  auditor.send(Server.renewals.due())
    .map(it => it.exception.holder.name + (it.left_out.map(why => " {why.name}") else ""))
}

// A scene starts just after 09:00 UTC on March 1, which is 18:00 in the zone that's 9 hours ahead.
test "an exception is due from 14 days before its last, by the office's clock" with scenarios {
  (zone, until_midnight): (Str, Duration) = each(("UTC0", 15h), ("JST-9", 6h), ("EST5", 20h))
  play_in_zone(zone, () => {
    office = end_of_quarter()
    move_clock(until_midnight - 5m)
    expect due_for(office.jo) == ["Ann", "Bo"]
    move_clock(5m)
    expect due_for(office.jo) == ["Bo", "Cy"]
  })
}

test "those that end on one day go by name, and none that was replaced is listed" with scenarios {
  play(() => {
    office = end_of_quarter()
    for name in ["Zed", "Émile", "al"] {
      person = hired(name)
      person.answers(refunds)
      allow(office.ida, person, march(15))
    }

    allow(office.ida, office.cy, march(2))
    allow(office.ida, office.ann, march(31))
    expect due_for(office.jo) == ["Cy", "al", "Bo", "Émile", "Zed"]
  })
}

test "an exception is left out if its case has gone, or for the auditor whom it covers"
    with scenarios {
  play(() => {
    office = end_of_quarter()
    office.ida.send(Server.people.set_role(office.ann.id, :auditor))

    // He still has a case, but for another pair.
    office.bo.answers(refunds)
    expect due_for(office.jo) == ["Ann", "Bo case_gone"]
    expect due_for(office.ann.client) == ["Ann own", "Bo case_gone"]
  })
}
