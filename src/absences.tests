import test_tabs { css }
import server/scenarios
import ./exceptions { allow, march }
import ./main { play }
import ./office { rows, sample_office }

test "each absence shows its outcome, counting only the stand-in's exceptions"
    with scenarios, test_tabs {
  play(() => {
    office = sample_office()
    for holder in [office.ann, office.cy] { allow(office.ida, holder, march(9)) }
    office.gus.answers(["Assess tax"], stand_in: office.bo)
    expect rows(office.ida.open_tab("/absences")) == [
      "Ann Lee Refund clerk Bo Diaz Conflict 1 forbidden pair with no exception 1",
      "Cy Okafor Cashier Di Novak Conflict 3 forbidden pairs with no exception 2",
      "Di Novak Accountant Nobody Nobody covers 1",
      "Bo Diaz Refund supervisor Flo Marsh Not known Flo Marsh hasn't sent a form 1",
      "Ed Park Records officer Ann Lee Under an exception 1 forbidden pair 1",
      "Gus Adler Refund clerk Bo Diaz No new conflict 1",
    ]
  })
}
