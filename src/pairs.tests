import test_tabs { css }
import server/scenarios { TestClient, becomes_true }
import ./main { play }
import ./office { add_duty, forbid_pair, hired, refund_office, refunds, signed_in }
import ./state { Risk }

test "an auditor forbids a pair, lowers its risk, and removes it" with scenarios, test_tabs {
  play(() => {
    ida = signed_in("admin")
    for name in ["Prepare", "Approve", "File"] { _ = add_duty(ida, name) }
    tab = ida.open_tab("/pairs")
    tab.click("Forbid a pair")
    tab.type("Whoever does this", "Approve")
    tab.type("must not also do this", "Approve")
    tab.type("What could go wrong", "A false refund")
    tab.click("Forbid")
    expect tab.is_visible("Choose two different duties.")
    tab.type("must not also do this", "Prepare")
    tab.click("Forbid")
    expect tab.texts(css("tbody td")) == ["Prepare Approve", "High", "A false refund", ""]

    tab.click("Edit Prepare and Approve")
    tab.type("Level of risk", "Low")
    tab.click("Save")
    expect tab.texts(css("tbody .badge")) == ["Low"]
    tab.click("Edit Prepare and Approve")
    tab.click("Remove pair")
    tab.click("Remove")
    expect tab.is_visible("No pairs are forbidden yet.")
  })
}

test "a pair needs two listed duties, and can't be added again the other way round" with scenarios {
  play(() => {
    ida = signed_in("admin")
    (prepare, approve) = (add_duty(ida, "Prepare"), add_duty(ida, "Approve"))
    _ = forbid_pair(ida, prepare, approve)
    expect forbid_pair(ida, approve, prepare) fails e
      and e.message == "That pair is already forbidden."
    expect forbid_pair(ida, approve, "made up") fails e
      and e.message == "Choose two duties from the list."
  })
}

test "a pair isn't removed from a screen that's behind, or brought back by a late edit"
    with scenarios {
  play(() => {
    ida = signed_in("admin")
    pair = forbid_pair(ida, add_duty(ida, "Prepare"), add_duty(ida, "Approve"), risk: :low)
    as_it_was = ida.send(Server.pairs.list())[0]
    raising = Server.pairs.update(pair, Edit.of(as_it_was.concern, Concern { risk: :high }))
    _ = ida.send(raising)
    expect ida.send(Server.pairs.remove(Seen.of(as_it_was))) fails e
      and e.code == "changed_elsewhere"
    ida.send(Server.pairs.remove(Seen.of(ida.send(Server.pairs.list())[0])))
    expect ida.send(raising) fails e and e.message == "That pair is no longer forbidden."
  })
}

test "the grid has a square for each pair, where it can be forbidden or changed"
    with scenarios, test_tabs {
  play(() => {
    ida = signed_in("admin")
    ids = ["Prepare", "Approve", "Pay"].map(name => add_duty(ida, name))
    _ = forbid_pair(ida, ids[2], ids[0], risk: :medium)
    tab = ida.open_tab("/pairs")
    tab.click("Grid")
    expect tab.texts(css(".pair-grid td")) == ["", "M", ""]
    tab.click("Approve and Pay: allowed")
    tab.click("Forbid")
    tab.click("Prepare and Pay: medium risk")
    tab.type("Level of risk", "Low")
    tab.click("Save")
    expect tab.texts(css(".pair-grid td")) == ["", "L", "H"]
  })
}

test "the keyboard stays on its row when a pair with the same title goes"
    with scenarios, test_tabs {
  path = each("/pairs", "/cases")
  play(() => {
    ida = signed_in("admin")
    names = ["Open", "sort and file", "Open and sort", "file"]
    ids = names.map(name => add_duty(ida, name))
    for first in [0, 2] { _ = forbid_pair(ida, ids[first], ids[first + 1]) }
    hired("Ann").answers(names)
    tab = ida.open_tab(path)
    tab.press_in(css("tbody tr:nth-child(2) :is(a, button)"), "shift")
    ida.send(Server.pairs.remove(Seen.of(ida.send(Server.pairs.list())[0])))
    expect becomes_true(5s, () => tab.count(css("tbody tr")) == 1)
    expect tab.is_focused(css("tbody :is(a, button)"))
  })
}

test "an auditor can't remove a pair that they hold unseen" with scenarios, test_tabs {
  play(() => {
    (ida, al) = (refund_office(), hired("Al", role: :auditor))
    al.answers(refunds)
    al.client.send(Server.pairs.remove(Seen.of(ida.send(Server.pairs.list())[0])))
    expect ida.open_tab("/changes")
      .is_visible("Removed the pair “Prepare refunds” and “Approve refunds”")
  })
}
