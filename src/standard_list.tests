import test_tabs { css }
import server/scenarios
import ./main { play }
import ./office { signed_in }

test "an auditor starts from the standard list, which is added only once"
    with scenarios, test_tabs {
  play(() => {
    ida = signed_in("admin")
    tab = ida.open_tab("/duties")
    tab.click("Start from the standard list")
    expect tab.count(css("tbody tr")) == 12 and not tab.is_visible("Start from the standard list")
    expect ida.send(Server.standard_list.load()) fails e and e.message.contains("listed already")
    tab.click("Pairs")
    expect tab.count(css("tbody tr")) == 12
    expect tab.texts(css("tbody .pair"))[0] == "Prepare refunds Approve refunds"
  })
}
