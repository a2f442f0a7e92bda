import test_tabs { css }
import server/scenarios
import ./account { joined }
import ./main { play }

test "each policy has a worked example" with scenarios, test_tabs {
  play(() => {
    tab = joined("ann").open_tab("/")
    tab.click("Policies")
    expect tab.texts(css(".cpu .bar b")) == ["A", "B", "C", "D"]
    tab.click("Shortest remaining time first")
    expect tab.texts(css(".cpu .bar .sr-only"))
      == ["A, 0 to 1", "B, 1 to 3", "C, 3 to 4", "B, 4 to 6", "D, 6 to 9", "A, 9 to 15"]
    expect tab.attribute(css(".cpu .bar.process-3"), "style") == "left: 40%; width: 20%;"
    expect tab.is_visible("B has the least work left: A needs 6, B needs 4.")
  })
}
