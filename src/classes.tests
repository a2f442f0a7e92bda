import test_tabs { css }
import server/scenarios
import ./account { joined, signed_in }
import ./main { play }

with scenarios

test "an instructor creates classes, and sees the newest first" with test_tabs {
  play(() => {
    tab = signed_in("admin").open_tab("/")
    for title in ["Autumn", "Spring"] {
      tab.type("Class title", title)
      tab.click("Create class")
    }

    expect tab.texts(css(".class-card h3")) == ["Spring", "Autumn"]
  })
}

test "a student can't create a class" {
  play(() => {
    expect joined("ann").send(Server.classes.create("Mine")) fails e
      and e.message == "Only an instructor can do that."
  })
}
