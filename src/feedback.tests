// These need a layout, so they run in Chromium.
import test_tabs { BrowserTab, css }
import server/scenarios { TestClient, wait }
import /share/problem { Problem }
import ./classroom { Classroom }
import ./main { play }
import ./tutor/policies { problem_of }

with scenarios, test_tabs

// Shortest job first, with from two to six processes.
fn shortest_of(count: Size) -> Problem {
  problem_of(:shortest_job, [(0, 5), (1, 3), (3, 2), (4, 1), (5, 1), (6, 1)][..count])
}

fn open_on_phone(student: TestClient, address: Str) -> BrowserTab {
  tab = student.open_tab(address)
  tab.resize(390, 800)
  tab
}

// All of it is between the bar at the top of a phone and the one at the bottom.
fn is_in_view(tab: BrowserTab, selector: Str) -> Bool {
  (box, header) = (tab.bounding_box(css(selector)), tab.bounding_box(css(".shell > header")))
  box.y >= max(0.0, header.y + header.height)
    and box.y + box.height <= tab.bounding_box(css(".shell nav")).y
}

test "on a phone, a student sees why she was wrong without scrolling" {
  count = each(3, 6)
  play(() => {
    room = Classroom()
    id = room.publish("Shortest", shortest_of(count))
    tab = open_on_phone(room.enroll("ann"), "/exercises/{id}")
    for place, letter in ["A", "B"] {
      expect is_in_view(tab, ".choice.process-{place}")
      tab.tap("Run {letter}")
      wait(1s)
    }

    expect tab.has_text(css(".feedback"), "B was wrong at t = 1. A keeps the CPU")
    expect tab.has_text(css(".feedback"), "Uses shortest remaining time?")
    expect is_in_view(tab, ".feedback")
  })
}
