import test_tabs { css }
import server/scenarios { wait }
import ./classroom { Classroom, shortest_first }
import ./main { play }
import ./tutor/policies { problem_of }
import ./exercises

with scenarios

test "an instructor writes an exercise, and sees its solution as she types" with test_tabs {
  play(() => {
    room = Classroom()
    tab = room.ida.open_tab("/teach/{room.id}")
    tab.click("New exercise")
    tab.type("Title", "Warm-up")
    tab.type("Policy", "Shortest job first")
    expect tab.texts(css(".cpu .bar .sr-only")) == ["A, 0 to 6", "C, 6 to 8", "B, 8 to 12"]
    tab.type("Work of C", "5")
    expect tab.texts(css(".missed"))
      == ["Uses first come, first served", "Uses shortest remaining time"]

    tab.click("Add")
    tab.type("Work of D", "0")
    tab.click("Save draft")
    expect tab.is_visible("Enter from 1 to 30 units.")
    tab.click("Remove last")
    tab.click("Save draft")
    saved = room.ida.send(Server.exercises.list(room.id))
    expect saved.map(it => it.details.problem)
      == [problem_of(:shortest_job, [(0, 6), (2, 4), (3, 5)])]
  })
}

test "suggested processes leave no confusion unnoticed" with test_tabs {
  play(() => {
    room = Classroom()
    tab = room.ida.open_tab("/teach/{room.id}/new")
    tab.type("Policy", "Round robin")
    tab.click("Suggest")
    expect tab.count(css(".revealed")) == 8 and tab.count(css(".missed")) == 0
  })
}

test "an instructor publishes, renames, closes, duplicates and deletes" with test_tabs {
  play(() => {
    room = Classroom()
    _ = room.draft("Warm-up")
    tab = room.ida.open_tab("/teach/{room.id}")
    tab.click("Publish Warm-up")
    tab.click("Publish")
    tab.click("More for Warm-up")
    tab.click("Edit")
    expect tab.is_disabled("Work of A")
    tab.type("Title", "Week 1")
    tab.type("Due (optional)", "2027-03-08T17:00")
    tab.click("Save")
    expect tab.has_text(css(".exercises"), "3 processes · due Mar 8, 2027")

    for item in ["Close now", "Duplicate"] {
      tab.click("More for Week 1")
      tab.click(item)
    }

    expect tab.texts(css(".exercises .badge")) == ["Closed", "Draft"]
    wait(1s)
    tab.click("More for Week 1")
    tab.click("Delete")
    tab.click("Delete exercise")
    expect tab.texts(css(".exercises a")) == ["Week 1 (copy)"]
  })
}

test "a student can't have the server solve a problem for her" {
  play(() => {
    ann = Classroom().enroll("ann")
    expect ann.send(Server.authoring.preview(shortest_first())) fails e and e.kind is :forbidden
  })
}
