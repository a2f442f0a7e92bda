import test_tabs { BrowserTab, css }
import server/scenarios { wait }
import /share/problem { Problem, letter }
import ./classroom { Classroom, shortest_first }
import ./main { play }
import ./tutor/marking
import ./tutor/policies { problem_of }
import ./tutor/versions { four, pair }
import ./exercises

with scenarios

test "an instructor writes an exercise, and sees its solution as she types" with test_tabs {
  play(() => {
    room = Classroom()
    tab = room.ida.open_tab("/teach/{room.id}")
    tab.click("New exercise")
    tab.type("Title", "Warm-up")
    tab.type("Policy", "Shortest job first")
    expect tab.texts(css(".cpu .bar .sr-only")) == ["A, 0 to 6", "C, 6 to 8", "B, 8 to 12"]
    tab.type("Work of C", "5")
    expect tab.texts(css(".missed"))
      == ["Uses first come, first served", "Uses shortest remaining time"]

    tab.click("Add")
    tab.type("Work of D", "0")
    tab.click("Save draft")
    expect tab.is_visible("Enter from 1 to 30 units.")
    tab.click("Remove last")
    tab.click("Save draft")
    saved = room.ida.send(Server.exercises.list(room.id))
    expect saved.map(it => it.details.problem)
      == [problem_of(:shortest_job, [(0, 6), (2, 4), (3, 5)])]
  })
}

test "a quantum that's out of range hides the solution, until another policy is chosen"
    with test_tabs {
  play(() => {
    room = Classroom()
    tab = room.ida.open_tab("/teach/{room.id}/new")
    tab.type("Title", "Warm-up")
    tab.type("Policy", "Round robin")
    tab.type("Quantum (the length of a turn)", "11")
    expect tab.count(css(".cpu")) == 0
    expect tab.is_visible(
      "The solution will show once every number is filled in, and within its limits."
    )

    tab.type("Policy", "First come, first served")
    expect tab.is_visible("Solution, in 5 decisions")
    tab.click("Save draft")
    expect room.ida.send(Server.exercises.list(room.id)).map(it => it.details.problem)
      == [problem_of(:first_come, [(0, 6), (2, 4), (3, 2)], quantum: 2)]
  })
}

test "suggested processes leave no confusion unnoticed" with test_tabs {
  play(() => {
    room = Classroom()
    tab = room.ida.open_tab("/teach/{room.id}/new")
    tab.type("Policy", "Round robin")
    tab.click("Suggest")
    expect tab.count(css(".revealed")) == 8 and tab.count(css(".missed")) == 0
  })
}

test "an instructor publishes, renames, closes, duplicates and deletes" with test_tabs {
  play(() => {
    room = Classroom()
    _ = room.draft("Warm-up")
    tab = room.ida.open_tab("/teach/{room.id}")
    tab.click("Publish Warm-up")
    tab.click("Publish")
    tab.click("More for Warm-up")
    tab.click("Edit")
    expect tab.is_disabled("Work of A")
    tab.type("Title", "Week 1")
    tab.type("Due (optional)", "2027-03-08T17:00")
    tab.click("Save")
    expect tab.has_text(css(".exercises"), "3 processes · due Mar 8, 2027")

    for item in ["Close now", "Duplicate"] {
      tab.click("More for Week 1")
      tab.click(item)
    }

    expect tab.texts(css(".exercises .badge")) == ["Closed", "Draft"]
    wait(1s)
    tab.click("More for Week 1")
    tab.click("Delete")
    tab.click("Delete exercise")
    expect tab.texts(css(".exercises a")) == ["Week 1 (copy)"]
  })
}

test "a student can't have the server solve a problem for her" {
  play(() => {
    ann = Classroom().enroll("ann")
    expect ann.send(Server.authoring.preview(shortest_first())) fails e and e.kind is :forbidden
  })
}

const setting = "Different numbers for each student"

fn shows_solution_of(tab: BrowserTab, given: Problem) -> Bool {
  facts = List.filled_by(given.processes.size, place => {
    "{letter(place)} arrives at {given.processes[place].arrival}, needs {given.processes[place].work}"
  })

  tab.texts(css(".process-facts > span")) == facts
    and tab.texts(css(".decisions .token"))
      == marking.solution(given).steps.map(it => Text(it.ran.label()))
}

test "an instructor turns on different numbers, and pages through the versions" with test_tabs {
  play(() => {
    room = Classroom()
    id = room.draft("Four", four())
    tab = room.ida.open_tab("/exercises/{id}/edit")
    expect not tab.is_checked(setting)
    tab.click(setting)
    tab.set_network(each(:ok, :lost_reply(1)))
    tab.click("Save draft")
    wait(20s)
    tab.click("20 versions of Four")
    expect tab.is_disabled("Previous")
    for place, version in room.versions(id) {
      if place > 0 { tab.click("Next") }
      expect tab.is_visible("Version {place + 1} of 20") and shows_solution_of(tab, version)
    }

    expect tab.is_disabled("Next")
    drawn = room.versions(id)
    tab.click("Exercises")
    tab.click("Publish Four")
    tab.click("Publish")
    tab.click("Results of Four")
    tab.click("See the versions")
    expect shows_solution_of(tab, drawn[0])
    tab.visit("/exercises/{id}/versions?number=99")
    tab.click("Previous")
    expect tab.is_visible("Version 19 of 20") and shows_solution_of(tab, drawn[18])
    tab.visit("/exercises/{id}/edit")
    expect tab.is_checked(setting) and tab.is_disabled(setting)
  })
}

test "a new exercise can have versions from its first save" with test_tabs {
  play(() => {
    room = Classroom()
    tab = room.ida.open_tab("/teach/{room.id}/new")
    expect not tab.is_checked(setting)
    tab.type("Title", "Quiz")
    tab.type("Policy", "Shortest job first")
    tab.click("Suggest")
    tab.click(setting)
    tab.click("Save draft")
    expect tab.is_visible("20 versions")
  })
}

test "an instructor is told what to do about a pattern with no versions" with test_tabs {
  set_time_limit(3m)
  play(() => {
    room = Classroom()
    id = room.draft("Pair", pair(), has_versions: true)
    tab = room.ida.open_tab("/teach/{room.id}")
    tab.click("Publish Pair")
    tab.click("Publish")
    expect tab.has_text(css("body"), "add a process or spread the arrivals")
    expect tab.texts(css(".exercises .badge")) == ["Draft"]
    tab.click("0 versions of Pair")
    tab.click("Add a process or spread the arrivals.")
    tab.click(setting)
    tab.click("Save draft")
    tab.visit("/exercises/{id}/versions")
    expect tab.is_visible("Every student gets the same numbers in this exercise.")
  })
}
