import test_tabs { css }
import server/scenarios
import ./classroom { Classroom, answer_all }
import ./exercises
import ./main { play }

test "a student sees the published exercises, with her own marks and confusions"
    with scenarios, test_tabs {
  play(() => {
    room = Classroom()
    (ann, bo) = (room.enroll("ann"), room.enroll("bo"))
    tab = ann.open_tab("/classes/{room.id}")
    expect tab.is_visible("Your instructor hasn't published any exercises yet.")

    ids = ["One", "Two", "Three", "Four"].map(title => room.publish(title))
    _ = room.draft("Exam")
    answer_all(ann, ids[0], "AB-CB")
    answer_all(ann, ids[1], "AB")
    answer_all(bo, ids[2], "-----")
    room.ida.send(Server.exercises.close(ids[3]))

    tab.reload()
    expect tab.is_visible("Taught by ida · you've finished 1 of 4")
    expect tab.texts(css(".exercises .button")) == ["Review", "Continue", "Start", "Review"]
    expect tab.texts(css(".mark")) == ["3 / 5", "1 right, unfinished"]
    expect tab.texts(css(".finding h3"))
      == ["Uses shortest remaining time", "Leaves the CPU idle while work waits"]
    expect tab.texts(css(".finding .badge")) == ["2 slips", "1 slip"]
  })
}
