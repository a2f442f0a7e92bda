import test_tabs { css }
import server/scenarios { becomes_true, wait }
import ./account { joined, signed_in }
import ./classroom { Classroom }
import ./main { play }
import ./people

with scenarios

test "an instructor creates classes, renames one, and sees the newest first" with test_tabs {
  play(() => {
    tab = signed_in("admin").open_tab("/")
    for title in ["Autumn", "Sprong"] {
      tab.click("Classes")
      tab.type("Class title", title)
      tab.click("Create class")
    }

    tab.click("Students")
    tab.type("Class title", "Spring")
    tab.click("Rename")
    tab.click("Classes")
    expect tab.texts(css(".class-card h2")) == ["Spring", "Autumn"]
  })
}

test "a student joins with the code, and her instructor can remove her" with test_tabs {
  play(() => {
    room = Classroom()
    (desk, tab) = (room.ida.open_tab("/teach/{room.id}?tab=students"), joined("ann").open_tab("/"))
    desk.click("Copy code")
    tab.type("Class code", "AAAA-AAAA")
    tab.click("Join class")
    expect tab.is_visible("No class has that code. Check it with your instructor.")
    tab.type("Class code", (desk.copied() else "").lower_ascii())
    tab.click("Join class")
    tab.click("Classes")
    expect tab.texts(css(".class-card h2")) == ["Systems"]

    wait(2s)
    expect desk.is_visible("1 student") and desk.is_visible("ann@example.com")
    desk.click("Remove ann")
    desk.click("Remove student")
    expect becomes_true(3s, () => tab.count(css(".class-card")) == 0)
  })
}

test "a replaced code stops working, and those who joined stay" {
  play(() => {
    room = Classroom()
    (ann, old_code) = (room.enroll("ann"), room.code())
    room.ida.send(Server.classes.replace_code(room.id))
    expect joined("bo").send(Server.classes.join(old_code)) fails e and e.kind is :invalid
    expect ann.send(Server.classes.join(room.code())) == room.id
    expect room.ida.send(Server.classes.join(room.code())) fails e and e.kind is :forbidden
    expect signed_in("admin").send(Server.classes.join(room.code())) fails e
      and e.kind is :forbidden
    expect room.ida.send(Server.classes.students(room.id)).map(it => it.name) == ["ann"]
  })
}

test "a student who's removed can't come back with the code that she knows" {
  play(() => {
    room = Classroom()
    (ann, known_code) = (room.enroll("ann"), room.code())
    room.ida.send(Server.classes.remove_student(room.id, room.student_id("ann")))
    expect ann.send(Server.classes.join(known_code)) fails e
      and e.message.contains("No class has that code")
  })
}

test "removing a student again, from a screen that's behind, leaves the new code alone" {
  play(() => {
    room = Classroom()
    (di, first_code) = (room.enroll("di"), room.code())
    di_id = room.student_id("di")
    room.ida.send(Server.classes.remove_student(room.id, di_id))
    new_code = room.code()
    room.ida.send(Server.classes.remove_student(room.id, di_id))
    expect new_code != first_code and room.code() == new_code
    expect di.send(Server.classes.join(new_code)) == room.id
  })
}

test "a demoted instructor can join a class, but not one whose solutions she has seen" {
  play(() => {
    (room, admin) = (Classroom(), signed_in("admin"))
    (own_code, other_id) = (room.code(), admin.send(Server.classes.create("Networks")))
    admin.send(Server.people.set_role(people.id_of(admin, "ida"), :student))
    expect room.ida.send(Server.classes.join(own_code)) fails e and e.kind is :forbidden
    other_code = admin.send(Server.classes.taught(other_id)).code
    expect room.ida.send(Server.classes.join(other_code)) == other_id
  })
}

test "a student can't create a class" {
  play(() => {
    expect joined("ann").send(Server.classes.create("Mine")) fails e
      and e.message == "Only an instructor can do that."
  })
}

test "a class is closed to its students, to an admin, and to its instructor once she's demoted" {
  play(() => {
    (room, admin) = (Classroom(), signed_in("admin"))
    (ann, ann_id) = (room.enroll("ann"), room.student_id("ann"))
    admin.send(Server.people.set_role(people.id_of(admin, "ida"), :student))
    for other in [ann, admin, copy room.ida] {
      expect other.send(Server.classes.taught(room.id)) fails e and e.kind is :not_found
      expect other.send(Server.classes.students(room.id)) fails e and e.kind is :not_found
      expect other.send(Server.classes.replace_code(room.id)) fails e and e.kind is :not_found
      expect other.send(Server.classes.remove_student(room.id, ann_id)) fails e
        and e.kind is :not_found
    }
  })
}
