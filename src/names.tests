// Anyone may take any name, so none may disturb or imitate what's drawn beside it.
import calls { Edit }
import test_tabs { BrowserTab, css }
import server/scenarios { TestClient }
import ./account { signed_in }
import ./classroom { Classroom, answer_all }
import ./main { play }
import ./people

with scenarios, test_tabs

fn rename(user: TestClient, name: Str) {
  _ = user.send(Server.account.rename(Edit.of(user.send(Server.account.my_name()), name)))
}

test "each student who has a confusion is an entry, with her real address set apart" {
  play(() => {
    room = Classroom()
    id = room.publish("Shortest")
    for (account, name, letters) in [
      ("ann", "Ann\u{202e}", "AAAB"),
      ("bo", "Bo", "AAAB"),
      ("di", "Di", "AAACB"),
      ("eve", "Di (di@example.com), Eve", "AAAB"),
    ] {
      student = room.enroll(account)
      answer_all(student, id, letters)
      rename(student, name)
    }

    for address in ["/exercises/{id}/results", "/teach/{room.id}?tab=confusions"] {
      tab = room.ida.open_tab(address)
      tab.click(css("summary", showing: "Uses first come, first served"))
      expect tab.texts(css(".confusions li > .address"))
        == ["ann@example.com", "bo@example.com", "eve@example.com"]
      expect tab.texts(css(".confusions li bdi"))
        == ["Ann\u{202e}", "Bo", "Di (di@example.com), Eve"]
    }
  })
}

// A title can't hold markup, so there a name has to be an isolate that it can't break out of.
fn is_sealed_in(text: Str) -> Bool {
  if text.chars.all(c => Int(c) < 0x500) { return true }
  (_, rest) = text.cut_text("\u{2068}Quill")
  (inside, after) = (rest else return false).cut_text("\u{2069}")
  inside.chars.all(c => c == '\u{5d0}')
    and after is some(tail)
    and tail.chars.all(c => Int(c) < 0x500)
}

fn expect_names_apart(tab: BrowserTab, name: Str) {
  if tab.count(css(".confusions summary")) > 0 { tab.click(css(".confusions summary")) }
  apart = tab.texts(css("bdi.person-name", showing: "Quill"))
  expect not apart.is_empty() and apart.all(it => it.size <= name.size)
  expect tab.texts(css("body"))[0].split_text("Quill").list().size == apart.size + 1
  expect is_sealed_in(tab.title())
}

test "on every screen, a name is drawn apart from everything else" {
  set_time_limit(3m)

  // Each of these turns the text that follows, or closes the isolate that the name is in.
  name = each("Quill\u{202e}", "Quill\u{5d0}", "Quill\u{2069}\u{202b}", "Quill\u{2029}\u{2067}")
  play(() => {
    (room, admin) = (Classroom(), signed_in("admin"))
    (ann, id) = (room.enroll("ann"), room.publish("One"))
    answer_all(ann, id, "B")
    attempt: Text = "/exercises/{id}/results/{room.student_id("ann")}"
    for user in [copy ann, copy room.ida] { rename(user, name) }
    for (user, address) in [
      (admin, "/people"),
      (copy ann, "/"),
      (ann, "/classes/{room.id}"),
      (copy room.ida, "/teach/{room.id}?tab=marks"),
      (copy room.ida, "/teach/{room.id}?tab=confusions"),
      (copy room.ida, "/exercises/{id}/results"),
      (copy room.ida, attempt),
    ] {
      expect_names_apart(user.open_tab(address), name)
    }

    tab = room.ida.open_tab("/teach/{room.id}?tab=students")
    expect_names_apart(tab, name)
    tab.click(css("tbody button"))
    expect is_sealed_in(tab.texts(css("dialog h2"))[0])
  })
}

// This needs a layout, so it runs in Chromium.
test "a name neither reorders what follows it, nor widens a phone's screen" {
  set_time_limit(3m)
  name = each("Quill\u{202e}", "Quill\u{2069}\u{202e}", "Quill\u{2029}\u{202e}", "W".repeat(100))
  play(() => {
    (room, admin) = (Classroom(), signed_in("admin"))
    admin.send(Server.people.invite(name, "jo@example.com", :student))
    admin.send(Server.people.set_disabled(people.id_of(admin, "jo"), true))
    office = admin.open_tab("/people")
    (first, second) = (
      office.bounding_box(css(".badge", text: "Invited")),
      office.bounding_box(css(".badge", text: "Disabled")),
    )
    expect first.x < second.x or first.y < second.y

    (ann, id) = (room.enroll("ann"), room.publish("One"))
    answer_all(ann, id, "B")
    attempt: Text = "/exercises/{id}/results/{room.student_id("ann")}"
    rename(ann, name)
    tab = room.ida.open_tab(attempt)
    tab.resize(390, 800)
    expect not tab.overflows_horizontally(css("html"))
    tab.visit("/teach/{room.id}?tab=confusions")
    tab.click(css(".confusions summary"))
    expect not tab.overflows_horizontally(css("html"))
  })
}
