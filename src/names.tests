// Anyone may take any name, so none may disturb or imitate what's drawn beside it.
import calls { Edit }
import test_tabs { css }
import server/scenarios { TestClient }
import ./account
import ./classroom { Classroom, answer_all }
import ./main { play }

with scenarios, test_tabs

fn rename(user: TestClient, name: Str) {
  _ = user.send(Server.account.rename(Edit.of(user.send(Server.account.my_name()), name)))
}

test "each student who has a confusion is an entry, with her real address set apart" {
  play(() => {
    room = Classroom()
    id = room.publish("Shortest")
    for (account, name, letters) in [
      ("ann", "Ann\u{202e}", "AAAB"),
      ("bo", "Bo", "AAAB"),
      ("di", "Di", "AAACB"),
      ("eve", "Di (di@example.com), Eve", "AAAB"),
    ] {
      student = room.enroll(account)
      answer_all(student, id, letters)
      rename(student, name)
    }

    for address in ["/exercises/{id}/results", "/teach/{room.id}?tab=confusions"] {
      tab = room.ida.open_tab(address)
      tab.click(css("summary", showing: "Uses first come, first served"))
      expect tab.texts(css(".confusions li > .address"))
        == ["ann@example.com", "bo@example.com", "eve@example.com"]
      expect tab.texts(css(".confusions li bdi"))
        == ["Ann\u{202e}", "Bo", "Di (di@example.com), Eve"]
    }
  })
}
