// README.md's example, step by step.
import test_tabs { css, open_tab }
import server/scenarios { checkpoint }
import ./account { mailed_code, sign_in_by_form }
import ./classroom { make_picks }
import ./main { play }
import ./tutor/policies { picks_of }

test "an instructor sets an exercise, a student slips once, and the results say why"
    with scenarios, test_tabs {
  play(() => {
    desk = open_tab("/")
    sign_in_by_form(desk, "admin", "a-password")
    desk.type("Class title", "Systems")
    desk.click("Create class")
    class_code = copy desk.texts(css(".join-code strong"))[0]

    desk.click("New exercise")
    desk.type("Title", "Shortest")
    desk.type("Policy", "Shortest job first")
    for (letter, arrival, work) in [("A", "0", "5"), ("B", "1", "3"), ("C", "3", "2")] {
      desk.type("Arrival of {letter}", arrival)
      desk.type("Work of {letter}", work)
    }

    expect desk.is_visible("Solution, in 5 decisions")
    for button in ["Save draft", "Publish Shortest", "Publish"] { desk.click(button) }

    (tab, since) = (open_tab("/", browser: "private"), checkpoint())
    tab.click("Create an account")
    tab.type("Email", "ann@example.com")
    tab.type("Name", "Ann")
    tab.type("Password", "a-long-password")
    tab.click("Join")
    tab.type("Code", mailed_code("ann", since))
    tab.click("Join")
    tab.type("Class code", class_code)
    tab.click("Join class")

    tab.click("Start Shortest")
    make_picks(tab, picks_of("AAAB"))
    expect tab.has_text(css(".feedback"), "B was wrong at t = 5")
    expect tab.has_text(css(".feedback"), "Uses first come, first served?")
    make_picks(tab, picks_of("B"))
    expect tab.is_visible("4 / 5 final mark")

    desk.click("Results of Shortest")
    expect desk.texts(css("tbody tr > *"))
      == ["Ann", "ann@example.com", "Uses first come, first served", "4 / 5"]
  })
}
