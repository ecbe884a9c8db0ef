// The example in README.md, a step at a time.
import test_tabs { BrowserTab, css, open_tab }
import server/scenarios { checkpoint, wait }
import ./account { mailed_code, sign_in_by_form }
import ./main { play }

fn press(tab: BrowserTab, labels: [Str]) {
  for label in labels { tab.click(label) }
}

test "an empty server gets to a closed call, in which a job is withheld" with scenarios, test_tabs {
  play(() => {
    desk = open_tab("/")
    sign_in_by_form(desk, "admin", "a-password")
    desk.click("Certificates")
    desk.type("New certificate", "Crane")
    press(desk, ["Add certificate", "People"])
    since = checkpoint()
    for name in ["Ann", "Bo"] {
      desk.type("Their name", name)
      desk.type("Their email", "{name.lower_ascii()}@example.com")
      desk.click("Invite")
    }

    press(desk, ["Roster", "Add Ann to the roster"])
    desk.type("Carried hours", "0")
    press(desk, ["Crane", "Save card", "Add Bo to the roster"])
    desk.type("Carried hours", "8")
    press(desk, ["Save card", "Call", "Open the call", "Post jobs"])
    desk.type("Job", "Labor")
    press(desk, ["Post", "Post jobs"])
    desk.type("Job", "Crane operator")
    desk.type("Certificate needed", "Crane")
    desk.click("Post")

    window = open_tab("/", browser: "private")
    for name in ["bo", "ann"] {
      window.visit("/reset#{mailed_code(name, since)}")
      window.type("Password", "a-password")
      press(window, ["Set password", "Sign in with it"])
      sign_in_by_form(window, name, "a-password")
      window.click("Check in")
    }

    press(desk, ["Start the call", "Start it"])
    wait(3s)
    expect window.texts(css(".offered h3")) == ["Crane operator"]
    expect window.texts(css(".withheld h3, .reason")) == [
      "Labor",
      "If you took this, one fewer job could be filled today. You're needed for Crane work.",
    ]

    window.click(css(".offered button"))
    press(window, ["Take it", "Sign out"])
    sign_in_by_form(window, "bo", "a-password")
    expect window.texts(css(".offered h3")) == ["Labor"]
    window.click(css(".offered button"))
    window.click("Take it")
    wait(3s)
    expect desk.is_visible("Every job is filled")
    press(desk, ["Close the call", "Close it", "History"])
    expect desk.texts(css("tbody td")) == ["Monday, March 1, 2027", "Closed", "2 of 2", "2"]
  })
}
