import test_tabs { css }
import server/scenarios { wait }
import ./call { card, job, monday }
import ./dispatch
import ./hall { board_for, close_call, march, on_roster, open_hall, start_call }
import ./main { play }
import ./member

with scenarios

test "a job's length is shown wherever the job is, and copied with it" with test_tabs {
  play(() => {
    dispatcher = open_hall()
    ann = on_roster(dispatcher, "ann", card(1, 0)).client
    desk = dispatcher.open_tab("/")
    for length in ["12", "0.25"] {
      desk.click("Post jobs")
      expect desk.value("Length in hours") == "8"
      desk.type("Job", "Labor")
      desk.type("Length in hours", length)
      desk.click("Post")
    }

    apart: List<Text> = ["8:00 AM · 12 h", "8:00 AM · 0.25 h"]
    desk.click(css(".gang:first-child button", text: "More"))
    expect desk.texts(css(".gang .muted")) == apart
    expect dispatcher.open_tab("/wall").texts(css(".gang .muted")) == apart

    ann.send(Server.member.check_in(monday))
    start_call(dispatcher)
    wait(3s)
    expect desk.is_visible("Offered: Labor (12 h), Labor (0.25 h)")
    phone = ann.open_tab("/", browser: "phone")
    expect phone.texts(css(".offered .muted")) == apart
    phone.click(css(".offered li:first-child button"))
    expect phone.is_visible("8:00 AM · 12 h. Your pick is final.")
    phone.click("Take it")
    expect phone.texts(css(".own-status hgroup p")) == apart[..1]
    expect phone.texts(css(".done .badge")) == ["Labor (12 h)"]

    close_call(dispatcher)
    dispatcher.send(Server.dispatch.open(march(2), true))
    wait(3s)
    expect desk.texts(css(".gang .muted")) == apart
    expect desk.texts(css(".slots b")) == ["0 of 2 filled", "0 of 1 filled"]
  })
}

test "a length is from 0.25 to 24 hours with two decimals at most, and 8 by default" {
  play(() => {
    dispatcher = open_hall()
    for length in ["0", "0.24", "24.01", "7.125", "-8", "0.25", "24"] {
      posted = `{"title":"Labor","place":"","starts":"08:00:00","length":` + length + "}"
      body = `{"date":"2027-03-01","count":1,"job":` + posted + "}"
      expect dispatcher.post("/_calls/dispatch/post", body).status() < 500
    }

    dispatcher.send(Server.dispatch.post(monday, job("Labor", length: none), 1))
    expect board_for(dispatcher).gangs.map(gang => gang.job.length) == [0.25, 24, 8]
  })
}
