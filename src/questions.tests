// Close, Discard and Save correction go by what her screen showed when she opened the question.
import test_tabs { BrowserTab, css }
import server/scenarios { wait }
import ./call { job, monday }
import ./corrections { correct }
import ./dispatch
import ./hall {
  after_monday, board_for, dispatcher_in_line, first_serial, Hall, march, start_call,
  take_first_offer,
}
import ./main { play }
import ./member

with scenarios, test_tabs

const of_anns = "Correct ann's credit for Mar 1, 2027"

test "the first Close and the first Discard go through after she has watched the call" {
  play(() => {
    Hall { ann, bo, cy, eve, .. } = dispatcher_in_line()
    desk = eve.open_tab("/")
    for label in ["Start the call", "Start it"] { desk.click(label) }
    for docker in [copy ann, bo, cy] {
      wait(5s)
      take_first_offer(docker.client)
    }

    wait(1m)
    for label in ["Close the call", "Close it"] { desk.click(label) }
    expect board_for(eve).progress.stage is :closed

    desk.click("Open the call")
    ann.client.send(Server.member.check_in(march(2)))
    wait(1m)
    for label in ["Discard", "Discard it"] { desk.click(label) }
    expect board_for(eve).progress.date == monday
  })
}

test "a close is stopped once if a job is posted while she's being asked" {
  play(() => {
    Hall { ann, bo, cy, dee, eve } = dispatcher_in_line()
    start_call(eve)
    for docker in [ann, bo, cy] { take_first_offer(docker.client) }
    desk = eve.open_tab("/")
    desk.click("Close the call")
    dee.client.send(Server.dispatch.post(monday, job("Labor"), 1))
    wait(each(0s, 3s))
    desk.click("Close it")
    expect board_for(eve).progress.stage is :calling and desk.has_text(css("body"), "has changed")

    wait(3s)
    for label in ["Close the call", "Close it"] { desk.click(label) }
    expect board_for(eve).progress.stage is :closed
  })
}

test "a correction is kept the first time, if the dialog had the other's figure when it opened" {
  play(() => {
    Hall { ann, dee, eve, .. } = after_monday()
    desk = dee.client.open_tab("/calls/2027-03-01")
    correct(eve, ann, 12, 10)
    wait(1m)
    desk.click(of_anns)
    expect desk.is_visible("It's now 10 h, for Monday, March 1, 2027.")
    desk.type("Hours to credit", "11")
    desk.type("Reason", "Left early")
    desk.click("Save correction")
    expect board_for(eve).line[0].credit?.hours == 11
  })
}
