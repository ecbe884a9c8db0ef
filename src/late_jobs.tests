// Once someone has passed, whoever posts a job in that call can't pick in it.
import test_tabs { BrowserTab, css }
import server/scenarios { kill, start, TestClient, wait }
import ./call { job, monday }
import ./dispatch
import ./hall {
  board_for, close_call, dispatcher_in_line, first_serial, Hall, march, open_with, record_for,
  shown_to, start_call, take_first_offer,
}
import ./main { play }
import ./member

with scenarios

const while_waiting = "Someone has passed, so you can't post jobs while you're waiting in line."
const barred = "posted a job after someone had passed in this call"
const warning = "This costs you your own turn."

fn pass(client: TestClient) { client.send(Server.member.pass(monday, shown_to(client))) }

fn post_by_form(desk: BrowserTab) {
  desk.click("Post jobs")
  desk.type("Job", "Labor")
  desk.click("Post")
}

fn press_more(desk: BrowserTab) { desk.click(css("button", text: "More")) }

test "she can't have the others pass, and then post work for herself" with test_tabs {
  play(() => {
    Hall { ann, bo, cy, dee, eve } = dispatcher_in_line()
    start_call(eve)
    dee.client.send(Server.dispatch.post(monday, job("Crane operator", "Crane"), 1))
    dee.client.send(Server.dispatch.withdraw(monday, [1, 2, 3]))
    for docker in [ann, bo] { pass(docker.client) }

    // Once she's up, her screen has her choices in place of the board's buttons.
    desk = dee.client.open_tab("/")
    if each(true, false) { post_by_form(desk) } else { press_more(desk) }
    expect board_for(eve).progress.open == 1 and desk.has_text(css("body"), while_waiting)
    pass(cy.client)
    for posted in [job("Labor"), job("Crane operator", "Crane")] {
      expect dee.client.post_call(Server.dispatch.post(monday, posted, 1)).contains(while_waiting)
    }

    eve.send(Server.dispatch.post(monday, job("Labor"), 3))
    take_first_offer(dee.client)
    dee.client.send(Server.dispatch.post(monday, job("Labor"), 1))
    expect board_for(eve).progress.open == 4 and record_for(eve).is_empty()
  })
}

test "a job that she posts from outside the line costs her turn, and she's warned" with test_tabs {
  play(() => {
    Hall { ann, dee, eve, .. } = dispatcher_in_line()
    start_call(eve)
    pass(ann.client)
    dee.client.send(Server.dispatch.skip(monday, first_serial, dee.id))
    (desk, by_form) = (dee.client.open_tab("/"), each(true, false))
    if by_form { post_by_form(desk) } else { press_more(desk) }
    expect desk.has_text(css("body"), warning)
    desk.click(css(".confirm button", text: "Cancel"))
    expect board_for(eve).progress.open == 3
    if each(false, true) { return eve.send(Server.dispatch.admit(monday, dee.id)) }

    if by_form { desk.click("Post") } else { press_more(desk) }
    desk.click("Yes, post")
    expect board_for(eve).progress.open == 4 and desk.count(css("dialog")) == 0
    for _ in 0..2 {
      for asker in [copy dee.client, copy eve] {
        expect asker.post_call(Server.dispatch.admit(monday, dee.id)).contains(barred)
      }

      kill()
      start([])
    }

    expect record_for(eve) == ["dee taken_out by dee"]
    close_call(eve)
    open_with(eve, march(2), [dee])
  })
}

test "a job that she posts before anyone has passed costs her nothing" with test_tabs {
  play(() => {
    Hall { ann, bo, dee, eve, .. } = dispatcher_in_line()
    start_call(eve)
    take_first_offer(ann.client)
    dee.client.send(Server.dispatch.skip(monday, first_serial, dee.id))
    desk = dee.client.open_tab("/")
    if each(true, false) { post_by_form(desk) } else { press_more(desk) }
    expect desk.count(css("dialog")) == 0 and board_for(eve).progress.open == 3
    pass(bo.client)
    dee.client.send(Server.dispatch.admit(monday, dee.id))
  })
}
