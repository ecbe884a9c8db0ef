// Discarding a call: when it may be done, what it stops, and whose turn it costs.
import calls { Seen }
import tasks
import test_tabs { css }
import server/scenarios { kill, start, TestClient, wait }
import ./account { signed_in }
import ./call { card, job, monday }
import ./dispatch { Headcount }
import ./hall {
  after_monday, board_for, check_in_all, close_call, discard_call, Docker, first_serial,
  four_in_line, Hall, march, open_hall, open_with, pass_turn, record_for, start_call, turn_warning,
}
import ./main { play }
import ./member
import ./people { invited }
import ./roster

with scenarios

test "a call that's started by mistake is discarded, and its date is free again" with test_tabs {
  play(() => {
    Hall { ann, bo, eve, .. } = four_in_line()
    friday = march(5)
    discard_call(eve)
    eve.send(Server.dispatch.open(friday, false))
    eve.send(Server.dispatch.post(friday, job("Labor"), 1))
    check_in_all(friday, [ann, bo])
    desk = eve.open_tab("/")
    desk.click("Start the call")
    expect desk.is_visible("Start the call for Friday, March 5, 2027, before its day?")
    desk.click("Start it")
    desk.click(css(".up-now button"))
    expect not desk.has_text(css("dialog"), "your own turn")
    desk.click(css("dialog button", text: "Skip"))
    expect record_for(eve) == ["ann taken_out by eve"]

    desk.click("Discard")
    desk.click("Discard it")
    desk.click("History")
    expect desk.is_visible("There hasn't been a call yet.")
    eve.send(Server.dispatch.open(friday, false))
    expect board_for(eve).line.is_empty() and record_for(eve).is_empty()
  })
}

test "a call isn't discarded after a pick, a pass, its close or its day, whatever she saw"
    with test_tabs {
  play(() => {
    Hall { ann, eve, .. } = four_in_line()
    start_call(eve)
    earlier = Seen.of(board_for(eve).progress)
    match each(0..4) {
      0 => pass_turn(ann.client)
      1 => ann.client.send(Server.member.pick(monday, 1))
      2 => eve.send(Server.dispatch.close(earlier))
      else => wait(15h)
    }

    for seen in [earlier, Seen.of(board_for(eve).progress)] {
      expect eve.send(Server.dispatch.discard(seen)) fails e
        and e.message.contains("can't be discarded")
    }

    expect not eve.open_tab("/").is_visible("Discard")
  })
}

// ## Requests from a screen that's out of date

test "a call isn't discarded from a screen that doesn't show its jobs" {
  play(() => {
    dispatcher = open_hall()
    seen = Seen.of(board_for(dispatcher).progress)
    dispatcher.send(Server.dispatch.post(monday, job("Labor"), 1))
    expect dispatcher.send(Server.dispatch.discard(seen)) fails e and e.code == "changed_elsewhere"
  })
}

// A dispatcher throws Monday's call away, and opens it again with other jobs.
fn start_over(dispatcher: TestClient, crane_jobs: Headcount) {
  discard_call(dispatcher)
  dispatcher.send(Server.dispatch.open(monday, false))
  dispatcher.send(Server.dispatch.post(monday, job("Crane operator", "Crane"), crane_jobs))
}

test "a withdrawal that's meant for a discarded call doesn't fall on the next one" with test_tabs {
  play(() => {
    (dispatcher, (other, _)) = (open_hall(), invited("dee", :dispatcher))
    dispatcher.send(Server.dispatch.post(monday, job("Labor"), 2))
    desk = dispatcher.open_tab("/")
    desk.set_network(:late_request(2s))
    desk.click(css("button", text: "Withdraw"))
    desk.click("Yes, withdraw")
    start_over(other, 3)
    wait(8s)
    expect board_for(other).progress.open == 3
    expect desk.has_text(css("body"), "That job has already been withdrawn.")
  })
}

test "a call isn't discarded from a screen that shows as many jobs, but other ones" {
  play(() => {
    dispatcher = open_hall()
    dispatcher.send(Server.dispatch.post(monday, job("Labor"), 2))
    seen = Seen.of(board_for(dispatcher).progress)
    if each(true, false) {
      start_over(dispatcher, 2)
    } else {
      dispatcher.send(Server.dispatch.withdraw(monday, [1, 2]))
      dispatcher.send(Server.dispatch.post(monday, job("Crane operator", "Crane"), 2))
    }

    expect dispatcher.send(Server.dispatch.discard(seen)) fails e and e.code == "changed_elsewhere"
  })
}

// Eve discards the call, and opens one with the same jobs, which Ann checks in to.
fn replace_call(hall: Hall, pause: Duration) {
  discard_call(hall.eve)
  wait(pause)
  hall.eve.send(Server.dispatch.open(monday, false))
  hall.eve.send(Server.dispatch.post(monday, job("Labor"), 3))
  hall.ann.client.send(Server.member.check_in(monday))
}

test "a Start doesn't fall on a call that she never saw, and check-ins and jobs don't stop one"
    with test_tabs {
  play(() => {
    hall = four_in_line()
    desk = hall.dee.client.open_tab("/")
    desk.click("Start the call")

    // While she's being asked, her page may hear of the discard, the new call, both or neither.
    (pause, delay) = (each(0s, 3s), each(0s, 3s))
    replace_call(hall, pause)
    wait(delay)
    if pause > 0s {
      expect not desk.is_visible("Start it")
    } else {
      desk.click("Start it")
      notice = if delay > 0s { "because this has changed" } else { "That call was discarded" }
      expect desk.has_text(css("body"), notice)
    }

    hall.bo.client.send(Server.member.check_in(monday))
    wait(3s)
    desk.click("Start the call")
    hall.cy.client.send(Server.member.check_in(monday))
    hall.eve.send(Server.dispatch.post(monday, job("Labor"), 1))
    wait(each(0s, 3s))
    desk.click("Start it")
    expect desk.is_visible("ann is up")
      and desk.texts(css(".stats dd")) == ["0 of 4", "3", "3 of 4"]
  })
}

test "a check-out that's meant for a discarded call doesn't fall on the next one" with test_tabs {
  play(() => {
    hall = four_in_line()
    desk = signed_in("admin").open_tab("/")
    desk.set_network(:late_request(2s))
    desk.click("Check out ann")
    replace_call(hall, pause: 0s)
    wait(8s)
    expect board_for(hall.eve).line.size == 1 and record_for(hall.eve).is_empty()
  })
}

test "a call with no jobs isn't taken for the one that it replaced" {
  play(() => {
    dispatcher = open_hall()
    seen = Seen.of(board_for(dispatcher).progress)
    dispatcher.send(Server.dispatch.discard(seen))
    dispatcher.send(Server.dispatch.open(monday, false))
    expect dispatcher.send(Server.dispatch.discard(seen)) fails e and e.code == "changed_elsewhere"
    expect dispatcher.send(Server.dispatch.close(seen)) fails e and e.code == "changed_elsewhere"
  })
}

// ## A discard takes out whoever else is waiting

const tuesday = march(2)

fn expect_barred(docker: Docker, dispatcher: TestClient) {
  words = "took someone else out of a discarded call for this date"
  expect docker.client.post_call(Server.member.check_in(tuesday)).contains("You {words}")
  expect dispatcher.post_call(Server.dispatch.admit(tuesday, docker.id)).contains("member {words}")
}

test "she can't discard while she waits, and after the warning can join no call that day"
    with test_tabs {
  play(() => {
    Hall { ann, dee, eve, .. } = after_monday()
    open_with(eve, tuesday, [copy ann, copy dee])
    desk = dee.client.open_tab("/")
    desk.click("Discard")
    desk.click("Discard it")
    expect desk.has_text(css("body"), "Ask another dispatcher, or leave the line first.")
    expect discard_call(dee.client, gives_up_turn: true) fails e
      and e.message.contains("are waiting")

    desk.click("Check out")
    desk.click("Discard")
    expect desk.has_text(css("dialog"), turn_warning)
    desk.click("Discard it")
    expect desk.is_visible("Open the call")

    for _ in 0..2 {
      open_with(eve, tuesday, [copy ann])
      expect_barred(dee, eve)
      expect not board_for(dee.client).discard_costs_turn
      discard_call(eve)
      kill()
      start([])
    }

    open_with(eve, march(3), [dee])
  })
}

test "a discard costs her nothing if nobody else is waiting" with test_tabs {
  play(() => {
    Hall { ann, dee, eve, .. } = after_monday()
    open_with(eve, tuesday, [copy dee])
    match each(0..3) {
      0 => {}
      1 => dee.client.send(Server.member.check_out(tuesday))
      else => {
        ann.client.send(Server.member.check_in(tuesday))
        start_call(eve)
        eve.send(Server.dispatch.skip(tuesday, first_serial, ann.id))
      }
    }

    desk = dee.client.open_tab("/")
    desk.click("Discard")
    expect not desk.has_text(css("dialog"), turn_warning)
    desk.click("Discard it")
    open_with(eve, tuesday, [ann, dee])
  })
}

test "whoever had lost her turn doesn't get it back when another discards the call" {
  play(() => {
    Hall { ann, dee, eve, .. } = after_monday()
    open_with(eve, tuesday, [copy ann])
    dee.client.send(Server.dispatch.skip(tuesday, first_serial, ann.id, gives_up_turn: true))
    discard_call(eve)
    open_with(eve, tuesday, [ann])
    expect_barred(dee, eve)
  })
}

test "once a discard has cost her turn she isn't warned again, and it stays the reason"
    with test_tabs {
  play(() => {
    Hall { ann, bo, cy, dee, eve } = four_in_line()
    dee.client.send(Server.member.check_out(monday))
    discard_call(dee.client, gives_up_turn: true)
    eve.send(Server.dispatch.open(monday, false))
    eve.send(Server.dispatch.post(monday, job("Labor"), 3))
    check_in_all(monday, [copy ann, bo, cy])
    start_call(eve)
    pass_turn(ann.client)

    desk = dee.client.open_tab("/")
    desk.click(css("button", text: "More"))
    expect desk.count(css("dialog")) == 0 and board_for(eve).progress.open == 4
    desk.click(css(".up-now button"))
    expect desk.is_visible("Skip bo?") and not desk.has_text(css("dialog"), turn_warning)
    desk.click(css("dialog button", text: "Skip"))
    expect record_for(eve) == ["bo taken_out by dee"]

    if each(false, true) { close_call(eve) }
    expect eve.send(Server.dispatch.admit(monday, dee.id)) fails e
      and e.message
        == "That member took someone else out of a discarded call for this date, so can't join this one."
  })
}

test "a dispatcher who had no card isn't warned, and can't join once she has one" {
  play(() => {
    Hall { ann, eve, .. } = after_monday()
    open_with(eve, tuesday, [ann])
    discard_call(eve)
    admin = signed_in("admin")
    id = people.id_of(admin, "eve")
    admin.send(Server.roster.add(id, card(5, 0)))
    open_with(eve, tuesday, [])
    expect_barred(Docker { client: eve, id }, admin)
  })
}

test "a discard doesn't cost her turn unwarned, if another has taken her place in line" {
  play(() => {
    Hall { ann, dee, eve, .. } = after_monday()
    open_with(eve, tuesday, [copy dee])
    seen = Seen.of(board_for(dee.client).progress)
    eve.send(Server.dispatch.skip(tuesday, first_serial, dee.id))
    ann.client.send(Server.member.check_in(tuesday))
    expect dee.client.send(Server.dispatch.discard(seen)) fails e
      and e.message.contains("would now cost you your own turn")
  })
}

test "a call whose day has passed doesn't stop her discard" {
  play(() => {
    Hall { ann, dee, eve, .. } = after_monday()
    open_with(eve, tuesday, [ann, copy dee])
    wait(48h)
    discard_call(dee.client)
    open_with(eve, march(3), [dee])
  })
}

test "of her discard and another's check-in at the same moment, just one counts" {
  set_time_limit(5m)
  play(() => {
    simulate(only: [], () => {
      Hall { ann, dee, eve, .. } = after_monday()
      open_with(eve, tuesday, [copy dee])
      seen = Seen.of(board_for(eve).progress)
      replies = tasks.map_index(2, i => {
        if i == 0 {
          dee.client.post_call(Server.dispatch.discard(seen))
        } else {
          ann.client.post_call(Server.member.check_in(tuesday))
        }
      })

      expect (replies[0].status() < 300) != (replies[1].status() < 300)
      expect replies.all(reply => reply.status() < 500)
    })
  })
}
