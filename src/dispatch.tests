import test_tabs { css }
import server/scenarios { kill, TestClient, wait }
import ./account { joined, signed_in }
import ./call { card, job, monday }
import ./hall {
  board_for, check_in_all, close_call, discard_call, four_in_line, Hall, march, on_roster,
  open_hall, pass_turn, record_for, start_call,
}
import ./main { play }
import ./member
import ./people { invited }
import ./roster

with scenarios

test "a dispatcher opens a call and posts jobs, and a member sees them come" with test_tabs {
  play(() => {
    dispatcher = signed_in("admin")
    dispatcher.send(Server.certificates.add("Lashing"))
    phone = on_roster(dispatcher, "ann", card(1, 0)).client.open_tab("/", browser: "phone")
    expect phone.is_visible("No call is open") and not phone.is_visible("Open the call")

    desk = dispatcher.open_tab("/")
    desk.click("Open the call")
    expect desk.is_visible("Monday, March 1, 2027") and desk.is_visible("No jobs have been posted.")
    desk.click("Post jobs")
    desk.type("Job", "Lasher")
    desk.type("Ship or berth", "Berth 4")
    desk.type("Certificate needed", "Lashing")
    desk.type("How many", "3")
    desk.click("Post")
    for _ in 0..2 { desk.click(css("button", text: "More")) }
    desk.click(css("button", text: "Fewer"))
    wait(3s)
    expect phone.texts(css(".gang h3")) == ["Lasher"]
      and phone.texts(css(".gang .badge")) == ["Lashing"]
    expect phone.is_visible("0 of 4 filled") and phone.count(css(".gang button")) == 0

    desk.click(css("button", text: "Withdraw"))
    expect desk.is_visible("Withdraw 4 open jobs?")
    desk.click("Yes, withdraw")
    expect desk.is_visible("No jobs have been posted.")
    desk.click("Discard")
    desk.click("Discard it")
    expect desk.is_visible("Open the call")
  })
}

test "a call can't be for a day that has passed or is far off, or open beside another" {
  play(() => {
    dispatcher = signed_in("admin")
    for (days, words) in [(-1, "has passed"), (8, "a week ahead"), (100_000, "a week ahead")] {
      opening = Server.dispatch.open(monday.plus_days(days) else never, false)
      expect dispatcher.send(opening) fails e and e.message.contains(words)
    }

    dispatcher.send(Server.dispatch.open(march(8), false))
    expect dispatcher.send(Server.dispatch.open(monday, false)) fails e
      and e.message.contains("already open")
  })
}

test "a closed call's date can't have another, even if nobody picked" {
  play(() => {
    dispatcher = open_hall()
    close_call(dispatcher)
    expect dispatcher.send(Server.dispatch.open(monday, false)) fails e
      and e.message == "That day has had its call."
  })
}

test "a job needs one of the hall's certificates, which then can't be removed" {
  play(() => {
    dispatcher = open_hall()
    expect dispatcher.send(Server.dispatch.post(monday, job("Diver", "Diving"), 1)) fails e
      and e.message == "Diving isn't one of the hall's certificates."
    dispatcher.send(Server.dispatch.post(monday, job("Crane", "Crane"), 1))
    expect dispatcher.send(Server.certificates.remove("Crane")) fails e
      and e.message.contains("open call")
  })
}

test "a call isn't discarded from a screen that doesn't show its jobs" {
  play(() => {
    dispatcher = open_hall()
    seen = Seen.of(board_for(dispatcher).progress)
    dispatcher.send(Server.dispatch.post(monday, job("Labor"), 1))
    expect dispatcher.send(Server.dispatch.discard(seen)) fails e and e.code == "changed_elsewhere"
  })
}

// A dispatcher throws Monday's call away, and opens it again with other jobs.
fn start_over(dispatcher: TestClient, crane_jobs: Headcount) {
  discard_call(dispatcher)
  dispatcher.send(Server.dispatch.open(monday, false))
  dispatcher.send(Server.dispatch.post(monday, job("Crane operator", "Crane"), crane_jobs))
}

test "a withdrawal that's meant for a discarded call doesn't fall on the next one" with test_tabs {
  play(() => {
    (dispatcher, (other, _)) = (open_hall(), invited("dee", :dispatcher))
    dispatcher.send(Server.dispatch.post(monday, job("Labor"), 2))
    desk = dispatcher.open_tab("/")
    desk.set_network(:late_request(2s))
    desk.click(css("button", text: "Withdraw"))
    desk.click("Yes, withdraw")
    start_over(other, 3)
    wait(8s)
    expect board_for(other).progress.open == 3
    expect desk.has_text(css("body"), "That job has already been withdrawn.")
  })
}

test "a call isn't discarded from a screen that shows as many jobs, but other ones" {
  play(() => {
    dispatcher = open_hall()
    dispatcher.send(Server.dispatch.post(monday, job("Labor"), 2))
    seen = Seen.of(board_for(dispatcher).progress)
    if each(true, false) {
      start_over(dispatcher, 2)
    } else {
      dispatcher.send(Server.dispatch.withdraw(monday, [1, 2]))
      dispatcher.send(Server.dispatch.post(monday, job("Crane operator", "Crane"), 2))
    }

    expect dispatcher.send(Server.dispatch.discard(seen)) fails e and e.code == "changed_elsewhere"
  })
}

// Eve discards the call, and opens one with the same jobs, which Ann checks in to.
fn replace_call(hall: Hall, pause: Duration) {
  discard_call(hall.eve)
  wait(pause)
  hall.eve.send(Server.dispatch.open(monday, false))
  hall.eve.send(Server.dispatch.post(monday, job("Labor"), 3))
  hall.ann.client.send(Server.member.check_in(monday))
}

test "a Start doesn't fall on a call that she never saw, and check-ins and jobs don't stop one"
    with test_tabs {
  play(() => {
    hall = four_in_line()
    desk = hall.dee.client.open_tab("/")
    desk.click("Start the call")

    // While she's being asked, her page may hear of the discard, the new call, both or neither.
    (pause, delay) = (each(0s, 3s), each(0s, 3s))
    replace_call(hall, pause)
    wait(delay)
    if pause > 0s {
      expect not desk.is_visible("Start it")
    } else {
      desk.click("Start it")
      notice = if delay > 0s { "because this has changed" } else { "That call was discarded" }
      expect desk.has_text(css("body"), notice)
    }

    hall.bo.client.send(Server.member.check_in(monday))
    wait(3s)
    desk.click("Start the call")
    hall.cy.client.send(Server.member.check_in(monday))
    hall.eve.send(Server.dispatch.post(monday, job("Labor"), 1))
    wait(each(0s, 3s))
    desk.click("Start it")
    expect desk.is_visible("ann is up")
      and desk.texts(css(".stats dd")) == ["0 of 4", "3", "3 of 4"]
  })
}

test "a check-out that's meant for a discarded call doesn't fall on the next one" with test_tabs {
  play(() => {
    hall = four_in_line()
    desk = signed_in("admin").open_tab("/")
    desk.set_network(:late_request(2s))
    desk.click("Check out ann")
    replace_call(hall, pause: 0s)
    wait(8s)
    expect board_for(hall.eve).line.size == 1 and record_for(hall.eve).is_empty()
  })
}

test "a call with no jobs isn't taken for the one that it replaced" {
  play(() => {
    dispatcher = open_hall()
    seen = Seen.of(board_for(dispatcher).progress)
    dispatcher.send(Server.dispatch.discard(seen))
    dispatcher.send(Server.dispatch.open(monday, false))
    expect dispatcher.send(Server.dispatch.discard(seen)) fails e and e.code == "changed_elsewhere"
    expect dispatcher.send(Server.dispatch.close(seen)) fails e and e.code == "changed_elsewhere"
  })
}

test "a call that's started by mistake is discarded, and its date is free again" with test_tabs {
  play(() => {
    Hall { ann, bo, eve, .. } = four_in_line()
    friday = march(5)
    discard_call(eve)
    eve.send(Server.dispatch.open(friday, false))
    eve.send(Server.dispatch.post(friday, job("Labor"), 1))
    check_in_all(friday, [ann, bo])
    desk = eve.open_tab("/")
    desk.click("Start the call")
    expect desk.is_visible("Start the call for Friday, March 5, 2027, before its day?")
    desk.click("Start it")
    desk.click(css(".up-now button"))
    expect not desk.has_text(css("dialog"), "your own turn")
    desk.click(css("dialog button", text: "Skip"))
    expect record_for(eve) == ["ann taken_out by eve"]

    desk.click("Discard")
    desk.click("Discard it")
    desk.click("History")
    expect desk.is_visible("There hasn't been a call yet.")
    eve.send(Server.dispatch.open(friday, false))
    expect board_for(eve).line.is_empty() and record_for(eve).is_empty()
  })
}

test "Start names the call's day until that has come in the hall" with test_tabs {
  play(() => {
    dispatcher = open_hall()
    kill()
    scenarios.start(["TZ=HST10"])  // It's 23:00 on Sunday there.
    for question in [
      "Start the call for Monday, March 1, 2027, before its day?",
      "Start the call?",
    ] {
      desk = dispatcher.open_tab("/")
      desk.click("Start the call")
      expect desk.is_visible(question)
      desk.close()
      wait(1h)
    }
  })
}

test "a call isn't discarded after a pick, a pass, its close or its day, whatever she saw"
    with test_tabs {
  play(() => {
    Hall { ann, eve, .. } = four_in_line()
    start_call(eve)
    earlier = Seen.of(board_for(eve).progress)
    match each(0..4) {
      0 => pass_turn(ann.client)
      1 => ann.client.send(Server.member.pick(monday, 1))
      2 => eve.send(Server.dispatch.close(earlier))
      else => wait(15h)
    }

    for seen in [earlier, Seen.of(board_for(eve).progress)] {
      expect eve.send(Server.dispatch.discard(seen)) fails e
        and e.message.contains("can't be discarded")
    }

    expect not eve.open_tab("/").is_visible("Discard")
  })
}

test "someone who has only joined sees no call until she has a card" with test_tabs {
  play(() => {
    (dispatcher, stranger) = (open_hall(), joined("mal"))
    expect stranger.send(Server.board.morning()).board is none
    tab = stranger.open_tab("/")
    expect tab.is_visible("You aren't on the roster yet")
    id = copy dispatcher.send(Server.roster.list()).newcomers[0].id
    dispatcher.send(Server.roster.add(id, card(1, 0)))
    wait(3s)
    expect tab.is_visible("Monday, March 1, 2027")
  })
}
