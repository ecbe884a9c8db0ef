import test_tabs { css }
import server/scenarios { kill, wait }
import ./account { joined, signed_in }
import ./call { card, job, monday }
import ./hall { close_call, march, on_roster, open_hall }
import ./main { play }
import ./member
import ./roster

with scenarios

test "a dispatcher opens a call and posts jobs, and a member sees them come" with test_tabs {
  play(() => {
    dispatcher = signed_in("admin")
    dispatcher.send(Server.certificates.add("Lashing"))
    phone = on_roster(dispatcher, "ann", card(1, 0)).client.open_tab("/", browser: "phone")
    expect phone.is_visible("No call is open") and not phone.is_visible("Open the call")

    desk = dispatcher.open_tab("/")
    desk.click("Open the call")
    expect desk.is_visible("Monday, March 1, 2027") and desk.is_visible("No jobs have been posted.")
    desk.click("Post jobs")
    desk.type("Job", "Lasher")
    desk.type("Ship or berth", "Berth 4")
    desk.type("Certificate needed", "Lashing")
    desk.type("How many", "3")
    desk.click("Post")
    for _ in 0..2 { desk.click(css("button", text: "More")) }
    desk.click(css("button", text: "Fewer"))
    wait(3s)
    expect phone.texts(css(".gang h3")) == ["Lasher"]
      and phone.texts(css(".gang .badge")) == ["Lashing"]
    expect phone.is_visible("0 of 4 filled") and phone.count(css(".gang button")) == 0

    desk.click(css("button", text: "Withdraw"))
    expect desk.is_visible("Withdraw 4 open jobs?")
    desk.click("Yes, withdraw")
    expect desk.is_visible("No jobs have been posted.")
    desk.click("Discard")
    desk.click("Discard it")
    expect desk.is_visible("Open the call")
  })
}

test "a call can't be for a day that has passed or is far off, or open beside another" {
  play(() => {
    dispatcher = signed_in("admin")
    for (days, words) in [(-1, "has passed"), (8, "a week ahead"), (100_000, "a week ahead")] {
      opening = Server.dispatch.open(monday.plus_days(days) else never, false)
      expect dispatcher.send(opening) fails e and e.message.contains(words)
    }

    dispatcher.send(Server.dispatch.open(march(8), false))
    expect dispatcher.send(Server.dispatch.open(monday, false)) fails e
      and e.message.contains("already open")
  })
}

test "a closed call's date can't have another, even if nobody picked" {
  play(() => {
    dispatcher = open_hall()
    close_call(dispatcher)
    expect dispatcher.send(Server.dispatch.open(monday, false)) fails e
      and e.message == "That day has had its call."
  })
}

test "a job needs one of the hall's certificates, which then can't be removed" {
  play(() => {
    dispatcher = open_hall()
    expect dispatcher.send(Server.dispatch.post(monday, job("Diver", "Diving"), 1)) fails e
      and e.message == "Diving isn't one of the hall's certificates."
    dispatcher.send(Server.dispatch.post(monday, job("Crane", "Crane"), 1))
    expect dispatcher.send(Server.certificates.remove("Crane")) fails e
      and e.message.contains("open call")
  })
}

test "Start names the call's day until that has come in the hall" with test_tabs {
  play(() => {
    dispatcher = open_hall()
    kill()
    scenarios.start(["TZ=HST10"])  // It's 23:00 on Sunday there.
    for question in [
      "Start the call for Monday, March 1, 2027, before its day?",
      "Start the call?",
    ] {
      desk = dispatcher.open_tab("/")
      desk.click("Start the call")
      expect desk.is_visible(question)
      desk.close()
      wait(1h)
    }
  })
}

test "someone who has only joined sees no call until she has a card" with test_tabs {
  play(() => {
    (dispatcher, stranger) = (open_hall(), joined("mal"))
    expect stranger.send(Server.board.morning()).board is none
    tab = stranger.open_tab("/")
    expect tab.is_visible("You aren't on the roster yet")
    id = copy dispatcher.send(Server.roster.list()).newcomers[0].id
    dispatcher.send(Server.roster.add(id, card(1, 0)))
    wait(3s)
    expect tab.is_visible("Monday, March 1, 2027")
  })
}
