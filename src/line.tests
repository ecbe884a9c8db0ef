import calls { Edit, Seen }
import test_tabs { css }
import server/scenarios { wait }
import ./account { joined }
import ./call { card, job, monday }
import ./card as cards { Carried }
import ./dispatch
import ./hall { board_for, check_in_all, first_serial, on_roster, open_hall, start_call }
import ./main { play }
import ./member
import ./people
import ./roster

with scenarios

test "members check in and out, and the line is in order of hours and seniority" with test_tabs {
  play(() => {
    dispatcher = open_hall()
    ann = on_roster(dispatcher, "ann", card(1, 12.5, ["Crane"]))
    bo = on_roster(dispatcher, "bo", card(30, 8))
    _ = on_roster(dispatcher, "cy", card(4, 8, ["Lashing"]))
    phone = ann.client.open_tab("/", browser: "phone")
    phone.click("Check in")
    expect phone.has_text(css(".own-status"), "Nobody is ahead of you.")

    bo.client.send(Server.member.check_in(monday))
    desk = dispatcher.open_tab("/")
    desk.type("Member to check in", "cy, No. 4")
    desk.click("Add to line")
    wait(3s)
    expect desk.texts(css(".waiting small"))
      == ["8 h · No. 4 · Lashing", "8 h · No. 30", "12.5 h · No. 1 · Crane"]
    expect phone.texts(css(".waiting strong")) == ["cy", "bo", "ann (you)"]
    expect phone.texts(css(".waiting small"))
      == ["8 h · No. 4", "8 h · No. 30", "12.5 h · No. 1 · Crane"]
    expect phone.has_text(css(".own-status"), "2 members are ahead of you.")

    phone.click("Check out")
    desk.click("Check out bo")
    expect desk.texts(css(".waiting strong")) == ["cy"] and phone.is_visible("Check in")
  })
}

test "a dispatcher starts the call, skips someone, puts her back and closes it" with test_tabs {
  play(() => {
    dispatcher = open_hall()
    (ann, bo) = (on_roster(dispatcher, "ann", card(1, 0)), on_roster(dispatcher, "bo", card(2, 5)))
    desk = dispatcher.open_tab("/")
    desk.click("Start the call")
    desk.click("Start it")
    expect desk.has_text(css("body"), "Post a job before you start the call.")
    dispatcher.send(Server.dispatch.post(monday, job("Labor"), 3))
    check_in_all(monday, [copy ann, bo])
    desk.click("Start the call")
    desk.click("Start it")
    expect desk.texts(css(".up strong")) == ["ann"]

    desk.click(css(".waiting button[aria-label='Skip ann']"))
    desk.click(css("dialog button", text: "Skip"))
    expect desk.texts(css(".up strong")) == ["bo"]
      and desk.texts(css(".done .badge")) == ["Skipped"]
    expect ann.client.open_tab("/", browser: "phone").is_visible("You were skipped")
    desk.click("Put back ann")
    expect desk.texts(css(".up strong")) == ["ann"]

    desk.click("Close the call")
    expect desk.has_text(css("dialog"), "3 jobs unfilled, with 2 members still waiting")
    desk.click("Close it")
    expect desk.is_visible("Closed") and desk.is_visible("Not reached")
    expect desk.value("Date") == "2027-03-02"
    expect dispatcher.send(Server.dispatch.open(monday, false)) fails e
      and e.message.contains("has had its call")

    desk.click("Start with the last call's jobs")
    desk.click("Open the call")
    expect desk.is_visible("0 of 3 filled") and desk.is_visible("Nobody is waiting.")
  })
}

test "once the call has started, only a dispatcher changes who is in line" {
  play(() => {
    dispatcher = open_hall()
    (ann, late) =
      (on_roster(dispatcher, "ann", card(1, 9)), on_roster(dispatcher, "bo", card(2, 5)))
    dispatcher.send(Server.dispatch.post(monday, job("Labor"), 1))
    ann.client.send(Server.member.check_in(monday))
    start_call(dispatcher)
    expect late.client.send(Server.member.check_in(monday)) fails e
      and e.message.contains("has started")
    expect ann.client.send(Server.member.check_out(monday)) fails e
      and e.message.contains("has started")
    expect late.client.send(Server.dispatch.admit(monday, late.id)) fails e and e.kind is :forbidden
    expect late.client.send(Server.dispatch.skip(monday, first_serial, ann.id)) fails e
      and e.kind is :forbidden

    dispatcher.send(Server.dispatch.admit(monday, late.id))
    expect board_for(dispatcher).line.map(place => place.standing) == [:up, :waiting]
    expect board_for(dispatcher).line[0].name == "bo"
  })
}

test "nobody is checked in without a card, or if she can't sign in" {
  play(() => {
    (dispatcher, stranger) = (open_hall(), joined("mal"))
    expect stranger.send(Server.member.check_in(monday)) fails e
      and e.message.contains("on the roster")
    id = copy dispatcher.send(Server.roster.list()).newcomers[0].id
    expect dispatcher.send(Server.dispatch.admit(monday, id)) fails e
      and e.message.contains("on the roster")

    dispatcher.send(Server.roster.add(id, card(1, 0)))
    _ = dispatcher.send(Server.people.set_disabled(id, true))
    expect dispatcher.send(Server.dispatch.admit(monday, id)) fails e
      and e.message.contains("can't sign in")
  })
}

test "the line follows a change to a card, and drops whoever is taken off or disabled" {
  play(() => {
    dispatcher = open_hall()
    ann = on_roster(dispatcher, "ann", card(1, 9, ["Crane"]))
    (bo, cy) = (on_roster(dispatcher, "bo", card(2, 5)), on_roster(dispatcher, "cy", card(3, 7)))
    dispatcher.send(Server.dispatch.post(monday, job("Labor"), 1))
    for id in [copy ann.id, copy bo.id, copy cy.id] {
      dispatcher.send(Server.dispatch.admit(monday, id))
    }

    _ = dispatcher.send(Server.roster.set_hours(ann.id, Edit<Carried>.of(9, 6)))
    expect board_for(dispatcher).line.map(place => place.name) == ["bo", "ann", "cy"]

    // From here on, her hours don't move her, but she loses the certificate at once.
    start_call(dispatcher)
    _ = dispatcher.send(Server.roster.update(ann.id, Edit.of(card(1, 6, ["Crane"]), card(1, 0))))
    second = copy board_for(dispatcher).line[1]
    expect second.name == "ann" and second.hours == 6 and second.certificates.is_empty()

    _ = dispatcher.send(Server.people.set_disabled(bo.id, true))
    dispatcher.send(Server.roster.remove(ann.id, Seen.of(card(1, 0))))
    expect board_for(dispatcher).line.map(place => place.standing) == [:skipped, :skipped, :up]
  })
}

// Places are fixed at the start, but the roster can still give a member's number to someone else.
test "a latecomer who ties on both hours and number goes second, as the line shows" {
  play(() => {
    dispatcher = open_hall()
    ann = on_roster(dispatcher, "ann", card(1, 8))
    dispatcher.send(Server.dispatch.post(monday, job("Labor"), 2))
    ann.client.send(Server.member.check_in(monday))
    start_call(dispatcher)
    _ = dispatcher.send(Server.roster.update(ann.id, Edit.of(card(1, 8), card(2, 8))))
    bo = on_roster(dispatcher, "bo", card(1, 8))
    dispatcher.send(Server.dispatch.admit(monday, bo.id))

    line = board_for(bo.client).line
    expect line.map(place => place.name) == ["ann", "bo"]
    expect line.map(place => place.standing) == [:up, :waiting]
  })
}
