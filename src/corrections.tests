import json
import tasks
import test_tabs { css }
import server/scenarios { kill, Reply, start, TestClient, wait }
import ./call { card, monday }
import ./dispatch
import ./hall {
  after_monday, board_for, close_call, Docker, Hall, line_on, march, open_with, pass_turn,
  start_call, take_first_offer,
}
import ./history
import ./main { play }
import ./member
import ./roster

with scenarios

// Corrects the credit for her job on Monday.
pub fn correct(
  by: TestClient,
  docker: Docker,
  was: Credit,
  now: Credit,
  reason: Reason = "Ran over",
) {
  is_kept = by.send(Server.corrections.add(docker.id, monday, Seen.of(was), now, reason))
  expect is_kept
}

// Those that Monday's history has, as in "ann 12.00 to 0.00 by eve".
fn corrections_for(client: TestClient) -> List<Text> {
  client.send(Server.history.one(monday)).line.flat_map(place => {
    (place.credit?.corrections else []).map(
      it => "{place.name} {it.was} to {it.now} by {it.made_by}"
    )
  })
}

test "a correction moves her at once until the start, and after that only in later calls" {
  play(() => {
    Hall { ann, bo, cy, eve, .. } = after_monday()
    open_with(eve, march(2), [copy ann, bo, cy])
    correct(eve, ann, 12, 0)
    expect line_on(eve, march(2)) == ["ann 0.00", "bo 10.00", "cy 10.00"]
    start_call(eve)
    correct(eve, ann, 0, 14)
    expect line_on(eve, march(2)) == ["ann 0.00", "bo 10.00", "cy 10.00"]
    pass_turn(ann.client)
    close_call(eve)
    open_with(eve, march(3), [ann])
    expect line_on(eve, march(3)) == ["ann 14.00"]
    expect line_on(eve, monday) == ["ann 0.00", "bo 4.00", "cy 10.00"]
    expect corrections_for(eve) == ["ann 12.00 to 0.00 by eve", "ann 0.00 to 14.00 by eve"]
  })
}

test "a latecomer's place has a correction that was made after the start" {
  play(() => {
    Hall { ann, bo, cy, eve, .. } = after_monday()
    open_with(eve, march(2), [ann, copy cy])
    start_call(eve)
    expect board_for(cy.client).choices is not none
    correct(eve, bo, 6, 5.75)
    eve.send(Server.dispatch.admit(march(2), bo.id))
    expect line_on(eve, march(2)) == ["bo 9.75", "cy 10.00", "ann 12.00"]
    expect board_for(bo.client).choices is not none
  })
}

test "a credit is only corrected by another dispatcher, and only for a job that was taken" {
  play(() => {
    Hall { ann, bo, cy, dee, eve } = after_monday()
    open_with(eve, march(2), [copy dee])
    start_call(eve)
    take_first_offer(dee.client)
    of_dees = Server.corrections.add(dee.id, march(2), Seen<Credit>.of(8), 0, "Ship cancelled")
    expect dee.client.send(of_dees) fails e and e.message.contains("your own credit")
    expect ann.client.send(of_dees) fails e and e.kind is :forbidden
    for (docker, was) in [(copy ann, 12), (bo, 6)] {
      expect correct(ann.client, docker, Credit(was), 0) fails e and e.kind is :forbidden
    }

    expect correct(eve, cy, 0, 8) fails e and e.kind is :not_found
    expect eve.send(of_dees) and board_for(eve).line[0].credit?.hours == 0
    expect corrections_for(eve).is_empty()
  })
}

test "a dispatcher who is waiting may correct those ahead of her, and so move up" {
  play(() => {
    Hall { ann, dee, .. } = after_monday()
    open_with(dee.client, march(2), [copy ann, copy dee])
    correct(dee.client, ann, 12, 24)
    expect line_on(ann.client, march(2)) == ["dee 20.00", "ann 24.00"]
    expect corrections_for(ann.client) == ["ann 12.00 to 24.00 by dee"]
  })
}

fn send_as_typed(dispatcher: TestClient, docker: Docker, credit: Str, reason: Str) -> Reply {
  rest = json.fill(`{"member_id":?,"date":"2027-03-01","seen":12,"reason":?}`, docker.id, reason)
  dispatcher.post("/_calls/corrections/add", json.merged(rest, `{"credit":` + credit + "}"))
}

test "a credit is from 0 to 24 hours, with a reason of up to 100 characters that isn't blank" {
  play(() => {
    Hall { ann, eve, .. } = after_monday()
    for credit in ["24.01", "-0.01", "7.125"] {
      expect 400 <= send_as_typed(eve, ann, credit, "Ran over").status() < 500
    }

    for reason in ["", "  ", "\u{a0}\u{3000}", "é".repeat(101)] {
      expect send_as_typed(eve, ann, "24", reason).contains("Give a reason")
    }

    expect send_as_typed(eve, ann, "24", "é".repeat(100)).status() < 300
    expect corrections_for(eve) == ["ann 12.00 to 24.00 by eve"]
  })
}

test "a correction of a credit that has since changed is refused, and one of nothing isn't kept" {
  play(() => {
    Hall { ann, dee, eve, .. } = after_monday()
    correct(eve, ann, 12, 10)
    expect correct(dee.client, ann, 12, each(11, 10, 12)) fails e and e.code == "changed_elsewhere"
    expect not eve.send(Server.corrections.add(ann.id, monday, Seen<Credit>.of(10), 10, "Checked"))
    expect corrections_for(eve) == ["ann 12.00 to 10.00 by eve"]

    eve.send(Server.roster.remove(ann.id, Seen.of(card(1, 0))))
    eve.send(Server.roster.add(ann.id, card(1, 999.99)))
    open_with(eve, march(3), [ann])
    expect line_on(eve, march(3)) == ["ann 1009.99"]
  })
}

test "of two corrections at the same moment just one counts, and a check-in beside them has it" {
  set_time_limit(5m)
  play(() => {
    simulate(only: [], () => {
      Hall { ann, dee, eve, .. } = after_monday()
      open_with(eve, march(2), [])
      seen = Seen<Credit>.of(12)
      replies = tasks.map_index(3, i => match i {
        0 => eve.post_call(Server.corrections.add(ann.id, monday, seen, 10, "Left early"))
        1 => dee.client.post_call(Server.corrections.add(ann.id, monday, seen, 11, "Left early"))
        else => ann.client.post_call(Server.member.check_in(march(2)))
      })

      (by_eve, by_dee) = (replies[0].status() < 300, replies[1].status() < 300)
      expect by_eve != by_dee and replies.all(reply => reply.status() < 500)
      expect corrections_for(eve).size == 1
      expect line_on(eve, march(2)) == [if by_eve { "ann 10.00" } else { "ann 11.00" }]
    })
  })
}

test "a call whose day has passed keeps its hours, and is only closed if she would have moved" {
  play(() => {
    Hall { ann, bo, eve, .. } = after_monday()
    open_with(eve, march(2), [copy ann])
    has_started = each(false, true)
    if has_started { start_call(eve) }
    wait(48h)
    correct(eve, bo, 6, 0)
    expect board_for(eve).has_lapsed
    correct(eve, ann, 12, 0)
    expect line_on(eve, march(2)) == ["ann 12.00"]
    expect eve.send(Server.history.one(march(2))).has_lapsed == has_started
  })
}

// ## On the page

pub const correct_anns_credit = "Correct ann's credit for Mar 1, 2027"

test "everyone sees a call's corrections, and only she and the dispatchers see why" with test_tabs {
  play(() => {
    Hall { ann, bo, dee, eve, .. } = after_monday()
    desk = eve.open_tab("/calls/2027-03-01")
    for (hours, reason) in [("0", "Ship cancelled"), ("14", "Wrong ship"), ("14", "Checked")] {
      wait(5m)
      desk.click(correct_anns_credit)
      desk.type("Hours to credit", hours)
      desk.type("Reason", reason)
      desk.click("Save correction")
    }

    expect desk.has_text(css("body"), "That was already the credit, so nothing was kept.")
    kill()
    start(["TZ=HST10"])
    for (name, docker) in [("ann", ann), ("bo", copy bo), ("dee", dee)] {
      tab = docker.client.open_tab("/calls/2027-03-01", browser: name)
      expect tab.texts(css(".done .badge")) == ["Labor (12 h)", "Labor (6 h)"]
      expect tab.texts(css(".done li:first-child .correction span"))
        == ["Credit corrected from 12 to 0 h by eve", "Credit corrected from 0 to 14 h by eve"]
      expect tab.texts(css(".correction small"))
        == ["Feb 28, 2027, 11:05 PM", "Feb 28, 2027, 11:10 PM"]
      expect tab.texts(css(".correction q")).join(", ")
        == if name == "bo" { "" } else { "Ship cancelled, Wrong ship" }
      expect tab.is_visible(correct_anns_credit) == (name == "dee")
    }

    expect not bo.client.post_call(Server.history.one(monday)).contains("hip")
    wall = eve.open_tab("/wall")
    expect wall.texts(css(".takers")) == ["ann", "bo"]
    expect not wall.screen().contains("orrect") and not wall.screen().contains("Wrong ship")
  })
}

test "a correction is stopped if another lands while she types it" with test_tabs {
  play(() => {
    Hall { ann, dee, eve, .. } = after_monday()
    desk = dee.client.open_tab("/")
    desk.click(correct_anns_credit)
    desk.type("Hours to credit", "11")
    desk.type("Reason", "Left early")
    correct(eve, ann, 12, 10)

    // The server stops it, unless the page has had time to hear of the other.
    (delay, notice) = each((0s, "corrected since you saw it"), (3s, "because this has changed"))
    wait(delay)
    desk.click("Save correction")
    expect desk.has_text(css("body"), notice)
    expect corrections_for(eve) == ["ann 12.00 to 10.00 by eve"]
    wait(3s)
    expect desk.is_visible("It's now 10 h, for Monday, March 1, 2027.")
    desk.click("Save correction")
    expect corrections_for(eve) == ["ann 12.00 to 10.00 by eve", "ann 10.00 to 11.00 by dee"]
  })
}

test "a dispatcher has no button for her own credit" with test_tabs {
  play(() => {
    Hall { dee, eve, .. } = after_monday()
    open_with(eve, march(2), [copy dee])
    start_call(eve)
    take_first_offer(dee.client)
    expect dee.client.open_tab("/", browser: "dee").count(css(".done button")) == 0
    expect eve.open_tab("/").texts(css(".done button")) == ["Correct"]
  })
}
