// Discarding a call in which others are waiting counts as taking them out.
import calls { Seen }
import tasks
import test_tabs { css }
import server/scenarios { kill, start, TestClient, wait }
import ./account { signed_in }
import ./call { card, job, monday }
import ./dispatch
import ./hall {
  after_monday, board_for, check_in_all, close_call, discard_call, Docker, first_serial,
  four_in_line, Hall, march, open_with, pass_turn, record_for, start_call, turn_warning,
}
import ./main { play }
import ./member
import ./people
import ./roster

with scenarios

const tuesday = march(2)

fn expect_barred(docker: Docker, dispatcher: TestClient) {
  words = "took someone else out of a discarded call for this date"
  expect docker.client.post_call(Server.member.check_in(tuesday)).contains("You {words}")
  expect dispatcher.post_call(Server.dispatch.admit(tuesday, docker.id)).contains("member {words}")
}

test "she can't discard while she waits, and after the warning can join no call that day"
    with test_tabs {
  play(() => {
    Hall { ann, dee, eve, .. } = after_monday()
    open_with(eve, tuesday, [copy ann, copy dee])
    desk = dee.client.open_tab("/")
    desk.click("Discard")
    desk.click("Discard it")
    expect desk.has_text(css("body"), "Ask another dispatcher, or leave the line first.")
    expect discard_call(dee.client, gives_up_turn: true) fails e
      and e.message.contains("are waiting")

    desk.click("Check out")
    desk.click("Discard")
    expect desk.has_text(css("dialog"), turn_warning)
    desk.click("Discard it")
    expect desk.is_visible("Open the call")

    for _ in 0..2 {
      open_with(eve, tuesday, [copy ann])
      expect_barred(dee, eve)
      expect not board_for(dee.client).discard_costs_turn
      discard_call(eve)
      kill()
      start([])
    }

    open_with(eve, march(3), [dee])
  })
}

test "a discard costs her nothing if nobody else is waiting" with test_tabs {
  play(() => {
    Hall { ann, dee, eve, .. } = after_monday()
    open_with(eve, tuesday, [copy dee])
    match each(0..3) {
      0 => {}
      1 => dee.client.send(Server.member.check_out(tuesday))
      else => {
        ann.client.send(Server.member.check_in(tuesday))
        start_call(eve)
        eve.send(Server.dispatch.skip(tuesday, first_serial, ann.id))
      }
    }

    desk = dee.client.open_tab("/")
    desk.click("Discard")
    expect not desk.has_text(css("dialog"), turn_warning)
    desk.click("Discard it")
    open_with(eve, tuesday, [ann, dee])
  })
}

test "whoever had lost her turn doesn't get it back when another discards the call" {
  play(() => {
    Hall { ann, dee, eve, .. } = after_monday()
    open_with(eve, tuesday, [copy ann])
    dee.client.send(Server.dispatch.skip(tuesday, first_serial, ann.id, gives_up_turn: true))
    discard_call(eve)
    open_with(eve, tuesday, [ann])
    expect_barred(dee, eve)
  })
}

test "once a discard has cost her turn she isn't warned again, and it stays the reason"
    with test_tabs {
  play(() => {
    Hall { ann, bo, cy, dee, eve } = four_in_line()
    dee.client.send(Server.member.check_out(monday))
    discard_call(dee.client, gives_up_turn: true)
    eve.send(Server.dispatch.open(monday, false))
    eve.send(Server.dispatch.post(monday, job("Labor"), 3))
    check_in_all(monday, [copy ann, bo, cy])
    start_call(eve)
    pass_turn(ann.client)

    desk = dee.client.open_tab("/")
    desk.click(css("button", text: "More"))
    expect desk.count(css("dialog")) == 0 and board_for(eve).progress.open == 4
    desk.click(css(".up-now button"))
    expect desk.is_visible("Skip bo?") and not desk.has_text(css("dialog"), turn_warning)
    desk.click(css("dialog button", text: "Skip"))
    expect record_for(eve) == ["bo taken_out by dee"]

    if each(false, true) { close_call(eve) }
    expect eve.send(Server.dispatch.admit(monday, dee.id)) fails e
      and e.message
        == "That member took someone else out of a discarded call for this date, so can't join this one."
  })
}

test "a dispatcher who had no card isn't warned, and can't join once she has one" {
  play(() => {
    Hall { ann, eve, .. } = after_monday()
    open_with(eve, tuesday, [ann])
    discard_call(eve)
    admin = signed_in("admin")
    id = people.id_of(admin, "eve")
    admin.send(Server.roster.add(id, card(5, 0)))
    open_with(eve, tuesday, [])
    expect_barred(Docker { client: eve, id }, admin)
  })
}

test "a discard doesn't cost her turn unwarned, if another has taken her place in line" {
  play(() => {
    Hall { ann, dee, eve, .. } = after_monday()
    open_with(eve, tuesday, [copy dee])
    seen = Seen.of(board_for(dee.client).progress)
    eve.send(Server.dispatch.skip(tuesday, first_serial, dee.id))
    ann.client.send(Server.member.check_in(tuesday))
    expect dee.client.send(Server.dispatch.discard(seen)) fails e
      and e.message.contains("would now cost you your own turn")
  })
}

test "a call whose day has passed doesn't stop her discard" {
  play(() => {
    Hall { ann, dee, eve, .. } = after_monday()
    open_with(eve, tuesday, [ann, copy dee])
    wait(48h)
    discard_call(dee.client)
    open_with(eve, march(3), [dee])
  })
}

test "of her discard and another's check-in at the same moment, just one counts" {
  set_time_limit(5m)
  play(() => {
    simulate(only: [], () => {
      Hall { ann, dee, eve, .. } = after_monday()
      open_with(eve, tuesday, [copy dee])
      seen = Seen.of(board_for(eve).progress)
      replies = tasks.map_index(2, i => {
        if i == 0 {
          dee.client.post_call(Server.dispatch.discard(seen))
        } else {
          ann.client.post_call(Server.member.check_in(tuesday))
        }
      })

      expect (replies[0].status() < 300) != (replies[1].status() < 300)
      expect replies.all(reply => reply.status() < 500)
    })
  })
}
