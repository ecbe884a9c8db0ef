// Once someone has passed, whoever posts a job in that call can't pick in it.
import tasks
import test_tabs { BrowserTab, css }
import server/scenarios { kill, start, wait }
import ./account { signed_in }
import ./call { card, job, monday }
import ./dispatch
import ./hall {
  board_for, close_call, Docker, first_serial, four_in_line, Hall, march, open_with, pass_turn,
  record_for, start_call, take_first_offer, turn_warning,
}
import ./main { play }
import ./people { id_of }
import ./roster

with scenarios

const while_waiting = "Someone has passed, so you can't post jobs while you're waiting in line."
const barred = "posted a job after someone had passed in this call"

fn post_by_form(desk: BrowserTab) {
  desk.click("Post jobs")
  desk.type("Job", "Labor")
  desk.click("Post")
}

fn press_more(desk: BrowserTab) { desk.click(css("button", text: "More")) }

test "she can't have the others pass, and then post work for herself" with test_tabs {
  play(() => {
    Hall { ann, bo, cy, dee, eve } = four_in_line()
    start_call(eve)
    dee.client.send(Server.dispatch.post(monday, job("Crane operator", "Crane"), 1))
    dee.client.send(Server.dispatch.withdraw(monday, [1, 2, 3]))
    for docker in [ann, bo] { pass_turn(docker.client) }

    // Once she's up, her screen has her choices in place of the board's buttons.
    desk = dee.client.open_tab("/")
    if each(true, false) { post_by_form(desk) } else { press_more(desk) }
    expect board_for(eve).progress.open == 1 and desk.has_text(css("body"), while_waiting)
    pass_turn(cy.client)
    for posted in [job("Labor"), job("Crane operator", "Crane")] {
      expect dee.client.post_call(Server.dispatch.post(monday, posted, 1)).contains(while_waiting)
    }

    eve.send(Server.dispatch.post(monday, job("Labor"), 3))
    take_first_offer(dee.client)
    dee.client.send(Server.dispatch.post(monday, job("Labor"), 1))
    expect board_for(eve).progress.open == 4 and record_for(eve).is_empty()
  })
}

test "a job that she posts from outside the line costs her turn, and she's warned" with test_tabs {
  play(() => {
    Hall { ann, dee, eve, .. } = four_in_line()
    start_call(eve)
    pass_turn(ann.client)
    dee.client.send(Server.dispatch.skip(monday, first_serial, dee.id))
    (desk, by_form) = (dee.client.open_tab("/"), each(true, false))
    if by_form { post_by_form(desk) } else { press_more(desk) }
    expect desk.has_text(css("body"), turn_warning)
    desk.click(css(".confirm button", text: "Cancel"))
    expect board_for(eve).progress.open == 3
    if each(false, true) { return eve.send(Server.dispatch.admit(monday, dee.id)) }

    if by_form { desk.click("Post") } else { press_more(desk) }
    desk.click("Yes, post")
    expect board_for(eve).progress.open == 4 and desk.count(css("dialog")) == 0
    for _ in 0..2 {
      for asker in [copy dee.client, copy eve] {
        expect asker.post_call(Server.dispatch.admit(monday, dee.id)).contains(barred)
      }

      kill()
      start([])
    }

    expect record_for(eve) == ["dee taken_out by dee"]
    close_call(eve)
    open_with(eve, march(2), [dee])
  })
}

test "a job that she posts before anyone has passed costs her nothing" with test_tabs {
  play(() => {
    Hall { ann, bo, dee, eve, .. } = four_in_line()
    start_call(eve)
    take_first_offer(ann.client)
    dee.client.send(Server.dispatch.skip(monday, first_serial, dee.id))
    desk = dee.client.open_tab("/")
    if each(true, false) { post_by_form(desk) } else { press_more(desk) }
    expect desk.count(css("dialog")) == 0 and board_for(eve).progress.open == 3
    pass_turn(bo.client)
    dee.client.send(Server.dispatch.admit(monday, dee.id))
  })
}

test "a post doesn't cost her turn unwarned, if the first pass comes as she sends it"
    with test_tabs {
  play(() => {
    Hall { ann, dee, eve, .. } = four_in_line()
    start_call(eve)
    dee.client.send(Server.dispatch.skip(monday, first_serial, dee.id))
    desk = dee.client.open_tab("/")
    desk.set_network(:late_request(2s))
    post_by_form(desk)
    pass_turn(ann.client)
    wait(8s)
    expect desk.has_text(css("dialog"), "That would now cost you your own turn.")
    expect board_for(eve).progress.open == 3
    desk.click("Post")
    expect desk.has_text(css("body"), turn_warning)
  })
}

test "withdrawing the job doesn't give her turn back, and a later skip becomes the reason"
    with test_tabs {
  play(() => {
    Hall { ann, dee, eve, .. } = four_in_line()
    start_call(eve)
    pass_turn(ann.client)
    dee.client.send(Server.dispatch.skip(monday, first_serial, dee.id))
    dee.client.send(Server.dispatch.post(monday, job("Sweeper"), 1, gives_up_turn: true))
    dee.client.send(Server.dispatch.withdraw(monday, [4]))
    expect eve.send(Server.dispatch.admit(monday, dee.id)) fails e
      and e.message
        == "That member posted a job after someone had passed in this call, so can't join its line."

    desk = dee.client.open_tab("/")
    desk.click(css(".up-now button"))
    expect desk.is_visible("Skip bo?") and not desk.has_text(css("dialog"), turn_warning)
    desk.click(css("dialog button", text: "Skip"))
    expect eve.send(Server.dispatch.admit(monday, dee.id)) fails e
      and e.message
        == "That member has taken someone else out of this call's line, so can't join it."
  })
}

test "a post that's refused for being too many adds no job, and doesn't cost her turn" {
  play(() => {
    Hall { ann, dee, eve, .. } = four_in_line()
    eve.send(Server.dispatch.post(monday, job("Labor"), 495))
    start_call(eve)
    pass_turn(ann.client)
    dee.client.send(Server.dispatch.skip(monday, first_serial, dee.id))
    of_three = Server.dispatch.post(monday, job("Labor"), 3, gives_up_turn: true)
    expect dee.client.send(of_three) fails e and e.message == "A call can have at most 500 jobs."
    expect board_for(eve).progress.open == 498
    eve.send(Server.dispatch.admit(monday, dee.id))
    expect record_for(eve) == ["dee taken_out by dee", "dee put_back by eve"]
  })
}

test "of her being put back and her posting at the same moment, just one counts" {
  set_time_limit(5m)
  play(() => {
    simulate(only: [], () => {
      Hall { ann, dee, eve, .. } = four_in_line()
      start_call(eve)
      pass_turn(ann.client)
      eve.send(Server.dispatch.skip(monday, first_serial, dee.id))
      replies = tasks.map_index(2, i => {
        if i == 0 {
          eve.post_call(Server.dispatch.admit(monday, dee.id))
        } else {
          dee.client.post_call(Server.dispatch.post(monday, job("Labor"), 1, gives_up_turn: true))
        }
      })

      (is_back, has_posted) = (replies[0].status() < 300, replies[1].status() < 300)
      expect is_back != has_posted and replies.all(reply => reply.status() < 500)
      progress = board_for(eve).progress
      expect (progress.waiting, progress.open) == if is_back { (3, 3) } else { (2, 4) }
    })
  })
}

// ## Anything, in any order

type Act = post(agrees: Bool) | step_out | admit | give_card | pick | pass

data Step { act: Act, is_eves: Bool }

// Dee begins in line, and Eve with no card. This goes by what the line shows before each step.
test "she's refused, warned or kept out of the line just when a pass calls for it" (
  steps: [Step; 20],
) {
  set_time_limit(5m)
  play(() => {
    Hall { ann, bo, cy, dee, eve } = four_in_line()
    admin = signed_in("admin")
    everyone = [ann, bo, cy, dee, Docker { client: eve, id: id_of(admin, "eve") }]
    admin.send(Server.dispatch.post(monday, job("Labor"), 3))
    start_call(admin)
    var posters = Set<Text>()
    for step in steps {
      Docker { client, id } = everyone[if step.is_eves { 4 } else { 3 }]
      board = board_for(client)
      standing = board.line.first_where(place => place.is_own)?.standing
      has_pass = board.line.any(place => place.standing is :passed)
      is_waiting = standing is some(:up | :waiting)
      may_join =
        board.own_card is not none and standing is none | some(:skipped) and not posters.has(id)
      expect not (is_waiting and posters.has(id))
      expect board.post_costs_turn == (has_pass and may_join) and board.skip_costs_turn == may_join
      match step.act {
        :post(agrees) => {
          reply =
            client.post_call(Server.dispatch.post(monday, job("Labor"), 2, gives_up_turn: agrees))
          is_refused = has_pass and (is_waiting or (may_join and not agrees))
          expect reply.status() < 500 and (reply.status() >= 400) == is_refused
          expect board_for(admin).progress.open == board.progress.open + 2 * Int(not is_refused)
          expect record_for(admin).size == board.record.size
          if has_pass and not is_refused { posters.add(id) }
        }
        :step_out => if is_waiting { client.send(Server.dispatch.skip(monday, first_serial, id)) }
        :admit => {
          reply = admin.post_call(Server.dispatch.admit(monday, id))
          expect reply.status() < 500 and (reply.status() < 300) == (may_join or is_waiting)
        }
        :give_card => if board.own_card is none { admin.send(Server.roster.add(id, card(5, 2))) }
        :pick | :pass => {
          up_id = board.line.first_where(place => place.standing is :up)?.id
          up = everyone.first_where(it => it.id == up_id) else continue
          if step.act is :pick { take_first_offer(up.client) } else { pass_turn(up.client) }
        }
      }
    }
  })
}
