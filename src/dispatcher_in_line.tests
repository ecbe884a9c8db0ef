// What a dispatcher who has a card may do to the line that she stands in.
import calls { Edit, Seen }
import test_tabs { css }
import server/scenarios { Reply, TestClient, wait }
import ./account { signed_in }
import ./board { Board }
import ./call { card, job, monday }
import ./card as cards { Carried, Seniority }
import ./dispatch
import ./hall {
  board_for, close_call, Docker, first_serial, four_in_line, Hall, march, on_roster, pass_turn,
  record_for, shown_to, start_call, turn_warning,
}
import ./history
import ./line { Standing }
import ./main { play }
import ./member
import ./people
import ./roles { Role }
import ./roster

with scenarios

const while_waiting = "Ask another dispatcher, or leave the line first."
const barred = "taken someone else out of this call's line"

// Before the start, a skip is a check-out.
type Way = skip | remove_card | disable

fn take_out(dispatcher: TestClient, docker: Docker, way: Way) -> Reply {
  match way {
    :skip => dispatcher.post_call(
      Server.dispatch.skip(monday, first_serial, docker.id, gives_up_turn: true)
    )
    :remove_card => {
      members = signed_in("admin").send(Server.roster.list()).members
      seen = Seen.of(members.first_where(it => it.id == docker.id)?.card else card(1, 0))
      dispatcher.post_call(Server.roster.remove(docker.id, seen))
    }
    :disable => dispatcher.post_call(Server.people.set_disabled(docker.id, true))
  }
}

test "while she's waiting, she can't take anyone else out in any way" {
  play(() => {
    Hall { ann, bo, cy, dee, eve } = four_in_line(each(Role.dispatcher, :admin))
    for has_started in [false, true] {
      if has_started { start_call(eve) }
      before = (board_for(eve), eve.send(Server.roster.list()))
      for docker in [copy ann, copy bo, copy cy] {
        for way in Way.all {
          expect take_out(dee.client, docker, way).contains(while_waiting)
        }
      }

      expect (board_for(eve), eve.send(Server.roster.list())) == before
    }

    expect board_for(ann.client).choices is not none and record_for(signed_in("cy")).is_empty()
  })
}

test "the roster and the list of people show her the refusal" with test_tabs {
  play(() => {
    dee = four_in_line().dee.client
    cards_tab = dee.open_tab("/roster")
    for label in ["Edit bo", "Take off the roster", "Take off"] { cards_tab.click(label) }
    expect cards_tab.has_text(css("body"), while_waiting)
    people_tab = dee.open_tab("/people")
    people_tab.click("Disable cy@example.com")
    expect people_tab.has_text(css("body"), while_waiting)
  })
}

test "once she has taken someone out, nobody can put her in that line" {
  set_time_limit(2m)
  play(() => {
    Hall { ann, dee, eve, .. } = four_in_line()
    if each(false, true) { start_call(eve) }
    expect take_out(dee.client, dee, :skip).status() < 300
    expect take_out(dee.client, ann, each(Way.skip, :remove_card, :disable)).status() < 300
    for asker in [copy dee.client, eve] {
      expect asker.send(Server.dispatch.admit(monday, dee.id)) fails e
        and e.message.contains(barred)
    }
  })
}

test "she can't check in again after she has checked another out, though the other can" {
  play(() => {
    Hall { ann, dee, .. } = four_in_line()
    dee.client.send(Server.member.check_out(monday))
    dee.client.send(Server.dispatch.skip(monday, first_serial, ann.id, gives_up_turn: true))
    if each(false, true) {
      _ = signed_in("admin").send(Server.people.set_role(dee.id, :member))
    }

    expect dee.client.send(Server.member.check_in(monday)) fails e
      and e.message == "You've taken someone else out of this call's line, so you can't join it."
    ann.client.send(Server.member.check_in(monday))
    expect record_for(ann.client) == ["ann taken_out by dee"]
  })
}

test "once the call is closed, that's the reason that she can't join it" {
  play(() => {
    Hall { ann, dee, eve, .. } = four_in_line()
    dee.client.send(Server.member.check_out(monday))
    dee.client.send(Server.dispatch.skip(monday, first_serial, ann.id, gives_up_turn: true))
    close_call(eve)
    expect dee.client.send(Server.member.check_in(monday)) fails e
      and e.message == "This call has been closed."
  })
}

test "while she's waiting she does her other work, and can step out and back" {
  play(() => {
    Hall { ann, dee, eve, .. } = four_in_line()
    dee.client.send(Server.dispatch.post(monday, job("Labor"), 1))
    start_call(dee.client)
    dee.client.send(Server.dispatch.admit(monday, on_roster(dee.client, "fay", card(5, 1)).id))
    eve.send(Server.dispatch.skip(monday, first_serial, ann.id))

    // Ann is out already, so none of these takes anyone out.
    for way in Way.all { expect take_out(dee.client, ann, way).status() < 300 }
    dee.client.send(Server.dispatch.skip(monday, first_serial, dee.id))
    dee.client.send(Server.dispatch.skip(monday, first_serial, ann.id))
    dee.client.send(Server.dispatch.admit(monday, dee.id))
    expect record_for(eve) == [
      "fay added_late by dee",
      "ann taken_out by eve",
      "dee taken_out by dee",
      "dee put_back by dee",
    ]
  })
}

test "a call whose day has passed doesn't restrict her" {
  play(() => {
    Hall { ann, dee, eve, .. } = four_in_line()
    wait(15h)
    expect take_out(dee.client, ann, each(Way.remove_card, :disable)).status() < 300
    yesterday = eve.send(Server.history.one(monday))
    expect yesterday.line.size == 4 and yesterday.record.is_empty()
  })
}

// ## The warning

test "Skip warns her once that it costs her turn, which is only in that call" with test_tabs {
  play(() => {
    Hall { bo, dee, eve, .. } = four_in_line()
    start_call(eve)
    desk = dee.client.open_tab("/")
    for name in ["dee", "ann"] {
      desk.click(css(".waiting button[aria-label='Skip {name}']"))
      expect desk.has_text(css("dialog"), turn_warning) == (name == "ann")
      desk.click(css("dialog button", text: "Skip"))
    }

    desk.click("Put back dee")
    expect desk.has_text(css("body"), barred)
    expect bo.client.open_tab("/", browser: "phone").texts(css(".record span"))
      == ["dee taken out by dee", "ann taken out by dee"]
    desk.click("Skip cy")
    expect desk.is_visible("Skip cy?") and not desk.has_text(css("dialog"), turn_warning)

    close_call(eve)
    eve.send(Server.dispatch.open(march(2), false))
    dee.client.send(Server.member.check_in(march(2)))
  })
}

test "Check out is refused while she waits, and warns her once she has left" with test_tabs {
  play(() => {
    desk = four_in_line().dee.client.open_tab("/")
    desk.click("Check out ann")
    expect desk.has_text(css("body"), while_waiting)
    desk.click("Check out dee")
    for answer in ["Cancel", "Check out"] {
      expect desk.texts(css(".waiting strong")) == ["ann", "bo", "cy"]
      desk.click("Check out ann")
      expect desk.has_text(css("dialog"), turn_warning)
      desk.click(css("dialog button", text: answer))
    }

    expect desk.texts(css(".record span")) == ["ann taken out by dee"]
  })
}

test "a skip doesn't cost her turn unwarned, if she's skipped while she confirms it"
    with test_tabs {
  play(() => {
    Hall { dee, eve, .. } = four_in_line()
    start_call(eve)
    desk = dee.client.open_tab("/")
    desk.click("Skip bo")
    eve.send(Server.dispatch.skip(monday, first_serial, dee.id))
    wait(each(0s, 3s))
    desk.click(css("dialog button", text: "Skip"))
    expect desk.has_text(css("body"), "That would now cost you your own turn.")
    expect record_for(eve) == ["dee taken_out by eve"]
    wait(3s)
    desk.click("Skip bo")
    expect desk.has_text(css("dialog"), turn_warning)
  })
}

test "after her own turn she skips with no warning, and keeps her job" with test_tabs {
  play(() => {
    Hall { ann, dee, eve, .. } = four_in_line()
    _ = eve.send(Server.roster.set_hours(dee.id, Edit<Carried>.of(20, 2)))
    start_call(eve)
    pass_turn(ann.client)
    picks = each(true, false)
    if picks { dee.client.send(Server.member.pick(monday, 1)) } else { pass_turn(dee.client) }

    desk = dee.client.open_tab("/")
    desk.click(css(".up-now button"))
    expect desk.is_visible("Skip bo?") and not desk.has_text(css("dialog"), turn_warning)
    desk.click(css("dialog button", text: "Skip"))
    expect desk.is_visible(if picks { "Your job: Labor" } else { "You passed" })
    expect desk.is_visible("cy is up")
  })
}

// ## Anything, in any order

type Act = take_out(Way) | step_out | admit | check_in | check_out | give_card | start | pick | pass

data Step { act: Act, actor: u8, target: u8 }

// Cy and Dee can both run the call. This goes by what the line shows before and after each step.
test "nobody gains a turn by taking another out, and the record misses nothing" (
  steps: [Step; 30],
) {
  set_time_limit(5m)
  play(() => {
    Hall { ann, bo, cy, dee, eve } = four_in_line(:admin)
    admin = signed_in("admin")
    _ = admin.send(Server.people.set_role(cy.id, :dispatcher))
    names = ["ann", "bo", "cy", "dee", "eve"]
    everyone = [ann, bo, cy, dee, Docker { client: eve, id: people.id_of(admin, "eve") }]
    var record = List<Text>(), takers = List<Text>()
    for step in steps {
      (actor, before) = (Int(2 + step.actor % 3), board_for(admin))
      reply = perform(step, admin, everyone[actor], everyone[..4])
      after = board_for(admin)
      expect reply.status() < 300 or (reply.status() < 500 and after == before)

      has_started = before.progress.stage is :calling
      for who, docker in everyone {
        move = match (standing_of(before, docker.id), standing_of(after, docker.id)) {
          (some(:up | :waiting | :not_reached), none | some(:skipped)) => "taken_out"
          (none, some(_)) => "added_late"
          (some(:skipped), some(:up | :waiting | :not_reached)) => "put_back"
          else => continue
        }

        takes_another = move == "taken_out" and who != actor
        if takes_another { takers.push(everyone[actor].id) }
        if takes_another or has_started { record.push("{names[who]} {move} by {names[actor]}") }
      }

      expect record_for(admin) == record
      for id in takers {
        expect standing_of(after, id) == standing_of(before, id)
        expect standing_of(after, id) is not some(:up | :waiting | :not_reached)
      }
    }
  })
}

fn standing_of(board: Board, id: Str) -> Standing? {
  board.line.first_where(place => place.id == id)?.standing
}

fn perform(step: Step, admin: TestClient, actor: Docker, dockers: [Docker]) -> Reply {
  target = dockers[step.target % 4]
  match step.act {
    :take_out(way) => take_out(actor.client, target, way)
    :step_out => take_out(actor.client, actor, :skip)
    :admit => actor.client.post_call(Server.dispatch.admit(monday, target.id))
    :check_in => target.client.post_call(Server.member.check_in(monday))
    :check_out => actor.client.post_call(Server.member.check_out(monday))
    :give_card =>
      admin.post_call(Server.roster.add(target.id, card(Seniority(1 + step.target % 4), 0)))
    :start => actor.client.post_call(Server.dispatch.start(monday, first_serial))
    :pick | :pass => {
      board = board_for(admin)
      up = (dockers.first_where(it => standing_of(board, it.id) is some(:up))?.client else admin)
      if step.act is :pick and board.gangs[0].open_ids.first() is some(id) {
        up.post_call(Server.member.pick(monday, id))
      } else {
        up.post_call(Server.member.pass(monday, shown_to(up)))
      }
    }
  }
}
