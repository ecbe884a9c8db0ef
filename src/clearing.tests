// Clearing everyone's carried hours in one go.
import calls { Edit, Seen }
import tasks
import test_tabs { css }
import server/scenarios { becomes_true, kill, start, TestClient, wait }
import ./account { signed_in }
import ./call { card, monday }
import ./card as cards { Carried, Seniority }
import ./corrections { correct }
import ./dispatch
import ./hall {
  after_monday, board_for, Docker, Hall, line_on, march, on_roster, open_with, record_for,
  start_call,
}
import ./history
import ./main { play }
import ./member
import ./people
import ./statement

with scenarios

// Each member's carried hours, by seniority.
fn carried(dispatcher: TestClient) -> List<Carried> {
  members = dispatcher.send(Server.roster.list()).members
  members.sorted_by(it => it.card.seniority).map(it => it.card.hours)
}

fn change_hours(dispatcher: TestClient, docker: Docker, was: Carried, now: Carried) {
  _ = dispatcher.send(Server.roster.set_hours(docker.id, Edit.of(was, now)))
}

test "a clearing lasts through a restart, and leaves credits, corrections and history alone" {
  play(() => {
    Hall { ann, bo, eve, .. } = after_monday()
    correct(eve, ann, 12, 11)
    correct(eve, ann, 11, 12)
    mondays_line = eve.send(Server.history.one(monday)).line
    expect clear(eve) == 3
    kill()
    start([])

    expect eve.send(Server.roster.list()).members.map(it => "{it.name} {it.total}")
      == ["ann 12.00", "bo 6.00", "cy 0.00", "dee 0.00"]
    expect bo.client.send(Server.statement.own()).carried == 0
    expect line_on(eve, monday) == ["ann 0.00", "bo 4.00", "cy 10.00"]
    expect eve.send(Server.history.one(monday)).line == mondays_line
    expect asked_of(eve).value.hours.is_empty() and clear(eve) == 0
  })
}

test "only a dispatcher clears, and the line follows at once until the start" {
  play(() => {
    Hall { ann, bo, cy, dee, eve } = after_monday()
    open_with(eve, march(2), [copy ann, bo, cy, dee])
    expect asked_of(ann.client) fails e and e.kind is :forbidden
    expect ann.client.send(Server.roster.clear_hours(asked_of(eve))) fails e
      and e.kind is :forbidden
    expect line_on(eve, march(2)) == ["bo 10.00", "cy 10.00", "ann 12.00", "dee 20.00"]
    expect clear(eve) == 3
    expect line_on(eve, march(2)) == ["cy 0.00", "dee 0.00", "bo 6.00", "ann 12.00"]
  })
}

test "after the start it moves nobody, but a latecomer has her 0" {
  play(() => {
    Hall { ann, bo, cy, dee, eve } = after_monday()
    open_with(eve, march(2), [ann, copy bo, cy])
    start_call(eve)
    expect clear(eve) == 3
    expect line_on(eve, march(2)) == ["bo 10.00", "cy 10.00", "ann 12.00"]
    expect board_for(bo.client).choices is not none and record_for(eve).is_empty()
    eve.send(Server.dispatch.admit(march(2), dee.id))
    expect line_on(eve, march(2)) == ["dee 0.00", "bo 10.00", "cy 10.00", "ann 12.00"]
    expect board_for(dee.client).choices is not none
  })
}

test "a call whose day has passed is closed as it stood, if a waiting member's card changes" {
  play(() => {
    Hall { ann, bo, eve, .. } = after_monday()
    is_bo_waiting = each(true, false)
    open_with(eve, march(2), if is_bo_waiting { [ann, bo] } else { [ann] })
    if each(false, true) { start_call(eve) }
    wait(48h)
    expect clear(eve) == 3 and carried(eve) == [0, 0, 0, 0]
    expect (eve.send(Server.history.one(march(2))).progress.stage is :closed) == is_bo_waiting
    expect line_on(eve, march(2)).join(", ")
      == if is_bo_waiting { "bo 10.00, ann 12.00" } else { "ann 12.00" }
  })
}

test "a dispatcher's own card is left for another to clear, so she can't move herself up" {
  play(() => {
    Hall { ann, bo, cy, dee, eve } = after_monday()
    open_with(eve, march(2), [ann, bo, cy, copy dee])
    expect dee.client.send(Server.roster.clear_hours(asked_of(eve))) fails e
      and e.code == "changed_elsewhere"

    // Her own hours aren't among those that she's asked about, so a change to them doesn't stop it.
    asked = asked_of(dee.client)
    change_hours(eve, dee, 20, 21)
    expect dee.client.send(Server.roster.clear_hours(asked)) == 2
    expect line_on(eve, march(2)) == ["cy 0.00", "bo 6.00", "ann 12.00", "dee 21.00"]
    expect clear(dee.client) == 0 and clear(eve) == 1 and carried(eve) == [0, 0, 0, 0]
  })
}

type Change = same_sum | one_more | one_fewer | taken_off | new_card

test "it's refused whole if the cards or their hours aren't those that she was asked about" {
  play(() => {
    Hall { ann, bo, cy, dee, eve } = after_monday()
    asked = asked_of(eve)
    match each(Change.same_sum, :one_more, :one_fewer, :taken_off, :new_card) {
      :same_sum => {
        change_hours(dee.client, bo, 4, 5)
        change_hours(dee.client, cy, 10, 9)
      }
      :one_more => change_hours(dee.client, ann, 0, 0.01)
      :one_fewer => change_hours(dee.client, cy, 10, 0)
      :taken_off => dee.client.send(Server.roster.remove(cy.id, Seen.of(card(3, 10))))
      :new_card => _ = on_roster(dee.client, "fay", card(5, 1))
    }

    before = carried(eve)
    expect eve.send(Server.roster.clear_hours(asked)) fails e and e.code == "changed_elsewhere"
    expect carried(eve) == before
  })
}

test "no other change stops it, or is undone by it" {
  play(() => {
    Hall { ann, bo, cy, dee, eve } = after_monday()
    asked = asked_of(eve)
    _ = dee.client.send(Server.roster.update(cy.id, Edit.of(card(3, 10), card(9, 10, ["Crane"]))))
    change_hours(dee.client, bo, 4, 5)
    change_hours(dee.client, bo, 5, 4)
    correct(dee.client, bo, 6, 7)
    open_with(dee.client, march(2), [copy bo])
    _ = dee.client.send(Server.people.set_disabled(cy.id, true))
    dee.client.send(Server.roster.remove(ann.id, Seen.of(card(1, 0))))
    _ = on_roster(dee.client, "fay", card(5, 0))

    expect eve.send(Server.roster.clear_hours(asked)) == 3
    expect card_of(eve, "cy") == card(9, 0, ["Crane"]) and carried(eve) == [0, 0, 0, 0]
    expect line_on(eve, march(2)) == ["bo 7.00"]
  })
}

test "of two clearings and an edit at the same moment just one counts, and a check-in has it" {
  set_time_limit(5m)
  play(() => {
    simulate(only: [], () => {
      Hall { bo, cy, dee, eve, .. } = after_monday()
      open_with(eve, march(2), [copy cy])
      (eves, dees) = (asked_of(eve), asked_of(dee.client))
      replies = tasks.map_index(4, i => match i {
        0 => eve.post_call(Server.roster.clear_hours(eves))
        1 => dee.client.post_call(Server.roster.clear_hours(dees))
        2 => eve.post_call(Server.roster.set_hours(bo.id, Edit<Carried>.of(4, 5)))
        else => bo.client.post_call(Server.member.check_in(march(2)))
      })

      expect replies.all(reply => reply.status() < 500)
      expect replies[..3].count(reply => reply.status() < 300) == 1
      if replies[2].status() < 300 {
        expect carried(eve) == [0, 5, 10, 20]
        expect line_on(eve, march(2)) == ["cy 10.00", "bo 11.00"]
      } else {
        expect carried(eve) == if replies[0].status() < 300 { [0, 0, 0, 0] } else { [0, 0, 0, 20] }
        expect line_on(eve, march(2)) == ["cy 0.00", "bo 6.00"]
      }
    })
  })
}

// ## On the page

const button = "Clear carried hours"

test "she is asked first, and then told how many were cleared" with test_tabs {
  play(() => {
    Hall { ann, eve, .. } = after_monday()
    expect not ann.client.open_tab("/roster", browser: "ann").is_visible(button)
    desk = eve.open_tab("/roster")
    desk.click(button)
    expect desk.is_visible("Clear the carried hours on 3 cards?")
    expect desk.is_visible(
      "That's 34 hours in all, across the whole roster, and it can't be undone."
    )
    desk.click("Cancel")
    expect carried(eve) == [0, 4, 10, 20]

    desk.click(button)
    desk.set_network(each(:ok, :lost_reply(1)))
    desk.click("Clear them")
    expect becomes_true(10s, () => desk.is_visible("Cleared 3 cards."))
    expect desk.texts(css("tbody a")) == ["12.00", "6.00", "0.00", "0.00"]
    expect desk.value("Hours for bo") == desk.value("Hours for ann")
    expect not desk.is_visible("Save hours for bo")

    desk.click(button)
    expect desk.is_visible("There's nothing to clear.") and not desk.is_visible("Clear them")
  })
}

test "a change while she's being asked stops her, and one from before doesn't" with test_tabs {
  play(() => {
    Hall { bo, cy, dee, eve, .. } = after_monday()
    desk = eve.open_tab("/roster")
    desk.click(button)
    change_hours(dee.client, bo, 4, 5)
    change_hours(dee.client, cy, 10, 9)

    // It makes no difference whether her roster has had time to show the change.
    delay = each(0s, 3s)
    wait(delay)
    desk.click("Clear them")
    expect desk.has_text(css("body"), "so none were cleared. Look again.")
    expect carried(eve) == [0, 5, 9, 20]

    change_hours(dee.client, cy, 9, 9.25)
    wait(delay)
    desk.click(button)
    expect desk.has_text(css("dialog"), "That's 34.25 hours in all")
    _ = dee.client.send(
      Server.roster.update(cy.id, Edit.of(card(3, 9.25), card(3, 9.25, ["Crane"])))
    )
    wait(delay)
    desk.click("Clear them")
    expect desk.is_visible("Cleared 3 cards.") and card_of(eve, "cy") == card(3, 0, ["Crane"])
  })
}

test "a dispatcher who carries hours is told that her own are left" with test_tabs {
  play(() => {
    Hall { bo, cy, dee, eve, .. } = after_monday()
    change_hours(eve, bo, 4, 0)
    change_hours(eve, cy, 10, 1)
    desk = dee.client.open_tab("/roster")
    desk.click(button)
    expect desk.is_visible("Clear the carried hours on 1 card?")
    expect desk.has_text(css("dialog"), "That's 1 hour in all")
    expect desk.has_text(css("dialog"), "Only another dispatcher can clear your own.")
    desk.click("Clear them")
    expect desk.is_visible("Cleared 1 card.") and carried(eve) == [0, 0, 0, 20]
    desk.click(button)
    expect desk.is_visible("There's nothing to clear. Only another dispatcher can clear your own.")
  })
}

test "it covers 300 members, whatever the search shows, and those who can't sign in"
    with test_tabs {
  set_time_limit(5m)
  play(() => {
    admin = signed_in("admin")
    disabled = on_roster(admin, "ann", card(300, 999.99))
    _ = admin.send(Server.people.set_disabled(disabled.id, true))
    for number in 1..300 {
      admin.send(Server.people.invite("docker{number}", "docker{number}@example.com", :member))
    }

    for at, person in admin.send(Server.roster.list()).newcomers {
      admin.send(Server.roster.add(person.id, card(Seniority(at + 1), 999.99)))
    }

    desk = admin.open_tab("/roster")
    desk.type(css("input[type=search]"), "docker299")
    expect becomes_true(5s, () => desk.texts(css("tbody strong")) == ["docker299"])
    desk.click(button)
    expect desk.is_visible("Clear the carried hours on 300 cards?")
    expect desk.has_text(css("dialog"), "That's 299,997 hours in all")
    desk.click("Clear them")
    expect desk.is_visible("Cleared 300 cards.")
    expect carried(admin) == List<Carried>.filled(300, 0)
  })
}
