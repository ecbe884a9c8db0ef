// What happens between people, and when the network, the server or the calendar gets in the way.
import calls { Edit, Seen }
import tasks
import test_tabs { css }
import server/scenarios { kill, start, TestClient, wait }
import ./account { signed_in }
import ./call { card, job, monday }
import ./dispatch
import ./hall {
  board_for, check_in_all, close_call, Docker, first_serial, four_in_line, Hall, on_roster,
  open_hall, shown_to, start_call, three_trades, Trades,
}
import ./history
import ./main { play }
import ./member
import ./people
import ./roster

with scenarios

test "when everyone grabs at every job at once, each job and each member gets one at most" {
  set_time_limit(5m)
  play(() => {
    simulate(only: [], () => {
      Trades { dispatcher, cora, gus, lars } = three_trades()
      dockers = [cora.client, gus.client, lars.client]
      var successes = 0
      for _ in 0..3 {
        replies =
          tasks.map_index(9, i => dockers[i / 3].post_call(Server.member.pick(monday, i % 3 + 1)))
        successes += replies.count(reply => reply.status() < 300)
        expect replies.all(reply => reply.status() < 500)
      }

      expect successes == 3
      expect board_for(dispatcher).gangs.map(gang => gang.takers.join(","))
        == ["gus", "cora", "lars"]
    })
  })
}

test "of a pick and a skip at the same moment, just one counts" {
  set_time_limit(5m)
  play(() => {
    simulate(only: [], () => {
      Trades { dispatcher, cora, .. } = three_trades()
      replies = tasks.map_index(2, i => {
        if i == 0 {
          cora.client.post_call(Server.member.pick(monday, 2))
        } else {
          dispatcher.post_call(Server.dispatch.skip(monday, first_serial, cora.id))
        }
      })

      (was_picked, was_skipped) = (replies[0].status() < 300, replies[1].status() < 300)
      line = board_for(dispatcher).line
      expect was_picked != was_skipped and was_skipped == (line[0].standing is :skipped)
      expect line[1].standing is :up
    })
  })
}

test "of her being put back and her skipping another at the same moment, just one counts" {
  set_time_limit(5m)
  play(() => {
    simulate(only: [], () => {
      Hall { ann, dee, eve, .. } = four_in_line()
      start_call(eve)
      eve.send(Server.dispatch.skip(monday, first_serial, dee.id))
      replies = tasks.map_index(2, i => {
        if i == 0 {
          eve.post_call(Server.dispatch.admit(monday, dee.id))
        } else {
          dee.client.post_call(
            Server.dispatch.skip(monday, first_serial, ann.id, gives_up_turn: true)
          )
        }
      })

      (is_back, has_skipped) = (replies[0].status() < 300, replies[1].status() < 300)
      expect is_back != has_skipped and replies.all(reply => reply.status() < 500)
      expect board_for(eve).line.map(place => place.standing is :skipped)
        == [has_skipped, false, false, has_skipped]
    })
  })
}

test "a pick that was offered is refused if the other crane operator has since left"
    with test_tabs {
  play(() => {
    Trades { dispatcher, cora, .. } = three_trades()
    di = on_roster(dispatcher, "di", card(4, 40, ["Crane"]))
    dispatcher.send(Server.dispatch.admit(monday, di.id))
    tab = cora.client.open_tab("/")
    expect tab.texts(css(".offered h3")) == ["Labor", "Crane operator"]

    // Her page would drop the offer as soon as Di left, so the skip overtakes a slow request.
    tab.click(css(".offered li:first-child button"))
    tab.set_network(:late_request(2s))
    tab.click("Take it")
    dispatcher.send(Server.dispatch.skip(monday, first_serial, di.id))
    wait(8s)
    expect tab.has_text(
      css("body"),
      "If you took that job, one fewer could be filled. Choose another.",
    )
    expect tab.texts(css(".offered h3")) == ["Crane operator"]
  })
}

test "a pass is stopped if a job is posted for her while she confirms it" with test_tabs {
  play(() => {
    Trades { dispatcher, cora, gus, .. } = three_trades()
    cora.client.send(Server.member.pick(monday, 2))
    dispatcher.send(Server.dispatch.withdraw(monday, [1]))
    tab = gus.client.open_tab("/")
    expect tab.has_text(css(".turn"), "all that you can do is pass")
    tab.click("Pass")
    dispatcher.send(Server.dispatch.post(monday, job("Labor"), 1))

    // The server stops it, unless the page has had time to hear of the job.
    (delay, notice) = each((0s, "That didn't go through"), (3s, "That wasn't saved"))
    wait(delay)
    tab.click("Yes, pass")
    expect tab.is_visible("It's your turn") and tab.texts(css(".offered h3")) == ["Labor"]
    expect tab.has_text(css("body"), "{notice}, because this has changed")

    wait(1s)
    tab.click("Pass")
    expect tab.has_text(css("dialog"), "a job that you could fill will go unfilled")
    tab.click("Yes, pass")
    expect tab.is_visible("You passed")
  })
}

test "a certificate that's taken away during her turn no longer gets her the job" {
  play(() => {
    Trades { dispatcher, cora, .. } = three_trades()
    held = board_for(cora.client).own_card else never
    _ = dispatcher.send(Server.roster.update(cora.id, Edit.of(held, card(9, 0))))
    expect cora.client.send(Server.member.pick(monday, 2)) fails e
      and e.message.contains("don't hold")
    cora.client.send(Server.member.pick(monday, 1))
  })
}

test "a pick is made once, and she is told of it, whatever the network does" with test_tabs {
  play(() => {
    Trades { dispatcher, cora, .. } = three_trades()
    tab = cora.client.open_tab("/")
    tab.click(css(".offered button"))
    tab.set_network(each(:lost_request(1), :lost_reply(1), :repeat(5s)))
    tab.click("Take it")
    wait(45s)
    expect tab.is_visible("Your job: Crane operator") and not tab.has_text(css("body"), "already")
    expect board_for(dispatcher).progress.filled == 1
  })
}

test "jobs are posted once even if the reply is lost" with test_tabs {
  play(() => {
    dispatcher = open_hall()
    tab = dispatcher.open_tab("/")
    tab.click("Post jobs")
    tab.type("Job", "Labor")
    tab.type("How many", "4")
    tab.set_network(:lost_reply(1))
    tab.click("Post")
    wait(45s)
    expect board_for(dispatcher).progress.open == 4
  })
}

test "the call goes on from the same turn after the server is killed" {
  play(() => {
    Trades { dispatcher, cora, gus, .. } = three_trades()
    cora.client.send(Server.member.pick(monday, 2))
    before = board_for(dispatcher)
    kill()
    start([])
    expect board_for(dispatcher) == before
    gus.client.send(Server.member.pick(monday, 1))
  })
}

test "a call isn't closed from a screen that doesn't show a latecomer" {
  play(() => {
    dispatcher = three_trades().dispatcher
    seen = Seen.of(board_for(dispatcher).progress)
    dispatcher.send(Server.dispatch.admit(monday, on_roster(dispatcher, "di", card(4, 0)).id))
    expect dispatcher.send(Server.dispatch.close(seen)) fails e and e.code == "changed_elsewhere"
  })
}

// Each way of changing Monday's call, apart from closing it, is refused with this message.
fn expect_all_refused(dispatcher: TestClient, docker: Docker, message: Str) {
  replies = [
    docker.client.post_call(Server.member.pick(monday, 2)),
    docker.client.post_call(Server.member.pass(monday, shown_to(docker.client))),
    docker.client.post_call(Server.member.check_in(monday)),
    docker.client.post_call(Server.member.check_out(monday)),
    dispatcher.post_call(Server.dispatch.post(monday, job("Labor"), 1)),
    dispatcher.post_call(Server.dispatch.withdraw(monday, [1])),
    dispatcher.post_call(Server.dispatch.admit(monday, docker.id)),
    dispatcher.post_call(Server.dispatch.skip(monday, first_serial, docker.id)),
    dispatcher.post_call(Server.dispatch.start(monday, first_serial)),
  ]

  for reply in replies { expect reply.contains(message) }
}

test "nothing changes a closed call" {
  play(() => {
    Trades { dispatcher, cora, .. } = three_trades()
    close_call(dispatcher)
    expect_all_refused(dispatcher, cora, "This call has been closed.")
  })
}

test "nothing runs a call whose day has passed" {
  play(() => {
    hall = three_trades()
    wait(15h)
    cora = Docker { client: signed_in("cora"), id: hall.cora.id }
    expect_all_refused(signed_in("admin"), cora, "This call's day has passed.")
  })
}

test "a call that's left open overnight can only be closed" with test_tabs {
  play(() => {
    _ = three_trades()
    wait(15h)
    (cora, dispatcher) = (signed_in("cora"), signed_in("admin"))
    expect cora.send(Server.member.pick(monday, 2)) fails e
      and e.message == "This call's day has passed."
    phone = cora.open_tab("/", browser: "phone")
    expect phone.is_visible("The call didn't reach you") and phone.count(css("main button")) == 0

    desk = dispatcher.open_tab("/")
    expect desk.texts(css("main button")) == ["Close the call"]
    desk.click("Close the call")
    desk.click("Close it")
    expect desk.value("Date") == "2027-03-02" and not desk.is_visible("Closed")
  })
}

test "the next morning's changes to the roster don't rewrite a call that was left open" {
  play(() => {
    Trades { dispatcher, gus, .. } = three_trades()
    wait(15h)
    yesterday = dispatcher.send(Server.history.one(monday)).line
    match each(0..3) {
      0 => _ = dispatcher.send(Server.people.set_disabled(gus.id, true))
      1 => dispatcher.send(Server.roster.remove(gus.id, Seen.of(card(2, 8))))
      else => _ =
        dispatcher.send(Server.roster.update(gus.id, Edit.of(card(2, 8), card(2, 8, ["Crane"]))))
    }

    expect dispatcher.send(Server.history.one(monday)).line == yesterday
  })
}

test "nobody is told that she's next in a call whose day passed before it started" with test_tabs {
  play(() => {
    dispatcher = open_hall()
    (ann, bo) = (on_roster(dispatcher, "ann", card(1, 0)), on_roster(dispatcher, "bo", card(2, 0)))
    check_in_all(monday, [ann, copy bo])
    wait(15h)
    phone = bo.client.open_tab("/", browser: "phone")
    expect phone.texts(css(".own-status h2")) == ["The call didn't reach you"]
    expect phone.texts(css(".stats dt")) == ["Jobs filled", "Not reached", "Unfilled"]
    expect phone.texts(css(".line h2")) == ["Not reached"]
    phone.click("History")
    expect phone.texts(css("tbody .badge")) == ["Not reached"]
    expect dispatcher.open_tab("/wall").count(css(".calling li")) == 0
  })
}

test "the day ends at the hall's midnight" {
  play(() => {
    cora = three_trades().cora.client
    kill()
    start(["TZ=PST8"])
    wait(15h)
    cora.send(Server.member.pick(monday, 2))
  })
}
