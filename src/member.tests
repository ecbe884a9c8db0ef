import test_tabs { css }
import server/scenarios { TestClient, wait }
import ./call { card, job, monday }
import ./card as cards { Card, Ticket }
import ./dispatch
import ./hall { board_for, Docker, first_serial, on_roster, open_hall, shown_to }
import ./main { play }

with scenarios

pub data Morning { dispatcher: TestClient, ann: Docker, bo: Docker, cy: Docker }

// Jobs 1 to 3 are Labor, Crane and Lashing, and the line is Ann, Bo and Cy. Only Ann can run the
// crane, and her lashing certificate has expired. Only Cy can lash.
pub fn started_morning() -> Morning {
  dispatcher = open_hall()
  tickets = [
    Ticket { certificate: "Crane" },
    Ticket { certificate: "Lashing", expires: monday.plus_days(-1) },
  ]
  ann = on_roster(dispatcher, "ann", Card { seniority: 9, hours: 0, tickets })
  (bo, cy) =
    (on_roster(dispatcher, "bo", card(2, 8)), on_roster(dispatcher, "cy", card(3, 8, ["Lashing"])))
  for posted in [job("Labor"), job("Crane operator", "Crane"), job("Lasher", "Lashing")] {
    dispatcher.send(Server.dispatch.post(monday, posted, 1))
  }

  for docker in [copy cy, copy ann, copy bo] { docker.client.send(Server.member.check_in(monday)) }
  dispatcher.send(Server.dispatch.start(monday, first_serial))
  Morning { dispatcher, ann, bo, cy }
}

test "each member in turn sees her options and the reasons, and the board fills" with test_tabs {
  play(() => {
    morning = started_morning()
    ann = morning.ann.client.open_tab("/", browser: "ann")
    bo = morning.bo.client.open_tab("/", browser: "bo")
    expect ann.title() == "Your turn!" and ann.texts(css(".offered h3")) == ["Crane operator"]
    expect ann.texts(css(".withheld h3")) == ["Labor", "Lasher"]
    expect ann.texts(css(".reason")) == [
      "If you took this, one fewer job could be filled today. You're needed for Crane work.",
      "Your Lashing certificate has expired.",
    ]

    expect bo.is_visible("1 member is ahead of you. ann is choosing now.")
    expect bo.is_visible("You're next") and bo.count(css(".gang button")) == 0
    expect bo.texts(css(".reason"))
      == ["You don't hold the Crane certificate.", "You don't hold the Lashing certificate."]

    ann.click(css(".offered button"))
    ann.click("Take it")
    expect ann.is_visible("Your job: Crane operator") and ann.texts(css(".takers")) == ["ann"]
    wait(3s)
    expect bo.texts(css(".offered h3")) == ["Labor"]
    expect bo.texts(css(".reason")) == ["You don't hold the Lashing certificate.", "Already taken."]
    bo.click("Pass")
    expect bo.has_text(css("dialog"), "a job that you could fill will go unfilled")
    bo.click("Yes, pass")
    expect bo.is_visible("You passed")

    // Cy is now alone with two jobs.
    cy = morning.cy.client.open_tab("/", browser: "cy")
    expect cy.texts(css(".offered h3")) == ["Lasher"]
    expect cy.texts(css(".reason"))[0]
      == "The hall is short-handed, and if you took this, a specialist job would go unfilled. You're needed for Lashing work."
    cy.click(css(".offered button"))
    cy.click("Take it")
    expect cy.texts(css(".slots b")) == ["0 of 1 filled", "1 of 1 filled", "1 of 1 filled"]
    expect cy.texts(css(".done .badge")) == ["Crane operator (8 h)", "Passed", "Lasher (8 h)"]
  })
}

test "the server refuses each pick that the page doesn't offer" {
  play(() => {
    Morning { dispatcher, ann, bo, .. } = started_morning()
    refuses = [
      (1, "one fewer could be filled"),
      (3, "don't hold the certificate"),
      (99, "no longer open"),
    ]
    for (job_id, words) in refuses {
      expect ann.client.send(Server.member.pick(monday, job_id)) fails e
        and e.message.contains(words)
    }

    expect bo.client.send(Server.member.pick(monday, 1)) fails e
      and e.message == "It isn't your turn."
    expect bo.client.send(Server.member.pass(monday, shown_to(bo.client))) fails e
      and e.message == "It isn't your turn."
    expect dispatcher.send(Server.member.pick(monday, 2)) fails e and e.kind is :forbidden
    expect dispatcher.send(Server.member.pass(monday, shown_to(dispatcher))) fails e
      and e.kind is :forbidden

    ann.client.send(Server.member.pick(monday, 2))
    expect ann.client.send(Server.member.pick(monday, 1)) fails e
      and e.message == "You already have a job."
    expect bo.client.send(Server.member.pick(monday, 2)) fails e
      and e.message.contains("no longer open")
    expect dispatcher.send(Server.dispatch.withdraw(monday, [1, 2])) fails e
      and e.message.contains("has taken")
    expect dispatcher.send(Server.dispatch.admit(monday, ann.id)) fails e
      and e.message.contains("already had a turn")
    expect board_for(dispatcher).progress.open == 2
  })
}

test "when the jobs run out, a member keeps her place for one that's posted later" with test_tabs {
  play(() => {
    Morning { dispatcher, ann, bo, .. } = started_morning()
    ann.client.send(Server.member.pick(monday, 2))
    dispatcher.send(Server.dispatch.withdraw(monday, [1, 3]))
    tab = bo.client.open_tab("/")
    expect tab.is_visible("The call didn't reach you")
    expect bo.client.send(Server.member.pass(monday, shown_to(bo.client))) fails e
      and e.message == "Every job has been taken."

    dispatcher.send(Server.dispatch.post(monday, job("Lasher", "Lashing"), 1))
    wait(3s)
    expect tab.has_text(css(".turn"), "all that you can do is pass")
    tab.click("Pass")
    expect not tab.has_text(css("dialog"), "unfilled")
  })
}
