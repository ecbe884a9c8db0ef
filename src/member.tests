import test_tabs { css }
import server/scenarios { wait }
import ./call { job, monday }
import ./dispatch
import ./hall { board_for, shown_to, three_trades, Trades }
import ./main { play }

with scenarios

test "each member in turn sees her options and the reasons, and the board fills" with test_tabs {
  play(() => {
    hall = three_trades()
    cora = hall.cora.client.open_tab("/", browser: "cora")
    gus = hall.gus.client.open_tab("/", browser: "gus")
    expect cora.title() == "Your turn!" and cora.texts(css(".offered h3")) == ["Crane operator"]
    expect cora.texts(css(".withheld h3")) == ["Labor", "Lasher"]
    expect cora.texts(css(".reason")) == [
      "If you took this, one fewer job could be filled today. You're needed for Crane work.",
      "Your Lashing certificate has expired.",
    ]

    expect gus.is_visible("1 member is ahead of you. cora is choosing now.")
    expect gus.is_visible("You're next") and gus.count(css(".gang button")) == 0
    expect gus.texts(css(".reason"))
      == ["You don't hold the Crane certificate.", "You don't hold the Lashing certificate."]

    cora.click(css(".offered button"))
    cora.click("Take it")
    expect cora.is_visible("Your job: Crane operator") and cora.texts(css(".takers")) == ["cora"]
    wait(3s)
    expect gus.texts(css(".offered h3")) == ["Labor"]
    expect gus.texts(css(".reason"))
      == ["You don't hold the Lashing certificate.", "Already taken."]
    gus.click("Pass")
    expect gus.has_text(css("dialog"), "a job that you could fill will go unfilled")
    gus.click("Yes, pass")
    expect gus.is_visible("You passed")

    // Lars is now alone with two jobs.
    lars = hall.lars.client.open_tab("/", browser: "lars")
    expect lars.texts(css(".offered h3")) == ["Lasher"]
    expect lars.texts(css(".reason"))[0]
      == "The hall is short-handed, and if you took this, a specialist job would go unfilled. You're needed for Lashing work."
    lars.click(css(".offered button"))
    lars.click("Take it")
    expect lars.texts(css(".slots b")) == ["0 of 1 filled", "1 of 1 filled", "1 of 1 filled"]
    expect lars.texts(css(".done .badge")) == ["Crane operator (8 h)", "Passed", "Lasher (8 h)"]
  })
}

test "the server refuses each pick that the page doesn't offer" {
  play(() => {
    Trades { dispatcher, cora, gus, .. } = three_trades()
    refuses = [
      (1, "one fewer could be filled"),
      (3, "don't hold the certificate"),
      (99, "no longer open"),
    ]
    for (job_id, words) in refuses {
      expect cora.client.send(Server.member.pick(monday, job_id)) fails e
        and e.message.contains(words)
    }

    expect gus.client.send(Server.member.pick(monday, 1)) fails e
      and e.message == "It isn't your turn."
    expect gus.client.send(Server.member.pass(monday, shown_to(gus.client))) fails e
      and e.message == "It isn't your turn."
    expect dispatcher.send(Server.member.pick(monday, 2)) fails e and e.kind is :forbidden
    expect dispatcher.send(Server.member.pass(monday, shown_to(dispatcher))) fails e
      and e.kind is :forbidden

    cora.client.send(Server.member.pick(monday, 2))
    expect cora.client.send(Server.member.pick(monday, 1)) fails e
      and e.message == "You already have a job."
    expect gus.client.send(Server.member.pick(monday, 2)) fails e
      and e.message.contains("no longer open")
    expect dispatcher.send(Server.dispatch.withdraw(monday, [1, 2])) fails e
      and e.message.contains("has taken")
    expect dispatcher.send(Server.dispatch.admit(monday, cora.id)) fails e
      and e.message.contains("already had a turn")
    expect board_for(dispatcher).progress.open == 2
  })
}

test "when the jobs run out, a member keeps her place for one that's posted later" with test_tabs {
  play(() => {
    Trades { dispatcher, cora, gus, .. } = three_trades()
    cora.client.send(Server.member.pick(monday, 2))
    dispatcher.send(Server.dispatch.withdraw(monday, [1, 3]))
    tab = gus.client.open_tab("/")
    expect tab.is_visible("The call didn't reach you")
    expect gus.client.send(Server.member.pass(monday, shown_to(gus.client))) fails e
      and e.message == "Every job has been taken."

    dispatcher.send(Server.dispatch.post(monday, job("Lasher", "Lashing"), 1))
    wait(3s)
    expect tab.has_text(css(".turn"), "all that you can do is pass")
    tab.click("Pass")
    expect not tab.has_text(css("dialog"), "unfilled")
  })
}
