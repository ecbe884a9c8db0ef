import test_tabs { css }
import server/scenarios { wait }
import ./call { job, monday }
import ./dispatch
import ./hall { board_for, first_serial, three_trades }
import ./main { play }
import ./member

test "the dispatcher watches the board fill, and sees what it's short of"
    with scenarios, test_tabs {
  play(() => {
    hall = three_trades()
    desk = hall.dispatcher.open_tab("/")
    expect desk.is_visible("cora is up") and desk.is_visible("Offered: Crane operator (8 h)")
    expect desk.texts(css(".stats dd")) == ["0 of 3", "3", "3 of 3"]
    expect desk.count(css(".shortages")) == 0
    expect board_for(hall.gus.client).outlook is none

    // Cora's lashing certificate has expired, so Lars is the only lasher for three jobs.
    hall.dispatcher.send(Server.dispatch.post(monday, job("Lasher", "Lashing"), 2))
    hall.cora.client.send(Server.member.pick(monday, 2))
    wait(3s)
    expect desk.is_visible("gus is up") and desk.is_visible("Offered: Labor (8 h)")
    expect desk.texts(css(".stats dd")) == ["1 of 5", "2", "2 of 4"]
    expect desk.is_visible("Short of certificates: Lashing (3 jobs, 1 in line).")

    hall.dispatcher.send(Server.dispatch.skip(monday, first_serial, hall.lars.id))
    hall.gus.client.send(Server.member.pick(monday, 1))
    wait(3s)
    expect desk.is_visible("Everyone has had a turn")
    expect desk.texts(css(".stats dd")) == ["2 of 5", "0", "0 of 3"]
    expect desk.is_visible("Short of certificates: Lashing (3 jobs, 0 in line).")
    expect desk.texts(css(".slots b")) == ["1 of 1 filled", "1 of 1 filled", "0 of 3 filled"]
    expect desk.count(css(".slots i")) == 5 and desk.count(css(".slots i.taken")) == 2
  })
}

test "a skip that's confirmed after she has picked doesn't fall on the next member"
    with scenarios, test_tabs {
  play(() => {
    hall = three_trades()
    desk = hall.dispatcher.open_tab("/")
    desk.click(css(".up-now button"))
    hall.cora.client.send(Server.member.pick(monday, 2))
    wait(3s)
    desk.click(css("dialog button", text: "Skip"))
    expect desk.is_visible("gus is up")
    expect desk.has_text(css("body"), "That member has already had a turn.")
  })
}
