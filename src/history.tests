import test_tabs { css }
import server/scenarios
import ./account { joined }
import ./call { monday }
import ./dispatch
import ./hall { close_call, march, three_trades }
import ./main { play }
import ./member

with scenarios

test "a member finds her job in the history once the next call is open" with test_tabs {
  play(() => {
    hall = three_trades()
    (dispatcher, cora) = (hall.dispatcher, hall.cora.client)
    cora.send(Server.member.pick(monday, 2))
    close_call(dispatcher)
    dispatcher.send(Server.dispatch.open(march(2), true))

    tab = cora.open_tab("/")
    tab.click("History")
    expect tab.texts(css("tbody td")) == [
      "Tuesday, March 2, 2027", "Checking in", "0 of 3", "0", "",
      "Monday, March 1, 2027", "Closed", "1 of 3", "3", "Crane operator (8 h)",
    ]

    tab.click("Monday, March 1, 2027")
    expect tab.is_visible("Your job: Crane operator")
    expect tab.texts(css(".stats dd")) == ["1 of 3", "2", "2"]
    expect tab.texts(css(".waiting strong")) == ["gus", "lars"]

    tab.visit("/calls?page=2&page_size=1")
    expect tab.texts(css("tbody a")) == ["Monday, March 1, 2027"]
    tab.visit("/calls/2027-02-01")
    expect tab.is_visible("There's no call for that day.")
  })
}

test "the history is only for those who are on the roster" {
  play(() => {
    (_, stranger) = (three_trades(), joined("mal"))
    expect stranger.send(Server.history.list(Query {})) fails e and e.kind is :forbidden
    expect stranger.send(Server.history.one(monday)) fails e and e.kind is :forbidden
  })
}
