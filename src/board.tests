import test_tabs { css }
import server/scenarios { wait }
import ./call { card, monday }
import ./card as cards { Seniority }
import ./hall { on_roster, open_hall }
import ./main { play }
import ./member { started_morning }

test "the wall board follows the call, and has no buttons or certificates"
    with scenarios, test_tabs {
  play(() => {
    morning = started_morning()
    wall = morning.dispatcher.open_tab("/")
    wall.click("Wall board")
    expect wall.texts(css(".now strong")) == ["ann"]
      and wall.texts(css(".calling li span")) == ["bo", "cy"]
    expect not wall.has_text(css(".calling"), "Lashing") and wall.count(css(".wall button")) == 0

    morning.ann.client.send(Server.member.pick(monday, 2))
    wait(3s)
    expect wall.texts(css(".now strong")) == ["bo"]
      and wall.texts(css(".calling li span")) == ["cy"]
    expect wall.texts(css(".tally")) == ["1 of 3 filled"] and wall.texts(css(".takers")) == ["ann"]
  })
}

test "the wall board names the first eight in line, and counts the rest" with scenarios, test_tabs {
  play(() => {
    dispatcher = open_hall()
    for number in 1..=10 {
      docker = on_roster(dispatcher, "docker{number}", card(Seniority(11 - number), 7.5))
      docker.client.send(Server.member.check_in(monday))
    }

    wall = dispatcher.open_tab("/wall")
    expect wall.is_visible("10 in line") and wall.is_visible("and 2 more")
    expect wall.texts(css(".calling li span")) == [10, 9, 8, 7, 6, 5, 4, 3].map(it => "docker{it}")
    expect wall.texts(css(".calling li small"))[0] == "7.5 h"
  })
}
