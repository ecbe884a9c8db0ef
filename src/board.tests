import test_tabs { css }
import server/scenarios { wait }
import ./call { monday }
import ./main { play }
import ./member { started_morning }

test "the wall board follows the call, and has no buttons or certificates"
    with scenarios, test_tabs {
  play(() => {
    morning = started_morning()
    wall = morning.dispatcher.open_tab("/")
    wall.click("Wall board")
    expect wall.texts(css(".now strong")) == ["ann"]
      and wall.texts(css(".calling li span")) == ["bo", "cy"]
    expect not wall.has_text(css(".calling"), "Lashing") and wall.count(css(".wall button")) == 0

    morning.ann.client.send(Server.member.pick(monday, 2))
    wait(3s)
    expect wall.texts(css(".now strong")) == ["bo"]
      and wall.texts(css(".calling li span")) == ["cy"]
    expect wall.texts(css(".tally")) == ["1 of 3 filled"] and wall.texts(css(".takers")) == ["ann"]
  })
}
