import calls { Seen }
import test_tabs { css }
import time { Date }
import server/scenarios { TestClient, wait }
import ./account { signed_in }
import ./call { card, job, monday }
import ./card as cards { Seniority }
import ./dispatch
import ./hall {
  board_for, close_call, Docker, march, on_roster, open_hall, start_call, take_first_offer,
  three_trades,
}
import ./main { play }
import ./member

test "the wall board follows the call, and has no buttons or certificates"
    with scenarios, test_tabs {
  play(() => {
    hall = three_trades()
    wall = hall.dispatcher.open_tab("/")
    wall.click("Wall board")
    expect wall.texts(css(".now strong")) == ["cora"]
      and wall.texts(css(".calling li span")) == ["gus", "lars"]
    expect not wall.has_text(css(".calling"), "Lashing") and wall.count(css(".wall button")) == 0

    hall.cora.client.send(Server.member.pick(monday, 2))
    wait(3s)
    expect wall.texts(css(".now strong")) == ["gus"]
      and wall.texts(css(".calling li span")) == ["lars"]
    expect wall.texts(css(".tally")) == ["1 of 3 filled"] and wall.texts(css(".takers")) == ["cora"]
  })
}

test "the wall board names the first eight in line, and counts the rest" with scenarios, test_tabs {
  play(() => {
    dispatcher = open_hall()
    for number in 1..=10 {
      docker = on_roster(dispatcher, "docker{number}", card(Seniority(11 - number), 7.5))
      docker.client.send(Server.member.check_in(monday))
    }

    wall = dispatcher.open_tab("/wall")
    expect wall.is_visible("10 in line") and wall.is_visible("and 2 more")
    expect wall.texts(css(".calling li span")) == [10, 9, 8, 7, 6, 5, 4, 3].map(it => "docker{it}")
    expect wall.texts(css(".calling li small"))[0] == "7.5 h"
  })
}

test "the wall is signed out 30 days after it signed in, though it's in use"
    with scenarios, test_tabs {
  play(() => {
    client = signed_in("admin")
    for _ in 0..3 {
      wait(240h - 20m)
      expect client.send(Server.board.morning()).is_let_in
    }

    wall = client.open_tab("/wall")
    expect wall.is_visible("No call is open")
    wait(2h)
    expect wall.is_visible("Your session has ended.") and wall.is_visible("Password")
  })
}

// Runs a whole call, in which she takes its one job.
fn hold_call(dispatcher: TestClient, docker: Docker, date: Date) {
  dispatcher.send(Server.dispatch.open(date, false))
  dispatcher.send(Server.dispatch.post(date, job("Work for {date}"), 1))
  docker.client.send(Server.member.check_in(date))
  start_call(dispatcher)
  take_first_offer(docker.client)
  close_call(dispatcher)
}

test "a call that was held ahead for Friday doesn't take the place of today's"
    with scenarios, test_tabs {
  play(() => {
    dispatcher = signed_in("admin")
    ann = on_roster(dispatcher, "ann", card(1, 0))
    hold_call(dispatcher, ann, march(5))
    hold_call(dispatcher, ann, monday)
    expect ann.client.open_tab("/", browser: "phone").is_visible("Your job: Work for 2027-03-01")

    desk = dispatcher.open_tab("/")
    desk.click("Start with the last call's jobs")
    desk.click("Open the call")
    expect desk.texts(css(".gang h3")) == ["Work for 2027-03-01"]
  })
}

type DaysAhead = Int where 0 <= it <= 7
type Happening = call_held(DaysAhead) | night

test "the first screen has the call that was just held, and on a new day the nearest one" (
  happenings: [Happening; 8],
) with scenarios {
  set_time_limit(5m)
  play(() => {
    dispatcher = signed_in("admin")
    ann = on_roster(dispatcher, "ann", card(1, 0))
    var today = monday, held = List<Date>(), right: Date? = none
    for happening in happenings {
      match happening {
        :call_held(days_ahead) => {
          date = today.plus_days(days_ahead) else never
          if held.has(date) { continue }
          hold_call(dispatcher, ann, date)
          held.push(date)
          right = date
        }
        :night => {
          wait(24h)
          today = today.plus_days(1) else never
          right = held.filter(date => date >= today).min()
        }
      }

      expect ann.client.send(Server.board.morning()).board?.progress.date == right
    }

    // Whichever day it's for, a new call begins with the jobs of the one that was held last.
    wait(24h)
    dispatcher.send(Server.dispatch.open(today.plus_days(8) else never, true))
    expect board_for(dispatcher).gangs.first()?.job
      == held.last().map(date => job("Work for {date}"))
  })
}
