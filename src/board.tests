import test_tabs { css }
import time { Date }
import server/scenarios { TestClient, wait }
import ./account { signed_in }
import ./call { card, job, monday }
import ./dispatch
import ./hall { board_for, close_call, Docker, march, on_roster, start_call, take_first_offer }
import ./main { play }
import ./member

// Runs a whole call, in which she takes its one job.
fn hold_call(dispatcher: TestClient, docker: Docker, date: Date) {
  dispatcher.send(Server.dispatch.open(date, false))
  dispatcher.send(Server.dispatch.post(date, job("Work for {date}"), 1))
  docker.client.send(Server.member.check_in(date))
  start_call(dispatcher)
  take_first_offer(docker.client)
  close_call(dispatcher)
}

test "a call that was held ahead for Friday doesn't take the place of today's"
    with scenarios, test_tabs {
  play(() => {
    dispatcher = signed_in("admin")
    ann = on_roster(dispatcher, "ann", card(1, 0))
    hold_call(dispatcher, ann, march(5))
    hold_call(dispatcher, ann, monday)
    expect ann.client.open_tab("/", browser: "phone").is_visible("Your job: Work for 2027-03-01")

    desk = dispatcher.open_tab("/")
    desk.click("Start with the last call's jobs")
    desk.click("Open the call")
    expect desk.texts(css(".gang h3")) == ["Work for 2027-03-01"]
  })
}

type DaysAhead = Int where 0 <= it <= 7
type Happening = call_held(DaysAhead) | night

test "the first screen has the call that was just held, and on a new day the nearest one" (
  happenings: [Happening; 8],
) with scenarios {
  set_time_limit(5m)
  play(() => {
    dispatcher = signed_in("admin")
    ann = on_roster(dispatcher, "ann", card(1, 0))
    var today = monday, held = List<Date>(), right: Date? = none
    for happening in happenings {
      match happening {
        :call_held(days_ahead) => {
          date = today.plus_days(days_ahead) else never
          if held.has(date) { continue }
          hold_call(dispatcher, ann, date)
          held.push(date)
          right = date
        }
        :night => {
          wait(24h)
          today = today.plus_days(1) else never
          right = held.filter(date => date >= today).min()
        }
      }

      expect ann.client.send(Server.board.morning()).board?.progress.date == right
    }

    // Whichever day it's for, a new call begins with the jobs of the one that was held last.
    wait(24h)
    dispatcher.send(Server.dispatch.open(today.plus_days(8) else never, true))
    expect board_for(dispatcher).gangs.first()?.job
      == held.last().map(date => job("Work for {date}"))
  })
}
