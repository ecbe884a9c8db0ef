// The record that a call keeps of changes to its line, as members read it.
import calls { Seen }
import test_tabs { css }
import server/scenarios { kill, start, wait }
import ./call { card, monday }
import ./dispatch
import ./hall { board_for, close_call, first_serial, four_in_line, Hall, record_for, start_call }
import ./main { play }
import ./member
import ./people
import ./roster

with scenarios

test "the history has each change with its time, after a restart" with test_tabs {
  play(() => {
    Hall { ann, bo, cy, eve, .. } = four_in_line()
    start_call(eve)
    for _ in 0..2 {
      wait(5m)
      eve.send(Server.dispatch.skip(monday, first_serial, ann.id))
    }

    bo.client.send(Server.member.pick(monday, 1))
    eve.send(Server.dispatch.admit(monday, ann.id))
    expect board_for(ann.client).choices is not none
    wait(5m)
    _ = eve.send(Server.people.set_disabled(cy.id, true))
    close_call(eve)
    kill()
    start([])

    phone = bo.client.open_tab("/calls")
    phone.click("Monday, March 1, 2027")
    expect phone.texts(css(".record span"))
      == ["ann taken out by eve", "ann put back by eve", "cy taken out by eve"]
    expect phone.texts(css(".record small")) == ["9:05 AM", "9:10 AM", "9:15 AM"]
  })
}

test "an entry has the hall's time, and its date if that isn't the call's" with test_tabs {
  play(() => {
    Hall { ann, bo, eve, .. } = four_in_line()
    kill()
    start(["TZ=HST10"])
    eve.send(Server.dispatch.skip(monday, first_serial, ann.id))
    wait(8h)
    start_call(eve)
    eve.send(Server.dispatch.admit(monday, ann.id))
    phone = bo.client.open_tab("/")
    expect phone.texts(css(".record span")) == ["ann taken out by eve", "ann added late by eve"]
    expect phone.texts(css(".record small")) == ["Feb 28, 11:00 PM", "7:00 AM"]
  })
}

test "every way of taking her out reads alike, and only the first counts" {
  play(() => {
    Hall { ann, bo, eve, .. } = four_in_line()
    if each(false, true) { start_call(eve) }
    first = each(0..3)
    for way in first..first + 3 {
      match way % 3 {
        0 => eve.send(Server.dispatch.skip(monday, first_serial, ann.id))
        1 => eve.send(Server.roster.remove(ann.id, Seen.of(card(1, 0))))
        else => _ = eve.send(Server.people.set_disabled(ann.id, true))
      }

      expect record_for(bo.client) == ["ann taken_out by eve"]
    }
  })
}
