// How the jobs that a member has taken set her place in later calls.
import calls { Edit, Seen }
import json
import test_tabs { css }
import server/scenarios { wait }
import ./account { signed_in }
import ./call { card, monday }
import ./card as cards { Carried }
import ./dispatch
import ./hall {
  after_monday, check_in_all, close_call, first_serial, Hall, line_on, march, open_with, pass_turn,
  start_call, take_first_offer,
}
import ./main { play }
import ./people
import ./roster

with scenarios

test "Monday's work sets Tuesday's line, and Monday's history keeps its hours" with test_tabs {
  play(() => {
    Hall { ann, bo, cy, eve, .. } = after_monday()
    eve.send(Server.dispatch.open(march(2), true))
    check_in_all(march(2), [ann, copy bo, cy])
    phone = bo.client.open_tab("/")
    expect phone.texts(css(".gang .muted"))
      == ["Berth 4 · 8:00 AM · 12 h", "Berth 4 · 8:00 AM · 6 h"]
    expect phone.texts(css(".waiting strong")) == ["bo (you)", "cy", "ann"]
    expect phone.texts(css(".waiting small")) == ["10 h · No. 2", "10 h · No. 3", "12 h · No. 1"]
    expect line_on(bo.client, monday) == ["ann 0.00", "bo 4.00", "cy 10.00"]
  })
}

test "a credit counts for 28 days, and carried hours never age out" {
  set_time_limit(2m)
  play(() => {
    Hall { ann, bo, eve, .. } = after_monday()
    wait(24h * 22)
    open_with(eve, march(29), [copy ann, copy bo])
    expect line_on(eve, march(29)) == ["bo 10.00", "ann 12.00"]

    // Neither a pass nor a skip credits anything.
    start_call(eve)
    pass_turn(bo.client)
    eve.send(Server.dispatch.skip(march(29), first_serial, ann.id))
    close_call(eve)
    open_with(eve, march(30), [ann, bo])
    expect line_on(eve, march(30)) == ["ann 0.00", "bo 4.00"]
  })
}

test "a later date doesn't count, even if its call was held first" {
  play(() => {
    Hall { bo, eve, .. } = after_monday()
    open_with(eve, march(5), [copy bo])
    start_call(eve)
    take_first_offer(bo.client)
    close_call(eve)

    open_with(eve, march(2), [copy bo])
    expect line_on(eve, march(2)) == ["bo 10.00"]
    start_call(eve)
    pass_turn(bo.client)
    close_call(eve)
    open_with(eve, march(6), [bo])
    expect line_on(eve, march(6)) == ["bo 18.00"]
  })
}

test "her credits stay hers with a new card, and her total may pass 999.99" with test_tabs {
  play(() => {
    Hall { ann, eve, .. } = after_monday()
    eve.send(Server.roster.remove(ann.id, Seen.of(card(1, 0))))
    eve.send(Server.roster.add(ann.id, card(1, 999.99)))
    open_with(eve, march(3), [copy ann])
    expect ann.client.open_tab("/").texts(css(".waiting small")) == ["1,011.99 h · No. 1"]
  })
}

test "her total follows her carried hours until the start, or until she joins late" {
  play(() => {
    Hall { ann, bo, eve, .. } = after_monday()
    open_with(eve, march(2), [copy ann])
    _ = eve.send(Server.roster.set_hours(ann.id, Edit<Carried>.of(0, 1.5)))
    start_call(eve)
    _ = eve.send(Server.roster.set_hours(ann.id, Edit<Carried>.of(1.5, 50)))
    _ = eve.send(Server.roster.set_hours(bo.id, Edit<Carried>.of(4, 7)))
    eve.send(Server.dispatch.admit(march(2), bo.id))
    _ = eve.send(Server.roster.set_hours(bo.id, Edit<Carried>.of(7, 50)))
    expect line_on(eve, march(2)) == ["bo 13.00", "ann 13.50"]
  })
}

test "an admin sets the period, and only that many days count" with test_tabs {
  play(() => {
    Hall { ann, dee, eve, .. } = after_monday()
    expect not dee.client.open_tab("/roster", browser: "dee").is_visible("Save the period")
    admin = signed_in("admin")
    desk = admin.open_tab("/roster")
    expect desk.value("Days") == "28"
    for days in ["0", "91", "1"] {
      desk.type("Days", days)
      desk.click("Save the period")
      expect desk.is_visible("Enter a number of days from 1 to 90.") == (days != "1")
    }

    for (day, place) in [(2, "ann 12.00"), (3, "ann 0.00")] {
      open_with(eve, march(day), [copy ann])
      expect line_on(eve, march(day)) == [place]
      close_call(eve)
    }

    _ = admin.send(Server.roster.set_period(Edit<Period>.of(1, 90)))
    expect line_on(eve, march(3)) == ["ann 0.00"]
  })
}

test "an admin who has a card may set a period that drops her own hours" {
  play(() => {
    Hall { ann, eve, .. } = after_monday()
    _ = signed_in("admin").send(Server.people.set_role(ann.id, :admin))
    _ = ann.client.send(Server.roster.set_period(Edit<Period>.of(28, 1)))
    open_with(eve, march(3), [ann])
    expect line_on(eve, march(3)) == ["ann 0.00"]
  })
}

test "the period isn't set out of range, by a dispatcher, or while a call is open" {
  play(() => {
    Hall { dee, eve, .. } = after_monday()
    admin = signed_in("admin")
    for days in [0, 91] {
      body = json.fill(`{"change":{"was":28,"now":?}}`, days)
      expect admin.post("/_calls/roster/set_period", body).contains("from 1 to 90")
    }

    to_a_week = Server.roster.set_period(Edit<Period>.of(28, 7))
    expect dee.client.send(to_a_week) fails e and e.kind is :forbidden
    eve.send(Server.dispatch.open(march(2), false))
    wait(each(0h, 48h))
    expect admin.send(to_a_week) fails e and e.message.contains("while a call is open")
    expect eve.send(Server.roster.list()).period == 28
  })
}
