import calls { Seen }
import test_tabs { css }
import server/scenarios { kill, start, TestClient, wait }
import ./account { joined }
import ./call { card }
import ./corrections { correct }
import ./hall { after_monday, close_call, Hall, march, open_with, start_call, take_first_offer }
import ./main { play }
import ./roster

with scenarios

// As in "10.00 for 2027-03-02".
fn total_for(client: TestClient) -> Text {
  statement = client.send(Server.statement.own())
  "{statement.total} for {statement.date}"
}

test "her statement has each correction with its time and reason, after a restart" with test_tabs {
  play(() => {
    Hall { ann, eve, .. } = after_monday()
    correct(eve, ann, 12, 0, "Ship cancelled")
    wait(5m)
    correct(eve, ann, 0, 14, "Wrong ship")
    kill()
    start([])

    phone = ann.client.open_tab("/", browser: "phone")
    phone.click("Hours")
    desk = eve.open_tab("/roster")
    expect not desk.is_visible("Hours")
    desk.click("ann's statement: 14 hours")
    for (tab, title) in [(phone, "Your hours"), (desk, "ann's hours")] {
      expect tab.texts(css("h1")) == [title] and tab.is_visible("For Tuesday, March 2, 2027")
      expect tab.texts(css(".stats dd")) == ["14", "0", "28 days"]
      expect tab.texts(css(".who > *")) == ["Labor (12 h)", "Monday, March 1, 2027"]
      expect tab.texts(css(".credit > *")) == ["14 h", "Counts"]
      expect tab.texts(css(".correction > *")) == [
        "Credit corrected from 12 to 0 h by eve", "Ship cancelled", "Mar 1, 2027, 9:00 AM",
        "Credit corrected from 0 to 14 h by eve", "Wrong ship", "Mar 1, 2027, 9:05 AM",
      ]
    }
  })
}

test "a job that was held ahead is listed first, and doesn't count yet" with test_tabs {
  play(() => {
    Hall { bo, cy, eve, .. } = after_monday()
    open_with(eve, march(5), [copy bo])
    start_call(eve)
    take_first_offer(bo.client)
    expect total_for(bo.client) == "10.00 for 2027-03-05"
    close_call(eve)

    phone = bo.client.open_tab("/hours", browser: "phone")
    expect phone.is_visible("For Tuesday, March 2, 2027")
    expect phone.texts(css(".stats dd")) == ["10", "4", "28 days"]
    expect phone.texts(css(".who a")) == ["Friday, March 5, 2027", "Monday, March 1, 2027"]
    expect phone.texts(css(".credit > *")) == ["8 h", "Doesn't count", "6 h", "Counts"]
    expect cy.client.open_tab("/hours", browser: "cy").is_visible("There are none yet.")

    // Friday has had its call by now.
    wait(24h * 4)
    expect total_for(bo.client) == "18.00 for 2027-03-06"
  })
}

test "a job stays listed once it's too old to count" {
  set_time_limit(2m)
  play(() => {
    Hall { ann, eve, .. } = after_monday()
    wait(24h * 22)
    for (day, total) in [(29, "12.00 for 2027-03-29"), (30, "0.00 for 2027-03-30")] {
      open_with(eve, march(day), [])
      expect total_for(ann.client) == total
      expect ann.client.send(Server.statement.own()).jobs.map(it => it.counts) == [day == 29]
      close_call(eve)
    }
  })
}

test "the roster has each total beside the carried hours" with test_tabs {
  play(() => {
    Hall { eve, .. } = after_monday()
    desk = eve.open_tab("/roster")
    expect desk.has_text(css("main hgroup"), "Totals are for Tuesday, March 2, 2027")
    expect desk.texts(css("tbody a")) == ["12.00", "10.00", "10.00", "20.00"]
    desk.type("Hours for bo", "4.5")
    desk.click("Save hours for bo")
    expect desk.texts(css("tbody a")) == ["12.00", "10.50", "10.00", "20.00"]
  })
}

test "only she and the dispatchers can open her statement" with test_tabs {
  play(() => {
    Hall { ann, bo, dee, eve, .. } = after_monday()
    expect dee.client.send(Server.statement.of(ann.id)).total == 12
    expect bo.client.send(Server.statement.of(ann.id)) fails e and e.kind is :forbidden
    expect bo.client.open_tab("/roster/{ann.id}").count(css(".statement")) == 0

    eve.send(Server.roster.remove(ann.id, Seen.of(card(1, 0))))
    for client in [ann.client, joined("mal")] {
      expect client.send(Server.statement.own()) fails e and e.kind is :forbidden
    }

    expect eve.send(Server.statement.of(ann.id)) fails e and e.kind is :not_found
  })
}
