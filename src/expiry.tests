// A certificate keeps its expiry date, whatever is ticked and unticked in its card's form.
import calls { Edit }
import test_tabs { BrowserTab, css }
import time { Date }
import server/scenarios { TestClient, wait }
import ./call { card, job, monday }
import ./card as cards { Card, Ticket }
import ./dispatch
import ./hall { board_for, Docker, on_roster, open_hall, start_call }
import ./main { play }
import ./member
import ./people { invited }
import ./roster { card_of }

with scenarios, test_tabs

const february_1 = Date { year: 2027, month: 2, day: 1 }
const june_30 = Date { year: 2027, month: 6, day: 30 }

fn with_crane(expires: Date?) -> Card {
  Card { ..card(2, 8), tickets: [Ticket { certificate: "Crane", expires }] }
}

fn untick_and_tick(desk: BrowserTab) {
  for _ in 0..2 { desk.click("Crane") }
}

test "a certificate that's unticked and ticked again has the date that it had" {
  play(() => {
    (_, (eve, _)) = (open_hall(), invited("eve", :dispatcher))
    (bo, _) = (on_roster(eve, "bo", with_crane(february_1)), on_roster(eve, "cy", card(3, 16)))
    desk = eve.open_tab("/roster")
    desk.click("Edit bo")
    untick_and_tick(desk)
    desk.click("Save card")
    expect desk.texts(css(".tickets .badge")) == ["Crane, expired"]

    eve.send(Server.dispatch.post(monday, job("Crane operator", "Crane"), 1))
    bo.client.send(Server.member.check_in(monday))
    start_call(eve)
    expect board_for(bo.client).choices?.offered.is_empty() == true

    for (typed, saved) in [("2027-06-30", some(june_30)), ("", none)] {
      desk.click("Edit bo")
      desk.type("Crane expires", typed)
      untick_and_tick(desk)
      desk.click("Save card")
      expect card_of(eve, "bo") == with_crane(saved)
    }

    desk.click("Edit bo")
    desk.type("Crane expires", "2027-06-30")
    desk.click("Crane")
    desk.click("Save card")
    expect card_of(eve, "bo").tickets.is_empty()
    for name in ["cy", "bo"] {
      desk.click("Edit {name}")
      desk.click("Crane")
      expect desk.value("Crane expires") == ""
      desk.click("Cancel")
    }
  })
}
