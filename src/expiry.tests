// A certificate keeps its expiry date, whatever is ticked and unticked in its card's form.
import calls { Edit }
import test_tabs { BrowserTab, css }
import time { Date }
import server/scenarios { TestClient, wait }
import ./account { sign_in_by_form }
import ./call { card, job, monday }
import ./card as cards { Card, Certificate, Ticket }
import ./dispatch
import ./hall { board_for, Docker, four_in_line, Hall, march, on_roster, open_hall, start_call }
import ./main { play }
import ./member
import ./people { id_of, invited }
import ./roster { card_of }

with scenarios, test_tabs

const february_1 = Date { year: 2027, month: 2, day: 1 }
const june_30 = Date { year: 2027, month: 6, day: 30 }

fn with_crane(expires: Date?) -> Card {
  Card { ..card(2, 8), tickets: [Ticket { certificate: "Crane", expires }] }
}

fn untick_and_tick(desk: BrowserTab) {
  for _ in 0..2 { desk.click("Crane") }
}

test "a certificate that's unticked and ticked again has the date that it had" {
  play(() => {
    (_, (eve, _)) = (open_hall(), invited("eve", :dispatcher))
    (bo, _) = (on_roster(eve, "bo", with_crane(february_1)), on_roster(eve, "cy", card(3, 16)))
    desk = eve.open_tab("/roster")
    desk.click("Edit bo")
    untick_and_tick(desk)
    desk.click("Save card")
    expect desk.texts(css(".tickets .badge")) == ["Crane, expired"]

    eve.send(Server.dispatch.post(monday, job("Crane operator", "Crane"), 1))
    bo.client.send(Server.member.check_in(monday))
    start_call(eve)
    expect board_for(bo.client).choices?.offered.is_empty() == true

    for (typed, saved) in [("2027-06-30", some(june_30)), ("", none)] {
      desk.click("Edit bo")
      desk.type("Crane expires", typed)
      untick_and_tick(desk)
      desk.click("Save card")
      expect card_of(eve, "bo") == with_crane(saved)
    }

    desk.click("Edit bo")
    desk.type("Crane expires", "2027-06-30")
    desk.click("Crane")
    desk.click("Save card")
    expect card_of(eve, "bo").tickets.is_empty()
    for name in ["cy", "bo"] {
      desk.click("Edit {name}")
      desk.click("Crane")
      expect desk.value("Crane expires") == ""
      desk.click("Cancel")
    }
  })
}

test "a certificate is marked from 30 days before it expires, on the roster and for its holder" {
  play(() => {
    Hall { bo, eve, .. } = four_in_line()
    tickets = [
      Ticket { certificate: "Crane", expires: march(31) },
      Ticket { certificate: "Lashing", expires: march(31).plus_days(1) },
    ]
    held = card_of(eve, "bo")
    _ = eve.send(Server.roster.update(bo.id, Edit.of(held, Card { ..held, tickets })))
    for tab in [eve.open_tab("/roster"), bo.client.open_tab("/", browser: "phone")] {
      expect tab.texts(css(".tickets .badge")) == ["Crane, until Mar 31", "Lashing"]
    }
  })
}

data Editing { admin: TestClient, bo: Docker, desk: BrowserTab }

// Eve has Bo's card open, and his Crane has expired.
fn editing_bo() -> Editing {
  (admin, (eve, _)) = (open_hall(), invited("eve", :dispatcher))
  bo = on_roster(admin, "bo", with_crane(february_1))
  desk = eve.open_tab("/roster")
  desk.click("Edit bo")
  Editing { admin, bo, desk }
}

test "a tick brings the date back if it was another dispatcher's save that unticked it" {
  play(() => {
    Editing { admin, bo, desk } = editing_bo()
    _ = admin.send(Server.roster.update(bo.id, Edit.of(with_crane(february_1), card(2, 8))))
    wait(3s)
    desk.click("Crane")
    desk.click("Save card")
    expect card_of(admin, "bo") == with_crane(february_1)
  })
}

test "a date that's brought back doesn't replace one that another saved while it was unticked" {
  play(() => {
    Editing { admin, bo, desk } = editing_bo()
    desk.click("Crane")
    renewal = Edit.of(with_crane(february_1), with_crane(june_30))
    _ = admin.send(Server.roster.update(bo.id, renewal))
    wait(each(0s, 3s))
    desk.click("Crane")
    desk.click("Save card")
    expect desk.has_text(css("dialog"), "has changed")
    expect card_of(admin, "bo") == with_crane(june_30)
  })
}

test "a tick brings the date back after she has had to sign in again" {
  play(() => {
    Editing { admin, desk, .. } = editing_bo()
    desk.click("Crane")
    for is_disabled in [true, false] {
      _ = admin.send(Server.people.set_disabled(id_of(admin, "eve"), is_disabled))
    }

    wait(5s)
    sign_in_by_form(desk, "eve", "a-password")
    desk.click("Crane")
    expect desk.value("Crane expires") == "2027-02-01"
  })
}

test "a date that's half typed doesn't come back as none" {
  play(() => {
    Editing { admin, desk, .. } = editing_bo()
    desk.press_in("Crane expires", "backspace")
    untick_and_tick(desk)
    desk.click("Save card")
    expect desk.is_visible("Enter a date.") and card_of(admin, "bo") == with_crane(february_1)
  })
}

// ## Anything, in any order

type Act = click | type_date(Day) | empty_date | save | cancel
type Day = Int where 1 <= it <= 28

data Step { act: Act, is_crane: Bool, is_bos: Bool }

// What a form has for one certificate. Unticking it doesn't change the date.
data Tickbox { is_ticked: Bool, date: Date? }

const certificates: List<Certificate> = ["Crane", "Lashing"]

fn boxes_of(held: Card) -> List<Tickbox> {
  certificates.map(name => Tickbox {
    is_ticked: held.lists(name),
    date: held.tickets.first_where(it => it.certificate == name)?.expires,
  })
}

test "a date only changes by being edited, and never comes from another card" (steps: [Step; 16]) {
  set_time_limit(5m)
  play(() => {
    admin = open_hall()
    _ = on_roster(admin, "bo", with_crane(february_1))
    lashing = Ticket { certificate: "Lashing", expires: june_30 }
    _ = on_roster(admin, "cy", Card { ..card(3, 16), tickets: [lashing] })
    desk = admin.open_tab("/roster")
    var name = "bo", saved = boxes_of(card_of(admin, name)), boxes = copy saved
    desk.click("Edit bo")
    for step in steps {
      at = if step.is_crane { 0 } else { 1 }
      match step.act {
        :click => {
          desk.click(certificates[at])
          boxes[at].is_ticked = not boxes[at].is_ticked
        }
        :type_date(day) if boxes[at].is_ticked => {
          desk.type("{certificates[at]} expires", "{march(day)}")
          boxes[at].date = march(day)
        }
        :empty_date if boxes[at].is_ticked => {
          desk.type("{certificates[at]} expires", "")
          boxes[at].date = none
        }
        :type_date(_) | :empty_date => {}
        :save | :cancel => {
          desk.click(if step.act is :save { "Save card" } else { "Cancel" })
          if step.act is :save {
            saved =
              boxes.map(box => if box.is_ticked { box } else { Tickbox { ..box, date: none } })
          }

          expect boxes_of(card_of(admin, name)) == saved
          name = if step.is_bos { "bo" } else { "cy" }
          saved = boxes_of(card_of(admin, name))
          boxes = copy saved
          desk.click("Edit {name}")
        }
      }

      for place, box in boxes {
        expect desk.is_checked(certificates[place]) == box.is_ticked
        if box.is_ticked {
          expect Date.parse(desk.value("{certificates[place]} expires")) == box.date
        }
      }
    }
  })
}
