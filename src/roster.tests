import test_tabs { css }
import server/scenarios { TestClient }
import ./account { joined, signed_in }
import ./main { play }
import ./people { invited }

with scenarios

pub fn card_of(dispatcher: TestClient, name: Str) -> Card {
  members = dispatcher.send(Server.roster.list()).members
  copy (members.first_where(member => member.name == name) else panic("not on the roster")).card
}

pub fn asked_of(dispatcher: TestClient) -> Seen<Clearing> {
  Seen.of(dispatcher.send(Server.roster.to_clear()))
}

// She is asked, and agrees at once. Returns how many cards were cleared.
pub fn clear(dispatcher: TestClient) -> Int {
  dispatcher.send(Server.roster.clear_hours(asked_of(dispatcher)))
}

test "a dispatcher adds someone who has joined, corrects her hours and takes her off"
    with test_tabs {
  play(() => {
    (_, admin) = (joined("Ann"), signed_in("admin"))
    tab = admin.open_tab("/roster")
    tab.click("Add Ann to the roster")
    expect tab.value("Seniority number") == "1"
    tab.type("Carried hours", "1000")
    tab.click("Save card")
    expect tab.is_visible("Enter hours from 0 to 999.99.")
    tab.type("Carried hours", "37.5")
    tab.click("Save card")
    expect card_of(admin, "Ann").hours == 37.5 and not tab.is_visible("Waiting for a card")

    tab.type("Hours for Ann", "8")
    tab.click("Save hours for Ann")
    expect card_of(admin, "Ann").hours == 8

    tab.click("Edit Ann")
    tab.click("Take off the roster")
    tab.click("Take off")
    expect tab.is_visible("Waiting for a card") and tab.count(css("dialog")) == 0
  })
}

test "two members can't share a seniority number" with test_tabs {
  play(() => {
    ((_, ann_id), _, admin) = (invited("ann"), invited("bo"), signed_in("admin"))
    admin.send(Server.roster.add(ann_id, Card { seniority: 7, hours: 0 }))
    admin.send(Server.roster.add(invited("cy").1, Card { seniority: 3, hours: 0 }))
    tab = admin.open_tab("/roster")
    expect tab.texts(css("tbody strong")) == ["cy", "ann"]
    tab.click("Add bo to the roster")
    expect tab.value("Seniority number") == "8"
    tab.type("Seniority number", "7")
    tab.type("Carried hours", "0")
    tab.click("Save card")
    expect tab.is_visible("ann already has number 7.")
  })
}

test "a dispatcher can't record her own card, and a member can't record any" {
  play(() => {
    ((dee, dee_id), (ann, ann_id)) = (invited("dee", :dispatcher), invited("ann"))
    card = Card { seniority: 1, hours: 0 }
    expect dee.send(Server.roster.add(dee_id, card)) fails e and e.message.contains("your own card")
    expect ann.send(Server.roster.add(each(ann_id, dee_id), card)) fails e and e.kind is :forbidden
    signed_in("admin").send(Server.roster.add(dee_id, card))
    expect dee.send(Server.roster.set_hours(dee_id, Edit.of(card.hours, card.hours))) fails e
      and e.kind is :forbidden
  })
}

test "a screen that's out of date doesn't overwrite another dispatcher's hours" {
  play(() => {
    ((dee, _), (_, ann_id), admin) =
      (invited("dee", :dispatcher), invited("ann"), signed_in("admin"))
    seen = Card { seniority: 1, hours: 10 }
    admin.send(Server.roster.add(ann_id, seen))
    _ = admin.send(Server.roster.set_hours(ann_id, Edit<Carried>.of(10, 18)))
    expect dee.send(Server.roster.set_hours(ann_id, Edit<Carried>.of(10, 12))) fails _
    expect dee.send(Server.roster.add(ann_id, seen)) fails e and e.message.contains("already on")
    expect dee.send(Server.roster.remove(ann_id, Seen.of(seen))) fails _
    expect card_of(dee, "ann").hours == 18
  })
}

test "withdrawing an invitation removes the card, and frees its number" {
  play(() => {
    ((_, bo_id), admin) = (invited("bo"), signed_in("admin"))
    admin.send(Server.people.invite("ann", "ann@example.com", :member))
    (ann_id, first) = (people.id_of(admin, "ann"), Card { seniority: 1, hours: 0 })
    admin.send(Server.roster.add(ann_id, first))
    expect admin.send(Server.roster.list()).members.map(member => member.can_sign_in) == [false]
    admin.send(Server.people.withdraw(ann_id))
    admin.send(Server.roster.add(bo_id, first))
  })
}
