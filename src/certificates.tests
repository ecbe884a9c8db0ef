import test_tabs { css }
import server/scenarios
import ./account { signed_in }
import ./card { Ticket }
import ./main { play }
import ./people { invited }
import ./roster

with scenarios

test "a dispatcher lists certificates, and ticks them on a card" with test_tabs {
  play(() => {
    (_, admin) = (invited("ann"), signed_in("admin"))
    tab = admin.open_tab("/certificates")
    for name in ["Lashing", " Crane ", "Reefer", "Forklift", "crane"] {
      tab.type("New certificate", name)
      tab.click("Add certificate")
    }

    expect tab.is_visible("Crane is already on the list.")

    // A scene starts on March 1.
    tab.click("Roster")
    tab.click("Add ann to the roster")
    tab.type("Carried hours", "0")
    for name in ["Crane", "Forklift", "Lashing", "Reefer", "Forklift"] { tab.click(name) }
    tab.type("Crane expires", "2027-02-28")
    tab.type("Lashing expires", "2027-03-01")
    tab.type("Reefer expires", "2027-04-01")
    tab.click("Save card")
    expect tab.texts(css(".tickets .badge")) == ["Crane, expired", "Lashing, until Mar 1", "Reefer"]

    tab.click("Certificates")
    tab.click("Remove Forklift")
    expect tab.texts(css("tbody td.numeric")) == ["0", "1", "1", "0", "1", "0"]
    expect admin.send(Server.certificates.list()).map(it => it.name)
      == ["Crane", "Lashing", "Reefer"]
  })
}

test "a card can only have the hall's certificates, which then can't be removed" {
  play(() => {
    ((_, id), admin) = (invited("ann"), signed_in("admin"))
    admin.send(Server.certificates.add("Crane"))
    crane = Ticket { certificate: "Crane" }
    card = Card { seniority: 1, hours: 0, tickets: [crane] }
    misspelled = Card { ..card, tickets: [Ticket { certificate: "crane" }] }
    expect admin.send(Server.roster.add(id, misspelled)) fails e
      and e.message.contains("isn't one of")
    expect admin.send(Server.roster.add(id, Card { ..card, tickets: [crane, crane] })) fails e
      and e.kind is :invalid

    admin.send(Server.roster.add(id, card))
    expect admin.send(Server.certificates.remove("Crane")) fails e
      and e.message == "Crane is on 1 card, so it can't be removed."
  })
}
