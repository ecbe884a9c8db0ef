import calls { Edit }
import test_tabs { css }
import server/scenarios
import ./account { signed_in }
import ./call { card, job, monday }
import ./card as cards { Ticket }
import ./dispatch
import ./hall { board_for, close_call, four_in_line, Hall, march, start_call, take_first_offer }
import ./main { play }
import ./people { invited }
import ./roster
import ./statement

with scenarios

test "a dispatcher lists certificates, and ticks them on a card" with test_tabs {
  play(() => {
    (_, admin) = (invited("ann"), signed_in("admin"))
    tab = admin.open_tab("/certificates")
    for name in ["Lashing", " Crane ", "Reefer", "Forklift", "crane"] {
      tab.type("New certificate", name)
      tab.click("Add certificate")
    }

    expect tab.is_visible("Crane is already on the list.")

    // A scene starts on March 1.
    tab.click("Roster")
    tab.click("Add ann to the roster")
    tab.type("Carried hours", "0")
    for name in ["Crane", "Forklift", "Lashing", "Reefer", "Forklift"] { tab.click(name) }
    tab.type("Crane expires", "2027-02-28")
    tab.type("Lashing expires", "2027-03-01")
    tab.type("Reefer expires", "2027-04-01")
    tab.click("Save card")
    expect tab.texts(css(".tickets .badge")) == ["Crane, expired", "Lashing, until Mar 1", "Reefer"]

    tab.click("Certificates")
    tab.click("Remove Forklift")
    expect tab.texts(css("tbody td.numeric")) == ["0", "1", "1", "0", "1", "0"]
    expect admin.send(Server.certificates.list()).map(it => it.name)
      == ["Crane", "Lashing", "Reefer"]
  })
}

test "a card can only have the hall's certificates, which then can't be removed" {
  play(() => {
    ((_, id), admin) = (invited("ann"), signed_in("admin"))
    admin.send(Server.certificates.add("Crane"))
    crane = Ticket { certificate: "Crane" }
    held = Card { seniority: 1, hours: 0, tickets: [crane] }
    misspelled = Card { ..held, tickets: [Ticket { certificate: "crane" }] }
    expect admin.send(Server.roster.add(id, misspelled)) fails e
      and e.message.contains("isn't one of")
    expect admin.send(Server.roster.add(id, Card { ..held, tickets: [crane, crane] })) fails e
      and e.kind is :invalid

    admin.send(Server.roster.add(id, held))
    expect admin.send(Server.certificates.remove("Crane")) fails e
      and e.message == "Crane is on 1 card, so it can't be removed."
  })
}

// The jobs are Labor, Crane and Lasher. Ann is up, and only she holds Crane and Lashing.
fn ann_holds_both() -> Hall {
  hall = four_in_line()
  Hall { ann, eve, .. } = hall
  _ = eve.send(Server.roster.update(ann.id, Edit.of(card(1, 0), card(1, 0, ["Crane", "Lashing"]))))
  eve.send(Server.dispatch.withdraw(monday, [2, 3]))
  for posted in [job("Crane", "Crane"), job("Lasher", "Lashing")] {
    eve.send(Server.dispatch.post(monday, posted, 1))
  }

  start_call(eve)
  hall
}

test "a member who is needed for either of two trades is told both" with test_tabs {
  play(() => {
    phone = ann_holds_both().ann.client.open_tab("/")
    expect phone.texts(css(".offered h3")) == ["Crane", "Lasher"]
    expect phone.texts(css(".withheld h3")) == ["Labor"]
    expect phone.texts(css(".reason")) == [
      "If you took this, one fewer job could be filled today. You're needed for Crane or Lashing work.",
    ]
  })
}

test "a job that she took outlasts its certificate, but isn't repeated without it" with test_tabs {
  play(() => {
    Hall { ann, eve, .. } = ann_holds_both()
    take_first_offer(ann.client)
    without_crane = Edit.of(card(1, 0, ["Crane", "Lashing"]), card(1, 0, ["Lashing"]))
    _ = eve.send(Server.roster.update(ann.id, without_crane))
    expect ann.client.send(Server.statement.own()).jobs
        .map(it => "{it.job.title} {it.credit.hours}")
      == ["Crane 8.00"]

    close_call(eve)
    eve.send(Server.certificates.remove("Crane"))
    eve.send(Server.dispatch.open(march(2), true))
    expect board_for(eve).gangs.map(gang => "{gang.open_ids.size} {gang.job.title}")
      == ["1 Labor", "1 Lasher"]
    history = eve.open_tab("/calls/2027-03-01")
    expect history.texts(css(".done strong")) == ["ann"]
      and history.texts(css(".done .badge")) == ["Crane (8 h)"]
  })
}
