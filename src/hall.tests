// A small hall for scenes to start from.
import calls { Seen }
import server/scenarios { TestClient }
import ./account { signed_in }
import ./board { Board }
import ./call { card, job, monday }
import ./card as cards { Card }
import ./offers { Choices }
import ./people { invited }
import ./certificates
import ./dispatch
import ./member
import ./roles { Role }
import ./roster

// Every call has this serial until one is discarded.
pub const first_serial: Seen<Int> = Seen.of(0)

// The admin, who is also a dispatcher, once she has listed two certificates and opened Monday's
// call.
pub fn open_hall() -> TestClient {
  dispatcher = signed_in("admin")
  dispatcher.send(Server.certificates.add("Crane"))
  dispatcher.send(Server.certificates.add("Lashing"))
  dispatcher.send(Server.dispatch.open(monday, false))
  dispatcher
}

pub data Docker { client: TestClient, id: Text }

pub fn on_roster(
  dispatcher: TestClient,
  name: Str,
  her_card: Card,
  role: Role = :member,
) -> Docker {
  (client, id) = invited(name, role)
  dispatcher.send(Server.roster.add(id, her_card))
  Docker { client, id }
}

pub data Hall { ann: Docker, bo: Docker, cy: Docker, dee: Docker, eve: TestClient }

// Monday's call has three Labor jobs, and Ann, Bo, Cy and Dee have checked in, with 0, 8, 16 and
// 500 hours. Dee has the role that's given, and Eve is a dispatcher with no card.
pub fn dispatcher_in_line(role: Role = :dispatcher) -> Hall {
  (_, (eve, _)) = (open_hall(), invited("eve", :dispatcher))
  eve.send(Server.dispatch.post(monday, job("Labor"), 3))
  (ann, bo) = (on_roster(eve, "ann", card(1, 0)), on_roster(eve, "bo", card(2, 8)))
  (cy, dee) = (on_roster(eve, "cy", card(3, 16)), on_roster(eve, "dee", card(4, 500), role))
  for docker in [copy ann, copy bo, copy cy, copy dee] {
    docker.client.send(Server.member.check_in(monday))
  }

  Hall { ann, bo, cy, dee, eve }
}

// The record that she's sent, with each entry as in "ann taken_out by dee".
pub fn record_for(client: TestClient) -> List<Text> {
  board_for(client).record.map(it => "{it.member} {it.move.name} by {it.moved_by}")
}

pub fn board_for(client: TestClient) -> Board {
  client.send(Server.board.morning()).board else panic("there's no call to show")
}

// What she would pass on. Someone who isn't up is shown nothing.
pub fn shown_to(client: TestClient) -> Seen<Choices> {
  choices = client.send(Server.board.morning()).board?.choices
  Seen.of(choices else no_choices)
}

pub const no_choices = Choices { offered: [], withheld: [], is_needed: false }
