// A small hall for scenes to start from.
import calls { Seen }
import server/scenarios { TestClient }
import ./account { signed_in }
import ./board { Board }
import ./call { job, monday }
import ./card { Card }
import ./offers { Choices }
import ./people { invited }
import ./certificates
import ./dispatch
import ./roster

// The admin, who is also a dispatcher, once she has listed two certificates and opened Monday's
// call.
pub fn open_hall() -> TestClient {
  dispatcher = signed_in("admin")
  dispatcher.send(Server.certificates.add("Crane"))
  dispatcher.send(Server.certificates.add("Lashing"))
  dispatcher.send(Server.dispatch.open(monday, false))
  dispatcher
}

pub data Docker { client: TestClient, id: Text }

pub fn on_roster(dispatcher: TestClient, name: Str, card: Card) -> Docker {
  (client, id) = invited(name)
  dispatcher.send(Server.roster.add(id, card))
  Docker { client, id }
}

pub fn board_for(client: TestClient) -> Board {
  client.send(Server.board.morning()).board else panic("there's no call to show")
}

// What she would pass on. Someone who isn't up is shown nothing.
pub fn shown_to(client: TestClient) -> Seen<Choices> {
  choices = client.send(Server.board.morning()).board?.choices
  Seen.of(choices else no_choices)
}

pub const no_choices = Choices { offered: [], withheld: [], is_needed: false }
