// A small hall for scenes to start from.
import calls { Seen }
import time { Date }
import server/scenarios { TestClient }
import ./account { signed_in }
import ./board { Board }
import ./call { card, job, monday }
import ./card as cards { Card }
import ./offers { Choices }
import ./people { invited }
import ./certificates
import ./dispatch
import ./history
import ./job as jobs { Length }
import ./member
import ./roles { Role }
import ./roster

// Every call has this serial until one is discarded.
pub const first_serial: Seen<Int> = Seen.of(0)

// The admin, who is also a dispatcher, once she has listed two certificates and opened Monday's
// call.
pub fn open_hall() -> TestClient {
  dispatcher = signed_in("admin")
  dispatcher.send(Server.certificates.add("Crane"))
  dispatcher.send(Server.certificates.add("Lashing"))
  dispatcher.send(Server.dispatch.open(monday, false))
  dispatcher
}

pub data Docker { client: TestClient, id: Text }

pub fn on_roster(
  dispatcher: TestClient,
  name: Str,
  her_card: Card,
  role: Role = :member,
) -> Docker {
  (client, id) = invited(name, role)
  dispatcher.send(Server.roster.add(id, her_card))
  Docker { client, id }
}

pub data Hall { ann: Docker, bo: Docker, cy: Docker, dee: Docker, eve: TestClient }

// Monday's call has three Labor jobs, and Ann, Bo, Cy and Dee have checked in, with 0, 8, 16 and
// 500 hours. Dee has the role that's given, and Eve is a dispatcher with no card.
pub fn dispatcher_in_line(role: Role = :dispatcher) -> Hall {
  (_, (eve, _)) = (open_hall(), invited("eve", :dispatcher))
  eve.send(Server.dispatch.post(monday, job("Labor"), 3))
  (ann, bo) = (on_roster(eve, "ann", card(1, 0)), on_roster(eve, "bo", card(2, 8)))
  (cy, dee) = (on_roster(eve, "cy", card(3, 16)), on_roster(eve, "dee", card(4, 500), role))
  for docker in [copy ann, copy bo, copy cy, copy dee] {
    docker.client.send(Server.member.check_in(monday))
  }

  Hall { ann, bo, cy, dee, eve }
}

pub fn march(day: Int) -> Date { monday.plus_days(day - 1) else never }

// Ann, Bo, Cy and Dee carry 0, 4, 10 and 20 hours. Dee is a dispatcher, and Eve is an admin with no
// card. In Monday's call, which is closed, Ann took 12 hours of Labor, Bo took 6, and Cy wasn't
// reached.
pub fn after_monday() -> Hall {
  hall = four_members()
  for length in [12, 6] {
    hall.eve.send(Server.dispatch.post(monday, job("Labor", length: Length(length)), 1))
  }

  run_monday(hall)
  hall
}

// The same people, while Monday's call is open and empty.
pub fn four_members() -> Hall {
  (_, (eve, _)) = (open_hall(), invited("eve", :admin))
  (ann, bo) = (on_roster(eve, "ann", card(1, 0)), on_roster(eve, "bo", card(2, 4)))
  (cy, dee) = (on_roster(eve, "cy", card(3, 10)), on_roster(eve, "dee", card(4, 20), :dispatcher))
  Hall { ann, bo, cy, dee, eve }
}

pub fn run_monday(hall: Hall) {
  check_in_all(monday, [copy hall.ann, copy hall.bo, copy hall.cy])
  start_call(hall.eve)
  for docker in [copy hall.ann, copy hall.bo] { take_first_offer(docker.client) }
  close_call(hall.eve)
}

// Opens a call that has one job, of 8 hours, and these members check in.
pub fn open_with(dispatcher: TestClient, date: Date, dockers: [Docker]) {
  dispatcher.send(Server.dispatch.open(date, false))
  dispatcher.send(Server.dispatch.post(date, job("Labor"), 1))
  check_in_all(date, dockers)
}

pub fn check_in_all(date: Date, dockers: [Docker]) {
  for docker in dockers { docker.client.send(Server.member.check_in(date)) }
}

pub fn start_call(dispatcher: TestClient) {
  progress = board_for(dispatcher).progress
  dispatcher.send(Server.dispatch.start(progress.date, Seen.of(progress.serial)))
}

pub fn take_first_offer(client: TestClient) {
  job_id = shown_to(client).value.offered[0].open_ids[0]
  client.send(Server.member.pick(board_for(client).progress.date, job_id))
}

pub fn close_call(dispatcher: TestClient) {
  dispatcher.send(Server.dispatch.close(Seen.of(board_for(dispatcher).progress)))
}

// The line in order, with each place as in "ann 12.00".
pub fn line_on(client: TestClient, date: Date) -> List<Text> {
  client.send(Server.history.one(date)).line.map(place => "{place.name} {place.hours}")
}

// The record that she's sent, with each entry as in "ann taken_out by dee".
pub fn record_for(client: TestClient) -> List<Text> {
  board_for(client).record.map(it => "{it.member} {it.move.name} by {it.moved_by}")
}

pub fn board_for(client: TestClient) -> Board {
  client.send(Server.board.morning()).board else panic("there's no call to show")
}

// What she would pass on. Someone who isn't up is shown nothing.
pub fn shown_to(client: TestClient) -> Seen<Choices> {
  choices = client.send(Server.board.morning()).board?.choices
  Seen.of(choices else no_choices)
}

pub const no_choices = Choices { offered: [], withheld: [], is_needed: false }
