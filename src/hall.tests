// The halls that scenes start from, and the steps that many of them take.
import calls { Seen }
import time { Date }
import server/scenarios { TestClient }
import ./account { signed_in }
import ./board { Board }
import ./call { card, job, monday }
import ./card as cards { Card, Ticket }
import ./offers { Choices }
import ./people { invited }
import ./certificates
import ./dispatch
import ./history
import ./job as jobs { Length }
import ./member
import ./roles { Role }
import ./roster

// Every call has this serial until one is discarded.
pub const first_serial: Seen<Int> = Seen.of(0)

pub const turn_warning = "This costs you your own turn."

pub fn march(day: Int) -> Date { monday.plus_days(day - 1) else never }

// ## Halls to start from

// The admin, who is also a dispatcher, once she has listed two certificates and opened Monday's
// call.
pub fn open_hall() -> TestClient {
  dispatcher = signed_in("admin")
  dispatcher.send(Server.certificates.add("Crane"))
  dispatcher.send(Server.certificates.add("Lashing"))
  dispatcher.send(Server.dispatch.open(monday, false))
  dispatcher
}

pub data Docker { client: TestClient, id: Text }

pub fn on_roster(
  dispatcher: TestClient,
  name: Str,
  her_card: Card,
  role: Role = :member,
) -> Docker {
  (client, id) = invited(name, role)
  dispatcher.send(Server.roster.add(id, her_card))
  Docker { client, id }
}

pub data Hall { ann: Docker, bo: Docker, cy: Docker, dee: Docker, eve: TestClient }

// Every Hall begins with these people. Ann, Bo, Cy and Dee carry 0, 4, 10 and 20 hours, and hold no
// certificates. Dee and Eve are dispatchers, and Eve has no card. Monday's call is open and empty.
pub fn four_members(dees_role: Role = :dispatcher) -> Hall {
  (_, (eve, _)) = (open_hall(), invited("eve", :dispatcher))
  (ann, bo) = (on_roster(eve, "ann", card(1, 0)), on_roster(eve, "bo", card(2, 4)))
  (cy, dee) = (on_roster(eve, "cy", card(3, 10)), on_roster(eve, "dee", card(4, 20), dees_role))
  Hall { ann, bo, cy, dee, eve }
}

// Monday's call has three Labor jobs, and all four have checked in.
pub fn four_in_line(dees_role: Role = :dispatcher) -> Hall {
  hall = four_members(dees_role)
  hall.eve.send(Server.dispatch.post(monday, job("Labor"), 3))
  check_in_all(monday, [copy hall.ann, copy hall.bo, copy hall.cy, copy hall.dee])
  hall
}

// In Monday's call, which is closed, Ann took 12 hours of Labor, Bo took 6, and Cy wasn't reached.
pub fn after_monday() -> Hall {
  hall = four_members()
  for length in [12, 6] {
    hall.eve.send(Server.dispatch.post(monday, job("Labor", length: Length(length)), 1))
  }

  run_monday(hall)
  hall
}

pub fn run_monday(hall: Hall) {
  check_in_all(monday, [copy hall.ann, copy hall.bo, copy hall.cy])
  start_call(hall.eve)
  for docker in [copy hall.ann, copy hall.bo] { take_first_offer(docker.client) }
  close_call(hall.eve)
}

pub data Trades { dispatcher: TestClient, cora: Docker, gus: Docker, lars: Docker }

// Monday's call has started, and jobs 1 to 3 are Labor, Crane and Lashing. Cora is up, and only she
// can run the crane, but her lashing certificate has expired. Gus is next, and can only do general
// work. Lars is last, and only he can lash.
pub fn three_trades() -> Trades {
  dispatcher = open_hall()
  tickets = [
    Ticket { certificate: "Crane" },
    Ticket { certificate: "Lashing", expires: monday.plus_days(-1) },
  ]
  cora = on_roster(dispatcher, "cora", Card { seniority: 9, hours: 0, tickets })
  gus = on_roster(dispatcher, "gus", card(2, 8))
  lars = on_roster(dispatcher, "lars", card(3, 8, ["Lashing"]))
  for posted in [job("Labor"), job("Crane operator", "Crane"), job("Lasher", "Lashing")] {
    dispatcher.send(Server.dispatch.post(monday, posted, 1))
  }

  check_in_all(monday, [copy lars, copy cora, copy gus])
  start_call(dispatcher)
  Trades { dispatcher, cora, gus, lars }
}

// ## Steps

// Opens a call that has one job, of 8 hours, and these members check in.
pub fn open_with(dispatcher: TestClient, date: Date, dockers: [Docker]) {
  dispatcher.send(Server.dispatch.open(date, false))
  dispatcher.send(Server.dispatch.post(date, job("Labor"), 1))
  check_in_all(date, dockers)
}

pub fn check_in_all(date: Date, dockers: [Docker]) {
  for docker in dockers { docker.client.send(Server.member.check_in(date)) }
}

pub fn start_call(dispatcher: TestClient) {
  progress = board_for(dispatcher).progress
  dispatcher.send(Server.dispatch.start(progress.date, Seen.of(progress.serial)))
}

pub fn take_first_offer(client: TestClient) {
  job_id = shown_to(client).value.offered[0].open_ids[0]
  client.send(Server.member.pick(board_for(client).progress.date, job_id))
}

pub fn pass_turn(client: TestClient) {
  client.send(Server.member.pass(board_for(client).progress.date, shown_to(client)))
}

pub fn close_call(dispatcher: TestClient) {
  dispatcher.send(Server.dispatch.close(Seen.of(board_for(dispatcher).progress)))
}

pub fn discard_call(dispatcher: TestClient, gives_up_turn: Bool = false) {
  seen = Seen.of(board_for(dispatcher).progress)
  dispatcher.send(Server.dispatch.discard(seen, gives_up_turn: gives_up_turn))
}

// ## What someone is sent

// The line in order, with each place as in "ann 12.00".
pub fn line_on(client: TestClient, date: Date) -> List<Text> {
  client.send(Server.history.one(date)).line.map(place => "{place.name} {place.hours}")
}

// The record that she's sent, with each entry as in "ann taken_out by dee".
pub fn record_for(client: TestClient) -> List<Text> {
  board_for(client).record.map(it => "{it.member} {it.move.name} by {it.moved_by}")
}

pub fn board_for(client: TestClient) -> Board {
  client.send(Server.board.morning()).board else panic("there's no call to show")
}

// What she would pass on. Someone who isn't up is shown nothing.
pub fn shown_to(client: TestClient) -> Seen<Choices> {
  choices = client.send(Server.board.morning()).board?.choices
  Seen.of(choices else no_choices)
}

pub const no_choices = Choices { offered: [], withheld: [], is_needed: false }
