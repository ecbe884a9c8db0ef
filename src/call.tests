import time { TimeOfDay }
import ./card { Certificate, Ticket }
import ./job { Title }

pub const monday = Date { year: 2027, month: 3, day: 1 }

pub fn card(seniority: Seniority, hours: Hours, held: List<Certificate> = []) -> Card {
  Card { seniority, hours, tickets: held.map(certificate => Ticket { certificate }) }
}

pub fn job(title: Title, needs: Certificate? = none) -> Job {
  Job { title, place: "Berth 4", starts: TimeOfDay { hour: 8, minute: 0, second: 0, ms: 0 }, needs }
}

// The jobs' ids count from 1.
pub fn started(jobs: [Job], members: [(Text, Card)]) -> Call {
  var call = Call(monday)
  for posted in jobs { call.post(posted) }
  for (name, her_card) in members { call.check_in(name, her_card) }
  call.start()
  call
}

test "the fewest hours go first, and seniority settles a tie" {
  var call = started(
    [job("Labor")],
    [("ann", card(1, 8.25)), ("bo", card(30, 8)), ("cy", card(4, 8)), ("di", card(99, 0))],
  )

  for name in ["di", "cy", "bo", "ann"] {
    expect call.turn() == name
    call.take_out(name)
  }

  expect call.turn() is none
}

test "a call needs a job and a member, and has no turns until it starts" {
  var call = Call(monday)
  expect call.start() fails e and e.message.contains("Post a job")
  call.post(job("Labor"))
  expect call.start() fails e and e.message.contains("Nobody has checked in")
  call.check_in("ann", card(1, 0))
  expect call.turn() is none
}

test "a change of hours moves a member until the call starts, and not after" {
  var call = Call(monday)
  call.post(job("Labor"))
  call.check_in("ann", card(1, 10))
  call.check_in("bo", card(2, 20))
  call.update_card("bo", card(2, 5))
  call.start()
  call.update_card("ann", card(1, 0, ["Crane"]))
  expect call.turn() == "bo" and call.line["ann"].certificates == ["Crane"]

  // Nor does being skipped and put back move her.
  call.take_out("ann")
  call.check_in("ann", card(1, 0))
  expect call.turn() == "bo" and call.line["ann"].certificates == []
}

test "a certificate counts through the day that it expires" {
  tickets = [
    Ticket { certificate: "Crane", expires: monday.plus_days(-1) },
    Ticket { certificate: "Lashing", expires: monday },
    Ticket { certificate: "Reefer" },
  ]

  call = started([job("Labor")], [("ann", Card { seniority: 1, hours: 0, tickets })])
  expect call.line["ann"].certificates == ["Lashing", "Reefer"]
}

test "a withdrawn job's id isn't used again, and the board has a limit" {
  var call = Call(monday)
  call.post(job("Labor"))
  call.withdraw(1)
  for _ in 0..500 { call.post(job("Labor")) }
  expect call.withdraw(1) fails e and e.message.contains("already been withdrawn")
  expect call.post(job("Labor")) fails e and e.message.contains("at most 500")
}
