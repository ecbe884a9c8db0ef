import time { TimeOfDay }
import ./card { Carried, Certificate, Ticket }
import ./job { Length, Title }
import ./matching { most_by_trying_all, Need, Trade }

pub const monday = Date { year: 2027, month: 3, day: 1 }

// A change by a dispatcher who isn't in line.
pub const by_dee = Stamp { user_id: "dee", at: Moment.epoch() }

pub fn card(seniority: Seniority, hours: Carried, held: List<Certificate> = []) -> Card {
  Card { seniority, hours, tickets: held.map(certificate => Ticket { certificate }) }
}

pub fn job(title: Title, needs: Certificate? = none, length: Length? = 8) -> Job {
  starts = TimeOfDay { hour: 8, minute: 0, second: 0, ms: 0 }
  Job { title, place: "Berth 4", starts, needs, length }
}

// The jobs' ids count from 1.
pub fn started(jobs: [Job], members: [(Text, Card)]) -> Call {
  var call = Call(monday)
  for posted in jobs { call.post(posted, poster: "dee") }
  for (name, her_card) in members { call.check_in(name, her_card, by_dee) }
  call.start()
  call
}

// A pick that skips the turn and the count, for trying the rules that would stop it being saved.
pub fn forced_pick(call: Call, member: Str, job_id: Int) -> Call {
  require call.stage is :calling and call.is_waiting(member) and not call.is_taken(job_id)
  require call.jobs.get(job_id) is some(open) and can_do(call.line[member].certificates, open.needs)

  call.with_status(member, :took(job_id))
}

// The same call with another record, for trying the rules that would stop that being saved.
pub fn with_record(call: Call, record: List<LineChange>) -> Call {
  require every change in record {
    not change.is_taken_out_by_another() or not call.is_waiting(change.stamp.user_id)
  }

  Call { ..call, line_record: record }
}

// The same, with another list of those who have posted a job after a pass.
pub fn with_late_posters(call: Call, posters: List<Text>) -> Call {
  require every poster in posters { not call.is_waiting(poster) }

  Call { ..call, late_posters: Set.of(posters) }
}

test "the fewest hours go first, and seniority settles a tie" {
  var call = started(
    [job("Labor")],
    [("ann", card(1, 8.25)), ("bo", card(30, 8)), ("cy", card(4, 8)), ("di", card(99, 0))],
  )

  for name in ["di", "cy", "bo", "ann"] {
    expect call.turn() == name
    call.take_out(name, by_dee)
  }

  expect call.turn() is none
}

test "a call needs a job and a member, and has no turns until it starts" {
  var call = Call(monday)
  expect call.start() fails e and e.message.contains("Post a job")
  call.post(job("Labor"), poster: "dee")
  expect call.start() fails e and e.message.contains("Nobody has checked in")
  call.check_in("ann", card(1, 0), by_dee)
  expect call.turn() is none
}

test "a change of hours moves a member until the call starts, and not after" {
  var call = Call(monday)
  call.post(job("Labor"), poster: "dee")
  call.check_in("ann", card(1, 10), by_dee)
  call.check_in("bo", card(2, 20), by_dee)
  call.update_card("bo", card(2, 5))
  call.start()
  call.update_card("ann", card(1, 0, ["Crane"]))
  expect call.turn() == "bo" and call.line["ann"].certificates == ["Crane"]

  // Nor does being skipped and put back move her.
  call.take_out("ann", by_dee)
  call.check_in("ann", card(1, 0), by_dee)
  expect call.turn() == "bo" and call.line["ann"].certificates == []
}

test "a certificate counts through the day that it expires" {
  tickets = [
    Ticket { certificate: "Crane", expires: monday.plus_days(-1) },
    Ticket { certificate: "Lashing", expires: monday },
    Ticket { certificate: "Reefer" },
  ]

  call = started([job("Labor")], [("ann", Card { seniority: 1, hours: 0, tickets })])
  expect call.line["ann"].certificates == ["Lashing", "Reefer"]
}

test "a withdrawn job's id isn't used again, and the board has a limit" {
  var call = Call(monday)
  call.post(job("Labor"), poster: "dee")
  call.withdraw(1)
  for _ in 0..500 { call.post(job("Labor"), poster: "dee") }
  expect call.withdraw(1) fails e and e.message.contains("already been withdrawn")
  expect call.post(job("Labor"), poster: "dee") fails e and e.message.contains("at most 500")
}

test "the record has who was taken out by another, and each move after the start" {
  by_ann = Stamp { user_id: "ann", at: Moment.epoch() + 1m }
  var call = Call(monday)
  call.post(job("Labor"), poster: "dee")
  for stamp in [by_ann, by_dee] {
    call.check_in("ann", card(1, 0), stamp)
    for _ in 0..2 { call.take_out("ann", stamp) }
  }

  call.check_in("bo", card(2, 0), by_dee)
  call.start()
  for _ in 0..2 { call.check_in("ann", card(1, 0), by_dee) }
  for _ in 0..2 { call.take_out("ann", by_ann) }
  for _ in 0..2 { call.check_in("ann", card(1, 0), by_ann) }
  call.pass("ann")
  call.pick("bo", 1)
  expect call.line_record == [
    LineChange { member: "ann", move: :taken_out, stamp: by_dee },
    LineChange { member: "ann", move: :added_late, stamp: by_dee },
    LineChange { member: "ann", move: :taken_out, stamp: by_ann },
    LineChange { member: "ann", move: :put_back, stamp: by_ann },
  ]
}

// ## Turns

test "the only crane operator isn't offered a job that someone behind her can do" {
  var call = started(
    [job("Labor"), job("Crane", "Crane"), job("Lashing", "Lashing")],
    [("ann", card(1, 0, ["Crane"])), ("bo", card(2, 5))],
  )

  expect [1, 2, 3, 4].map(id => call.verdict("ann", id))
    == [:lowers_total, :offered, :uncertified, :unavailable]
  expect call.pick("ann", 1) fails e and e.message.contains("one fewer could be filled")
  expect call.pick("bo", 1) fails e and e.message == "It isn't your turn."
  call.pick("ann", 2)
  expect call.pick("ann", 1) fails e and e.message == "You already have a job."
  expect call.pick("bo", 2) fails e and e.message.contains("no longer open")
  expect call.withdraw(2) fails _
  expect call.take_out("ann", by_dee) fails _
}

test "whoever can't take a turn is told why" {
  var call = started(
    [job("Labor")],
    [("ann", card(1, 0)), ("bo", card(2, 0)), ("cy", card(3, 0)), ("di", card(4, 0))],
  )

  call.pass("ann")
  call.take_out("bo", by_dee)
  call.pick("cy", 1)
  for (name, words) in [
    ("ann", "You've already passed."),
    ("bo", "You were skipped."),
    ("cy", "You already have a job."),
    ("di", "Every job has been taken."),
    ("ed", "You aren't checked in."),
  ] {
    expect call.pass(name) fails e and e.message.starts_with(words)
  }
}

test "a job is withheld when no one certificate is short, but a pair of them is" {
  // Bo is the spare for both trades, and he can't do both.
  call = started(
    [job("Labor"), job("Crane", "Crane"), job("Lashing", "Lashing")],
    [("ann", card(1, 0, ["Crane"])), ("bo", card(2, 5, ["Crane", "Lashing"])), ("cy", card(3, 9))],
  )

  expect call.verdict("ann", 1) is :lowers_total and call.verdict("ann", 2) is :offered
}

test "on a short-handed day, the specialist job comes first" {
  call = started([job("Labor"), job("Crane", "Crane")], [("ann", card(1, 0, ["Crane"]))])
  expect call.verdict("ann", 1) is :lowers_specialist and call.verdict("ann", 2) is :offered
}

test "a member chooses freely while there's another who can cover, and not once he has left" {
  var call = started(
    [job("Labor"), job("Crane", "Crane")],
    [("ann", card(1, 0, ["Crane"])), ("bo", card(2, 5)), ("cy", card(3, 9, ["Crane"]))],
  )

  expect call.verdict("ann", 1) is :offered and not call.is_needed("ann")
  call.take_out("cy", by_dee)
  expect call.verdict("ann", 1) is :lowers_total and call.is_needed("ann")
  call.pass("ann")
  expect call.turn() == "bo" and call.fillable() == Fillable { total: 1, specialist: 0 }
}

data Hand { trades: (Trade?, Trade?), hours: u8, choice: u8, passes: u8 }

// The jobs that these members could fill at best, and the specialist ones, found the slow way.
fn best(crew: [Held], needs: [Need]) -> (Int, Int) {
  (most_by_trying_all(crew, needs), most_by_trying_all(crew, needs.filter(it => it is not none)))
}

// This keeps its own list of who is waiting and what's open, and asks the call for neither.
test "a whole call offers just the picks that lose no job, and always offers something" (
  hands: [Hand; 5],
  trades: [Trade?; 6],
  job_count: u8,
) {
  var open = Map<Int, Need>(), waiting = List<(Int, Int, Held)>(), call = Call(monday)
  for at, trade in trades[..1 + job_count % 6] {
    needs = trade.map(it => Certificate(it.name))
    open[at + 1] = needs
    call.post(job("Work", needs), poster: "dee")
  }

  for at, hand in hands {
    held = [hand.trades.0, hand.trades.1].filter_map(trade => trade.map(it => Certificate(it.name)))
    waiting.push((Int(hand.hours % 3), at, held))
    call.check_in("{at}", card(Seniority(at + 1), Carried.units(Int(hand.hours % 3)), held), by_dee)
  }

  call.start()
  waiting.sort_by(member => (member.0, member.1))
  for place, (_, at, held) in waiting {
    if open.is_empty() { break }
    expect call.turn() == "{at}"
    (total, specialist) = best(waiting[place..].map(it => it.2), open.values())
    doable = open.filter((_, need) => need.map(it => held.has(it)) else true)
    fair = doable.keys().filter(id => {
      left = open.filter((other, _) => other != id).values()
      after = best(waiting[place + 1..].map(it => it.2), left)
      after.0 + 1 == total and after.1 + Int(open[id] is not none) == specialist
    })

    expect call.jobs.keys().filter(id => call.verdict("{at}", id) is :offered) == fair.sorted()
    expect fair.is_empty() == doable.is_empty()

    // The reason for a withheld job names the trades that she's needed for, so there must be some.
    expect fair.size == doable.size or fair.all(id => open[id] is not none)
    if fair.is_empty() or hands[at].passes % 5 == 4 {
      call.pass("{at}")
    } else {
      chosen = fair[hands[at].choice % fair.size]
      call.pick("{at}", chosen)
      open.swap_remove(chosen)
    }
  }

  expect call.turn() is none
}
