// These tests break each rule in `State.rules` on purpose. The mutations never do, so nothing else
// would notice if a rule were weakened or removed.
import ./call { by_dee, card, forced_pick, job, monday, started, with_late_posters, with_record }
import ./card as cards { Ticket }

const dispatcher = Role.dispatcher.rank()

// Names the first rule that's broken when `user_id` makes this edit.
fn broken_by(user_id: Str, role: Int, before: State, make_edit: fn(edit State)) -> Text? {
  var after = copy before, tx = saved_state.fake_tx(user_id, Moment.epoch(), role)
  make_edit(edit after)
  saved_state.run_rules(before, after, edit tx)
  tx.broken_rule.map(error => "{error.text()}")
}

// Ann and Cy have cards, and this is Monday's call.
fn small_hall(call: Call? = none) -> State {
  var db = State {}
  db.cards.insert("ann", Private("ann", card(1, 0, ["Crane"])))
  db.cards.insert("cy", Private("cy", card(3, 9)))
  if call is some(mondays) { db.calls.put(monday, mondays) }
  db
}

// For an edit that only replaces Monday's call in that hall.
fn broken_by_call(user_id: Str, role: Int, was: Call?, now: Call?) -> Text? {
  broken_by(user_id, role, small_hall(was), db => match now {
    some(call) => db.calls.put(monday, call)
    none => db.calls.remove(monday)
  })
}

test "only a dispatcher can set someone else's name" {
  expect broken_by("ann", 0, small_hall(), db => db.names.put("ann", "Ann")) is none
  expect broken_by("bo", 0, small_hall(), db => db.names.put("ann", "Ann"))
    == "only a dispatcher can set someone else's name"
  expect broken_by("bo", dispatcher, small_hall(), db => db.names.put("ann", "Ann")) is none
}

test "only a dispatcher changes a card, and never her own" {
  rule = "only a dispatcher changes a card, and never her own"
  rested = Private("cy", card(3, 0))
  expect broken_by("dee", dispatcher, small_hall(), db => db.cards.put("cy", rested)) is none
  expect broken_by(each("cy", "bo"), 0, small_hall(), db => db.cards.put("cy", rested)) == rule
  expect broken_by("cy", dispatcher, small_hall(), db => db.cards.put("cy", rested)) == rule
  expect broken_by("bo", 0, small_hall(), db => db.cards.remove("cy")) == rule
}

test "only a dispatcher changes the certificates" {
  expect broken_by("dee", dispatcher, State {}, db => db.certificates.put("crane", "Crane")) is none
  expect broken_by("ann", 0, small_hall(), db => db.certificates.put("crane", "Crane"))
    == "only a dispatcher changes the certificates"
}

// call_rules.tests tries each rule more closely. This shows that each is applied to what's saved.
test "a saved call only changes by the rules" {
  (jobs, ann) = ([job("Labor"), job("Crane", "Crane")], card(1, 0, ["Crane"]))
  call = started(jobs, [("ann", ann)])
  (on_labor, on_crane) = (forced_pick(call, "ann", 1), forced_pick(call, "ann", 2))
  expect broken_by_call("ann", 0, call, on_crane) is none
  expect broken_by_call("dee", dispatcher, call, on_crane)
    == "only the member whose turn it is can pick or pass"
  expect broken_by_call("ann", 0, call, on_labor)
    == "no pick lowers the number of jobs that can be filled"
  expect broken_by_call("dee", dispatcher, on_crane, each(some(call), none))
    == "a pick, a pass and a closed call are final"
  expect broken_by_call("dee", dispatcher, call, started([job("Lashing")], [("ann", ann)]))
    == "a job is never edited"
  expect broken_by_call("dee", dispatcher, call, started(jobs, [("ann", Card { ..ann, hours: 9 })]))
    == "nobody's place changes once the call has started"
  expect broken_by_call("ann", 0, none, Call(monday)) == "only a dispatcher runs the call"
}

test "discarding a call doesn't set its jobs' ids free" {
  var posted = Call(monday)
  posted.post(job("Labor"), poster: "dee")
  rule = "a job's id is never used again for the same date"
  expect broken_by_call("dee", dispatcher, posted, none) == rule
  expect broken_by("dee", dispatcher, small_hall(), db => { db.first_job_id += 1 }) is none
  expect broken_by("dee", dispatcher, small_hall(), db => { db.first_job_id -= 1 }) == rule
}

test "a call can't be discarded once it has a pick or a pass, or is closed" {
  var call = started([job("Labor")], [("cy", card(3, 9))])
  match each(0..3) {
    0 => call.pick("cy", 1)
    1 => call.pass("cy")
    else => call.close()
  }

  expect broken_by_call("dee", dispatcher, call, none)
    == "a pick, a pass and a closed call are final"
}

test "a call's serial can't change, or be set free by a discard" {
  rule = "a call's serial is never used again for the same date"
  expect broken_by_call("dee", dispatcher, Call(monday), none) == rule
  expect broken_by_call("dee", dispatcher, Call(monday), Call(monday, serial: 1)) == rule
  expect broken_by_call("dee", dispatcher, none, Call(monday, serial: -1)) == rule
  expect broken_by("dee", dispatcher, small_hall(), db => { db.call_serial -= 1 }) == rule
}

test "a pick can't bring the certificate that it needs" {
  call = started([job("Lashing", "Lashing")], [("ann", card(1, 0, ["Crane"]))])
  var forged = copy call
  forged.update_card("ann", card(1, 0, ["Lashing"]))
  forged.pick("ann", 1)
  expect broken_by_call("ann", each(0, dispatcher), call, forged)
    == "a turn changes nothing but her status"
}

test "the line agrees with the cards" {
  wrong = each(
    ("ann", card(1, 0)),
    ("ann", card(1, 0, ["Crane", "Lashing"])),
    ("ann", card(1, 9, ["Crane"])),
    ("bo", card(2, 0)),
  )
  var call = Call(monday)
  call.check_in(wrong.0, wrong.1, by_dee)
  expect broken_by_call("dee", dispatcher, call, call) == "the line agrees with the cards"

  // If it's being added, a wrong place breaks an earlier rule too.
  is_misplaced = wrong.0 == "bo" or wrong.1.hours != 0
  expect broken_by_call("dee", dispatcher, none, call)
    == if is_misplaced {
      "a member's place in line comes from her card and her credits"
    } else {
      "the line agrees with the cards"
    }
}

test "a latecomer's hours and seniority come from her card" {
  call = started([job("Labor")], [("ann", card(1, 0, ["Crane"]))])
  var fair = copy call, forged = copy call
  fair.check_in("cy", card(3, 9), by_dee)
  expect broken_by_call("dee", dispatcher, call, fair) is none

  forged.check_in("cy", each(card(3, 0), card(2, 9)), by_dee)

  // She would keep that place when she's put back.
  if each(false, true) { forged.take_out("cy", by_dee) }
  expect broken_by_call("dee", dispatcher, call, forged)
    == "a member's place in line comes from her card and her credits"
}

test "the change that starts a call can't also move someone" {
  var call = Call(monday)
  call.post(job("Labor"), poster: "dee")
  call.check_in("cy", card(3, 9), by_dee)
  expect broken_by_call("dee", dispatcher, call, started([job("Labor")], [("cy", card(3, 9))]))
    is none
  expect broken_by_call("dee", dispatcher, call, started([job("Labor")], [("cy", card(3, 0))]))
    == "a member's place in line comes from her card and her credits"
}

test "a call that's closed unstarted keeps its line, and can't be given another" {
  var call = Call(monday), moved = Call(monday)
  call.check_in("cy", card(3, 5), by_dee)
  moved.check_in("cy", card(3, 0), by_dee)
  var closed = copy call
  closed.close()
  moved.close()
  expect broken_by_call("dee", dispatcher, call, closed) is none
  expect broken_by_call("dee", dispatcher, call, moved)
    == "a member's place in line comes from her card and her credits"
}

test "a place that's fixed stays, though her card has changed since" {
  call = started([job("Labor")], [("cy", card(7, 0))])
  var skipped = copy call
  skipped.take_out("cy", by_dee)
  expect broken_by_call("dee", dispatcher, call, skipped) is none
  var put_back = copy skipped
  put_back.check_in("cy", card(3, 9), by_dee)
  expect broken_by_call("dee", dispatcher, skipped, put_back) is none
}

test "a skip isn't saved without its entry, or under another's name" {
  call = started([job("Labor")], [("cy", card(3, 9))])
  var skipped = copy call
  skipped.take_out("cy", by_dee)
  rule = "the record has each change to the line, and keeps it"
  expect broken_by_call("dee", dispatcher, call, with_record(skipped, [])) == rule
  expect broken_by_call("eve", dispatcher, call, skipped) == rule
}

test "a skip isn't saved if she was waiting, even if she leaves with it" {
  call = started([job("Labor")], [("ann", card(1, 0, ["Crane"])), ("cy", card(3, 9))])
  var cleared = copy call
  for member in ["cy", "ann"] { cleared.take_out(member, Stamp { ..by_dee, user_id: "cy" }) }
  expect broken_by_call("cy", dispatcher, call, cleared)
    == "nobody who is waiting takes another out"
}

test "whoever has taken another out can't be given a place" {
  by_cy = Stamp { ..by_dee, user_id: "cy" }
  var call = started([job("Labor")], [("ann", card(1, 0, ["Crane"]))])
  var joined = copy call
  call.take_out("ann", by_cy)
  joined.check_in("cy", card(3, 9), by_dee)
  for member in ["ann", "cy"] { joined.take_out(member, by_dee) }
  forged = with_record(joined, call.line_record + joined.line_record[..1])
  expect broken_by_call("dee", dispatcher, call, forged)
    == "nobody joins the line or picks after she has taken another out"
}

// Ann has passed, and Cy is up.
fn after_a_pass() -> Call {
  var call = started([job("Labor")], [("ann", card(1, 0, ["Crane"])), ("cy", card(3, 9))])
  call.pass("ann")
  call
}

test "a job that follows a pass isn't saved unless its poster is listed, alone and for good" {
  rule = "a call lists whoever posts a job after a pass"
  var posted = after_a_pass()
  posted.post(job("Labor"), poster: "dee")
  listed = with_late_posters(posted, ["dee"])
  expect broken_by_call("dee", dispatcher, after_a_pass(), listed) is none
  lists: List<List<Text>> = [[], ["eve"], ["dee", "eve"]]
  for posters in lists {
    expect broken_by_call("dee", dispatcher, after_a_pass(), with_late_posters(posted, posters))
      == rule
  }

  unlisted = with_late_posters(posted, [])
  expect broken_by_call("dee", dispatcher, listed, unlisted) == rule
  expect broken_by_call("dee", dispatcher, unlisted, listed) == rule
}

test "whoever has posted a job after a pass can't have been waiting, or pick" {
  rule = "nobody waits or picks once she has posted a job after a pass"
  var left = after_a_pass()
  left.take_out("cy", Stamp { ..by_dee, user_id: "cy" })
  left.post(job("Labor"), poster: "dee")
  expect broken_by_call("cy", dispatcher, after_a_pass(), with_late_posters(left, ["cy"])) == rule

  picked = with_late_posters(forced_pick(after_a_pass(), "cy", 1), ["cy"])
  expect not call_rules.late_post_ends_her_call(after_a_pass(), picked)
  expect call_rules.late_post_ends_her_call(picked, picked)
}

test "a pick is checked against her card, even if the line's copy of it is wrong" {
  call = started([job("Lashing", "Lashing")], [("ann", card(1, 0, ["Lashing"]))])
  expect broken_by_call("ann", 0, call, forced_pick(call, "ann", 1))
    == "a pick needs a certificate on her card that hasn't expired"
}

test "a pick's certificate counts through the day that it expires" {
  days_left = each(-1, 0, 1)
  ticket = Ticket { certificate: "Crane", expires: monday.plus_days(days_left) }
  held = Card { seniority: 1, hours: 0, tickets: [ticket] }
  expect is_certified_for(held, "Crane", monday) == (days_left >= 0)
  expect is_certified_for(held, none, monday) and not is_certified_for(held, "Lashing", monday)
}

test "a call is saved under its own date, which is the one that certificates are checked for" {
  sunday = monday.plus_days(-1) else never
  expect broken_by_call("dee", dispatcher, none, Call(monday)) is none
  expect broken_by_call("dee", dispatcher, none, Call(sunday))
    == "a call is saved under its own date"
}

test "a waiting member's card can't change or go without the line following it" {
  before = small_hall(started([job("Labor")], [("ann", card(1, 0, ["Crane"]))]))
  is_removed = each(false, true)
  broken = broken_by("dee", dispatcher, before, db => {
    if is_removed {
      db.cards.remove("ann")
    } else {
      db.cards.put("ann", Private("ann", card(1, 0)))
    }
  })

  expect broken == "the line agrees with the cards"
}

// Ann took an 8-hour job on Monday.
fn worked_monday() -> State {
  var db = State {}, call = started([job("Labor")], [("ann", card(1, 10))])
  call.pick("ann", 1)
  call.close()
  db.cards.insert("ann", Private("ann", card(1, 10)))
  db.calls.put(monday, call)
  db
}

test "her place has each credit in the period, once" {
  (days_later, credited) = (each(-1, 1, 28, 29), each(0, 8, 16))
  date = monday.plus_days(days_later) else never
  var call = Call(date)
  call.check_in("ann", card(1, 10), by_dee, credited: Hours(credited))
  broken = broken_by("dee", dispatcher, worked_monday(), db => db.calls.put(date, call))
  if credited == if days_later is 1 | 28 { 8 } else { 0 } {
    expect broken is none
  } else {
    expect broken == "a member's place in line comes from her card and her credits"
  }
}

test "only an admin sets the period, and not while a call is open" {
  (admin, rule) = (Role.admin.rank(), "only an admin sets the period, between calls")
  var db = worked_monday()
  expect broken_by("eve", admin, db, it => { it.period = 7 }) is none
  expect broken_by("dee", dispatcher, db, it => { it.period = 7 }) == rule
  db.calls.put(monday, Call(monday))
  expect broken_by("eve", admin, db, it => { it.period = 7 }) == rule
}

test "a correction is only added, by another dispatcher, with the credit that it replaces" {
  first = Correction { was: 8, now: 0, reason: "Ship cancelled", stamp: by_dee }
  next = Correction { ..first, was: 0, now: 14 }
  var db = worked_monday()
  db.corrections.put(("ann", monday), [first])
  expect broken_by_corrections("dee", dispatcher, db, [first, next]) is none

  kept = "a correction is never altered or dropped"
  expect broken_by("dee", dispatcher, db, it => it.corrections.remove(("ann", monday))) == kept
  expect broken_by_corrections("dee", dispatcher, db, []) == kept
  expect broken_by_corrections("dee", dispatcher, db, [
    Correction { ..first, reason: "Sick" },
    next,
  ]) == kept

  for (user_id, role) in [("ann", dispatcher), ("bo", 0)] {
    hers = Correction { ..next, stamp: Stamp { ..by_dee, user_id } }
    expect broken_by_corrections(user_id, role, db, [first, hers])
      == "only a dispatcher corrects a credit, and never her own"
  }

  untrue: List<List<Correction>> = [
    [Correction { ..next, was: 8 }],
    [Correction { ..next, now: 0 }],
    [Correction { ..next, stamp: Stamp { ..by_dee, user_id: "eve" } }],
    [Correction { ..next, stamp: Stamp { ..by_dee, at: by_dee.at + 1m } }],
    [first, next],
  ]
  for added in untrue {
    expect broken_by_corrections("dee", dispatcher, db, [first] + added)
      == "a correction says what it changed, who made it and when"
  }
}

fn broken_by_corrections(user_id: Str, role: Int, before: State, anns: List<Correction>) -> Text? {
  broken_by(user_id, role, before, db => db.corrections.put(("ann", monday), anns))
}

test "a credit can't be corrected without her place following it" {
  var db = worked_monday(), call = Call(monday.plus_days(1) else never)
  call.check_in("ann", card(1, 10), by_dee, credited: 8)
  db.calls.put(call.date, call)
  correction = Correction { was: 8, now: 0, reason: "Ship cancelled", stamp: by_dee }
  expect broken_by_corrections("dee", dispatcher, db, [correction])
    == "the line agrees with the cards"
}

test "a discard isn't saved unless it bars whoever took another out" {
  var db = State {}, call = Call(monday)
  for name in ["ann", "bo"] { call.check_in(name, card(1, 0), by_dee) }
  call.take_out("ann", by_dee)
  db.calls.put(monday, call)
  rule = "a discard bars for good whoever has taken another out, or does so by it"
  lists: List<List<Text>> = [[], ["dee"], ["eve"], ["dee", "eve"]]
  for user_ids in lists {
    broken = broken_by("eve", dispatcher, db, it => {
      it.calls.remove(monday)
      it.call_serial += 1
      it.bar(user_ids, monday)
    })

    expect if user_ids.size == 2 { broken is none } else { broken == rule }
  }

  var later = State {}
  later.bar(["dee"], monday)
  expect broken_by("dee", dispatcher, later, it => it.barred.remove(monday)) == rule
}

test "whoever is barred from a date can't be given a place on it" {
  var db = State {}, call = Call(monday)
  db.cards.insert("ann", Private("ann", card(1, 0)))
  db.bar(["ann"], monday)
  call.check_in("ann", card(1, 0), by_dee)
  expect broken_by("dee", dispatcher, db, it => it.calls.put(monday, call))
    == "nobody joins a call on a date that she's barred from"
}
