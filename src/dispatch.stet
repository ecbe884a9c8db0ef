// What a dispatcher does to run a call.
import calls { Seen }
import time { Date }
import server/backend { Now, ServerZone, Staff, Tx }
import ./access
import ./board { Progress }
import ./call { Call, Stamp }
import ./call_lookup
import ./certificates
import ./job { Job }
import ./lost_turn
import ./people
import ./state { State }

pub type Headcount = Int where 1 <= it <= 500, "Enter a number from 1 to 500."

const days_ahead = 7

export mutation open(
  dispatcher: Staff,
  zone: ServerZone,
  now: Now,
  edit db: State,
  date: Date,
  repeats_jobs: Bool,
) {
  check_can_open(db, date, today: zone.to_local(now).date)
  var call = db.empty_call(date)
  if repeats_jobs and db.last_call() is some(last) {
    for id in last.jobs.keys().sorted() {
      job = last.jobs[id]
      if job.needs is some(name) and not certificates.is_known(db, name) { continue }
      call.post(job.with_usual_length(), dispatcher.id)
    }
  }

  db.calls.insert(date, call)
}

fn check_can_open(db: State, date: Date, today: Date) {
  if db.open_call() is not none {
    fail calls.invalid("A call is already open. Close it first.")
  }

  if date < today { fail calls.invalid("That day has passed.", field: "date") }
  if time.days_between(today, date) > days_ahead {
    fail calls.invalid("A call can be opened up to a week ahead.", field: "date")
  }

  if db.calls.has(date) {
    fail calls.invalid("That day has had its call.", field: "date")
  }
}

// allow(mass-assignment): a dispatcher writes the whole job.
export mutation post(
  _: Staff,
  zone: ServerZone,
  edit db: State,
  edit tx: Tx,
  date: Date,
  job: Job,
  count: Headcount,
  gives_up_turn: Bool = false,
) {
  var call = call_lookup.live_call(db, date, zone, tx.now)
  if job.needs is some(name) { certificates.check_known(db, name) }
  lost_turn.check_warned(lost_turn.post_costs_turn(db, tx.user_id, call), gives_up_turn)
  for done in 0..count {
    invariant done == 0 or call.stage is not :closed

    call.post(job.with_usual_length(), tx.user_id)
  }

  db.calls.put(date, call)
}

export mutation withdraw(
  _: Staff,
  zone: ServerZone,
  now: Now,
  edit db: State,
  date: Date,
  job_ids: List<Int>,
) {
  var call = call_lookup.live_call(db, date, zone, now)
  for id in job_ids {
    invariant call.stage is not :closed or identical(db.calls.row(date), some(call))

    call.withdraw(id)
  }

  db.calls.put(date, call)
}

// Checks a member in for her, even once the call has started, or puts her back after a skip.
export mutation admit(
  dispatcher: Staff,
  zone: ServerZone,
  edit db: State,
  edit tx: Tx,
  date: Date,
  member_id: Text,
) {
  call = call_lookup.live_call(db, date, zone, tx.now)
  card = access.any_card(db, dispatcher, member_id)
    else fail calls.invalid("That person isn't on the roster.")

  // Jobs would be held for someone who could never pick one.
  if tx.members.get(member_id).map(people.can_sign_in) != true {
    fail calls.invalid("That member can't sign in, so couldn't take a turn.")
  }

  lost_turn.join_line(edit db, date, call, member_id, card, Stamp.of(tx))
}

// This names the member, so that a screen that's out of date can't skip whoever is up now.
export mutation skip(
  _: Staff,
  zone: ServerZone,
  edit db: State,
  edit tx: Tx,
  date: Date,
  serial: Seen<Int>,
  member_id: Text,
  gives_up_turn: Bool = false,
) {
  claim if succeeds { (old db).calls.row(date)?.serial == serial.value }

  var call = call_lookup.seen_call(db, date, serial, zone, tx.now)
  costs_turn = call.is_waiting(member_id) and lost_turn.has_turn_to_lose(db, tx.user_id, call)
  lost_turn.check_warned(costs_turn, gives_up_turn)
  call.take_out(member_id, Stamp.of(tx))
  db.calls.put(date, call)
}

export mutation start(
  _: Staff,
  zone: ServerZone,
  now: Now,
  edit db: State,
  date: Date,
  serial: Seen<Int>,
) {
  // It only starts the call that she saw, whoever has checked in and whatever was posted since.
  claim succeeds
    == ((old db).calls.row(date) is some(call)
      and call.serial == serial.value
      and zone.to_local(now).date <= date
      and call.stage is :check_in
      and call.jobs.size > 0
      and call.line.size > 0)

  var call = call_lookup.seen_call(db, date, serial, zone, now)
  call.start()
  db.calls.put(date, call)
}

export mutation close(_: Staff, zone: ServerZone, now: Now, edit db: State, seen: Seen<Progress>) {
  call = call_lookup.saved_call(db, seen.value.date)
  if call.stage is not :closed { seen.check_unchanged(Progress(call)) }
  db.close_call(seen.value.date, today: zone.to_local(now).date)
}

// This is for a call that was opened or started by mistake, and leaves nothing in the history. It
// counts as taking out anyone else who is waiting.
export mutation discard(
  _: Staff,
  zone: ServerZone,
  edit db: State,
  edit tx: Tx,
  seen: Seen<Progress>,
  gives_up_turn: Bool = false,
) {
  claim succeeds
    == ((old db).calls.row(seen.value.date) is some(call)
      and Progress(call) == seen.value
      and (call.stage is :check_in
        or (call.stage is :calling and zone.to_local(tx.now).date <= call.date))
      and (every _, entry in call.line { entry.status is :waiting | :skipped })
      and if zone.to_local(tx.now).date <= call.date
          and (any member, entry in call.line {
            member != tx.user_id and entry.status is :waiting
          }) {
            call.line.get(tx.user_id)?.status != :waiting
              and (gives_up_turn or not lost_turn.has_turn_to_lose(old db, tx.user_id, call))
          })

  claim if succeeds { db.calls.row(seen.value.date) is none }

  // It bars nobody who hasn't taken another out.
  claim every id: Text, date: Date {
    if succeeds and db.is_barred(id, date) and not (old db).is_barred(id, date) {
      date == seen.value.date
        and (old db).calls.row(date) is some(call)
        and (call.has_taken_another_out(id) or (id == tx.user_id and call.has_another_waiting(id)))
    }
  }

  (date, today) = (seen.value.date, zone.to_local(tx.now).date)
  call = call_lookup.saved_call(db, date)
  if call.reason_to_keep(today) is some(reason) {
    fail calls.invalid("{reason}, so it can't be discarded.")
  }

  seen.check_unchanged(Progress(call))
  if today <= date and call.has_another_waiting(tx.user_id) {
    check_may_take_all_out(db, call, tx.user_id, gives_up_turn)
  }

  lost_turn.bar_after_discard(edit db, date, call, tx.user_id)
  db.calls.remove(date)
  db.first_job_id = max(db.first_job_id, call.next_job_id)
  db.call_serial = max(db.call_serial, call.serial + 1)
}

fn check_may_take_all_out(db: State, call: Call, user_id: Str, gives_up_turn: Bool) {
  if call.is_waiting(user_id) {
    fail calls.invalid(
      "You can't discard a call while you and others are waiting in it. Ask another dispatcher, or leave the line first."
    )
  }

  lost_turn.check_warned(lost_turn.has_turn_to_lose(db, user_id, call), gives_up_turn)
}
