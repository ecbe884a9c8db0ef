// What a dispatcher does to run a call.
import calls { Seen }
import time { Date }
import server/backend { Now, ServerZone, Staff }
import ./access
import ./board { Progress }
import ./call { Call }
import ./certificates
import ./job { Job }
import ./state { State }

pub type Headcount = Int where 1 <= it <= 500, "Enter a number from 1 to 500."

const days_ahead = 7

export mutation open(
  _: Staff,
  zone: ServerZone,
  now: Now,
  edit db: State,
  date: Date,
  repeats_jobs: Bool,
) {
  check_can_open(db, date, today: zone.to_local(now).date)
  var call = Call(date)
  if repeats_jobs and db.latest_call() is some(latest) {
    for id in latest.jobs.keys().sorted() {
      job = latest.jobs[id]
      if job.needs is some(name) and not certificates.is_known(db, name) { continue }
      call.post(job)
    }
  }

  db.calls.insert(date, call)
}

fn check_can_open(db: State, date: Date, today: Date) {
  if db.open_call() is not none {
    fail calls.invalid("A call is already open. Close it first.")
  }

  if date < today { fail calls.invalid("That day has passed.", field: "date") }
  if time.days_between(today, date) > days_ahead {
    fail calls.invalid("A call can be opened up to a week ahead.", field: "date")
  }

  if db.calls.has(date) {
    fail calls.invalid("That day has had its call.", field: "date")
  }
}

// allow(mass-assignment): a dispatcher writes the whole job.
export mutation post(
  _: Staff,
  zone: ServerZone,
  now: Now,
  edit db: State,
  date: Date,
  job: Job,
  count: Headcount,
) {
  var call = access.live_call(db, date, zone, now)
  if job.needs is some(name) { certificates.check_known(db, name) }
  for _ in 0..count { call.post(job) }
  db.calls.put(date, call)
}

export mutation withdraw(
  _: Staff,
  zone: ServerZone,
  now: Now,
  edit db: State,
  date: Date,
  job_ids: List<Int>,
) {
  var call = access.live_call(db, date, zone, now)
  for id in job_ids { call.withdraw(id) }
  db.calls.put(date, call)
}

// This is for a call that was opened by mistake, and leaves nothing in the history.
export mutation discard(_: Staff, edit db: State, seen: Seen<Progress>) {
  call = access.saved_call(db, seen.value.date)
  if call.stage is not :check_in {
    fail calls.invalid("This call has started, so it can't be discarded.")
  }

  seen.check_unchanged(Progress(call))
  db.calls.remove(call.date)
}
