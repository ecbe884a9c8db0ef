// Finds the call that a request names, and refuses the request if that call won't do.
import calls { Seen }
import time { Date }
import server/backend { ServerZone }
import ./call { Call }
import ./state { State }

pub fn saved_call(db: State, date: Date) -> Call {
  db.calls.get(date) else fail calls.not_found("There's no call for that day.")
}

// Returns a call that's to be changed. Its certificates were checked for its own day, so it can't
// be run on a later one.
pub fn live_call(db: State, date: Date, zone: ServerZone, now: Moment) -> Call {
  call = saved_call(db, date)
  if date < zone.to_local(now).date { fail calls.invalid("This call's day has passed.") }
  call
}

// The same, for a step that can't be undone, and so mustn't fall on a call that she never saw.
pub fn seen_call(db: State, date: Date, serial: Seen<Int>, zone: ServerZone, now: Moment) -> Call {
  call = live_call(db, date, zone, now)
  serial.check_unchanged(
    call.serial,
    message: "That call was discarded, and its date has a new one. Look at it, and try again.",
  )
  call
}
