// What a member does at a call. None of these takes a member's id, so she can only act for herself.
import calls
import time { Date }
import server/backend { ServerZone, Tx, User }
import ./access
import ./state { State }

export mutation check_in(user: User, zone: ServerZone, edit db: State, edit tx: Tx, date: Date) {
  card = access.member_card(db, user)
  var call = access.live_call(db, date, zone, tx.now)
  if call.stage is :calling {
    fail calls.invalid("The call has started. Ask the dispatcher to put you in line.")
  }

  call.check_in(tx.user_id, card)
  db.calls.put(date, call)
}

export mutation check_out(user: User, zone: ServerZone, edit db: State, edit tx: Tx, date: Date) {
  _ = access.member_card(db, user)
  var call = access.live_call(db, date, zone, tx.now)
  if call.stage is :calling {
    fail calls.invalid(
      "The call has started. Pass on your turn, or tell the dispatcher that you're leaving."
    )
  }

  call.take_out(tx.user_id)
  db.calls.put(date, call)
}

// Her screen may be out of date, so the pick is judged again here.
export mutation pick(
  user: User,
  zone: ServerZone,
  edit db: State,
  edit tx: Tx,
  date: Date,
  job_id: Int,
) {
  _ = access.member_card(db, user)
  var call = access.live_call(db, date, zone, tx.now)
  call.pick(tx.user_id, job_id)
  db.calls.put(date, call)
}

export mutation pass(user: User, zone: ServerZone, edit db: State, edit tx: Tx, date: Date) {
  _ = access.member_card(db, user)
  var call = access.live_call(db, date, zone, tx.now)
  call.pass(tx.user_id)
  db.calls.put(date, call)
}
