// How a dispatcher loses her turn, and what follows. She could otherwise get ahead by taking others
// out of the line, or by holding work back until they've passed. So once she has done either she
// can't join the line, and she's warned before she does it.
//
// A new way to lose it needs a case of `Loss` and a line in `loss_of`. If the page can warn her, it
// also needs a function like `post_costs_turn`.
import calls
import time { Date }
import ./call { Call, Stamp }
import ./card { Card }
import ./state { State }

type Loss = barred | took_another_out | posted_late

// If she has lost it in several ways, she's told of the first of these.
fn loss_of(db: State, user_id: Str, date: Date, call: Call) -> Loss? {
  if db.is_barred(user_id, date) { return :barred }
  if call.has_taken_another_out(user_id) { return :took_another_out }
  if call.late_posters.has(user_id) { return :posted_late }
  none
}

table refusal(loss: Loss, is_own: Bool) -> Str {
  :barred           | true  => "You took someone else out of a discarded call for this date, so you can't join this one."
  :barred           | false => "That member took someone else out of a discarded call for this date, so can't join this one."
  :took_another_out | true  => "You've taken someone else out of this call's line, so you can't join it."
  :took_another_out | false => "That member has taken someone else out of this call's line, so can't join it."
  :posted_late      | true  => "You posted a job after someone had passed in this call, so you can't join its line."
  :posted_late      | false => "That member posted a job after someone had passed in this call, so can't join its line."
}

// Puts a member in the line of `call`, which is the one for `date`, and saves it. This is the only
// way in, so that it's closed to everyone who has lost her turn.
pub fn join_line(
  edit db: State,
  date: Date,
  take call: Call,
  member_id: Str,
  card: Card,
  stamp: Stamp,
) {
  if loss_of(db, member_id, date, call) is some(loss) {
    // A bar is for the whole date, but the others only matter while this call is open.
    if loss is not :barred { call.check_not_closed() }
    fail calls.invalid(refusal(loss, is_own: member_id == stamp.user_id))
  }

  call.check_in(member_id, card, stamp, credited: db.credited(member_id, date))
  db.calls.put(date, call)
}

// A discard deletes the record of who took another out, so they're barred from its date instead. It
// also counts as taking out anyone else who is waiting.
pub fn bar_after_discard(edit db: State, date: Date, call: Call, discarder_id: Str) {
  var takers = call.takers_out()
  if call.has_another_waiting(discarder_id) { takers.push(discarder_id) }
  db.bar(takers, date)
}

// ## The warning

// Whether she could still join this line.
pub fn has_turn_to_lose(db: State, user_id: Str, call: Call) -> Bool {
  db.cards.has(user_id)
    and call.line.get(user_id)?.status is none | some(:skipped)
    and loss_of(db, user_id, call.date, call) is none
}

pub fn post_costs_turn(db: State, user_id: Str, call: Call) -> Bool {
  call.stage is :calling and call.has_pass() and has_turn_to_lose(db, user_id, call)
}

// The page warns her by what its board says, and then sends `gives_up_turn`. But a pass may have
// come since that was drawn, or she may have left the line or got her card.
pub fn check_warned(costs_turn: Bool, gives_up_turn: Bool) {
  if costs_turn and not gives_up_turn {
    fail calls.invalid("That would now cost you your own turn. Look again before you do it.")
  }
}
