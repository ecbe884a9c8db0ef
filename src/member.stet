// What a member does at a call. None of these takes a member's id, so she can only act for herself.
import calls { Seen }
import time { Date }
import server/backend { ServerZone, Tx, User }
import ./access
import ./board
import ./call { Stamp }
import ./call_lookup
import ./call_rules
import ./lost_turn
import ./offers { Choices }
import ./state { State }

export mutation check_in(user: User, zone: ServerZone, edit db: State, edit tx: Tx, date: Date) {
  card = access.member_card(db, user)
  call = call_lookup.live_call(db, date, zone, tx.now)
  if call.stage is :calling {
    fail calls.invalid("The call has started. Ask the dispatcher to put you in line.")
  }

  lost_turn.join_line(edit db, date, call, tx.user_id, card, Stamp.of(tx))
}

export mutation check_out(user: User, zone: ServerZone, edit db: State, edit tx: Tx, date: Date) {
  _ = access.member_card(db, user)
  var call = call_lookup.live_call(db, date, zone, tx.now)
  if call.stage is :calling {
    fail calls.invalid(
      "The call has started. Pass on your turn, or tell the dispatcher that you're leaving."
    )
  }

  call.take_out(tx.user_id, Stamp.of(tx))
  db.calls.put(date, call)
}

// Her screen may be out of date, so the pick is judged again here.
export mutation pick(
  user: User,
  zone: ServerZone,
  edit db: State,
  edit tx: Tx,
  date: Date,
  job_id: Int,
) {
  // It succeeds for just the jobs that `Choices.are_right` has her offered, and she gets that job.
  claim if (old db).is_valid() and user.id == tx.user_id {
    succeeds
      == ((old db).calls.row(date) is some(call)
        and access.is_up(old db, user, call, zone.to_local(tx.now).date)
        and call.right_verdict(user.id, job_id) is :offered)
  }

  claim if succeeds {
    db.calls.row(date)?.line.get(tx.user_id)?.status == :took(job_id)
  }

  _ = access.member_card(db, user)
  var call = call_lookup.live_call(db, date, zone, tx.now)
  spec was = call
  call.pick(tx.user_id, job_id)
  prove call.stage is :calling and was.stage is :calling and call.date == was.date
  prove every member, entry in call.line {
    member == tx.user_id or was.line.get(member) is some(earlier) and identical(earlier, entry)
  }

  prove every member, _ in call.line { was.line.has(member) }
  prove call_rules.late_post_ends_her_call(was, call)

  db.calls.put(date, call)
  prove every member: Text {
    if (old db).is_valid() { db.is_in_step(member) }
  }

  prove if (old db).is_valid() { db.is_valid() }
}

// A pass is final, so it only counts for the options and the warning that she was shown.
export mutation pass(
  user: User,
  zone: ServerZone,
  edit db: State,
  edit tx: Tx,
  date: Date,
  seen: Seen<Choices>,
) {
  claim if (old db).is_valid() and user.id == tx.user_id {
    today = zone.to_local(tx.now).date
    succeeds
      == ((old db).calls.row(date) is some(call)
        and access.is_up(old db, user, call, today)
        and board.board_of(old db, user, call, zone, tx.now).choices == seen.value)
  }

  // She never gives up a job that she wasn't offered.
  claim if succeeds and (old db).is_valid() and user.id == tx.user_id {
    (old db).calls.row(date) is some(call) and seen.value.are_right(call, user.id)
  }

  claim if succeeds { db.calls.row(date)?.line.get(tx.user_id)?.status == :passed }

  _ = access.member_card(db, user)
  var call = call_lookup.live_call(db, date, zone, tx.now)
  if board.board_of(db, user, call, zone, tx.now).choices is some(choices) {
    seen.check_unchanged(choices)
  }

  call.pass(tx.user_id)
  db.calls.put(date, call)
}
