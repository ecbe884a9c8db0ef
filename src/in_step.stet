// Keeps the open call's line in step with the cards, credits and accounts of those who are waiting
// in it. A call whose day has passed mustn't be rewritten, so each of these closes it instead.
import calls
import time { Date }
import server/private_rows { Private }
import ./call { Call, Stamp }
import ./call_lookup
import ./call_rules
import ./card { Card }
import ./state { card_puts_her_in_step, State }

pub fn put_card(edit db: State, member_id: Str, card: Card, today: Date) {
  claim if (old db).is_valid() { db.is_valid() }
  claim db.only_follows_cards(old db, today)

  db.cards.put(member_id, Private(member_id, card))
  update_place_or_close(edit db, member_id, card, today)

  // No call has been opened, and if she's still waiting in the one that was, it has her new card.
  prove every date: Date {
    if db.calls.row(date) is some(call) and call.stage is not :closed {
      (old db).open_date() == date
    }
  }

  prove every date: Date {
    if db.calls.row(date) is some(call)
        and call.stage is not :closed
        and call.is_waiting(member_id) {
      call.line[member_id].certificates == card.certificates_on(call.date)
    }
  }

  prove every date: Date {
    if db.calls.row(date) is some(call) and call.stage is :check_in and call.is_waiting(member_id) {
      call.line[member_id].hours.units == card.hours.units + db.right_sum(member_id, date)
    }
  }

  prove if (old db).is_valid() { db.is_in_step(member_id) } by {
    if (old db).is_valid() { card_puts_her_in_step(db, member_id, card) }
  }

  prove every other: Text {
    if (old db).is_valid() and other != member_id { db.is_in_step(other) }
  }
}

pub fn remove_card(edit db: State, member_id: Str, stamp: Stamp, today: Date) {
  db.cards.remove(member_id)
  take_out_or_close(edit db, member_id, stamp, today)
}

// Has the open call follow a change to her card or her credits.
pub fn update_place_or_close(edit db: State, member_id: Str, card: Card, today: Date) {
  claim succeeds
  claim db.only_follows_cards(old db, today)

  // Any call that it changes has yet to start, or keeps its places.
  claim every day: Date {
    if db.calls.row(day) is some(call) {
      (old db).calls.row(day) is some(was)
        and (call.stage is :check_in
          or (call.stage is :closed and identical(call.line, was.line))
          or (was.stage is :calling and every member, _ in call.line { was.line.has(member) }))
        and call_rules.taking_out_ends_her_call(was, call)
        and call_rules.late_post_ends_her_call(was, call)
    }
  }

  // It changes no job, and no line but that of the open call, while its day hasn't passed.
  claim every day: Date {
    if (old db).calls.row(day) is some(was) {
      db.calls.row(day) is some(call)
        and identical(call.jobs, was.jobs)
        and (identical(call.line, was.line) or ((old db).open_date() == day and today <= day))
    }
  }

  credited = db.credited(member_id, db.open_date() else return)
  edit_or_close_call(edit db, member_id, today, call => call.update_card(member_id, card, credited))
}

// No job should be held for someone who can no longer take her turn.
pub fn take_out_or_close(edit db: State, member_id: Str, stamp: Stamp, today: Date) {
  edit_or_close_call(edit db, member_id, today, call => call.take_out(member_id, stamp))
}

// Does nothing unless she's waiting in the open call.
fn edit_or_close_call(
  edit db: State,
  member_id: Str,
  today: Date,
  change: fn(edit Call) fails calls.CallError,
) {
  date = db.open_date() else return
  var call = call_lookup.saved_call(db, date)
  if not call.is_waiting(member_id) { return }

  if date < today {
    db.close_call(date, today)
  } else {
    change(edit call)
    db.calls.put(date, call)
  }
}
