// Correcting the credit for a job, and a credit as the page shows it.
import calls { Seen }
import time { Date, TimeOfDay }
import unicode
import server/backend { ServerZone, Staff, Tx, User }
import ./access
import ./account
import ./call { Stamp }
import ./in_step
import ./state { Correction, Credit, Reason, State }

// Returns false if that was already the credit, and so nothing was kept.
export mutation add(
  dispatcher: Staff,
  zone: ServerZone,
  edit db: State,
  edit tx: Tx,
  member_id: Text,
  date: Date,
  seen: Seen<Credit>,
  credit: Credit,
  reason: Reason,
) -> Bool {
  claim succeeds
    == (member_id != tx.user_id
      and (old db).right_credit(member_id, date) == seen.value.units
      and Reason.of(unicode.trim(reason)) is not none)
  claim if succeeds { db.right_credit(member_id, date) == credit.units }
  claim every member: Text, day: Date {
    (member == member_id and day == date)
      or db.right_credit(member, day) == (old db).right_credit(member, day)
  }

  claim if succeeds and (old db).is_valid() { db.is_valid() }

  // It never changes a job, who took it, or a place that's fixed or whose day has passed.
  claim every day: Date {
    if (old db).calls.row(day) is some(was) {
      db.calls.row(day) is some(call)
        and call.jobs == was.jobs
        and (call.line == was.line
          or (was.stage is :check_in and zone.to_local(tx.now).date <= day))
    }
  }

  was = access.credit_to_correct(db, dispatcher, tx, member_id, date)
  trimmed =
    Reason.of(unicode.trim(reason)) else fail calls.invalid("Give a reason.", field: "reason")
  seen.check_unchanged(was, message: "That credit has been corrected since you saw it. Look again.")
  if credit == was { return false }

  var kept = db.corrections_of(member_id, date)
  kept.push(Correction { was, now: credit, reason: trimmed, stamp: Stamp.of(tx) })
  db.corrections.put((member_id, date), kept)

  // This closes a call whose day has passed, so it's only done if her place would move.
  if db.open_call() is some(call)
      and call.stage is :check_in
      and access.any_card(db, dispatcher, member_id) is some(card)
      and call.line.get(member_id)?.hours != card.hours + db.credited(member_id, call.date) {
    in_step.update_place_or_close(edit db, member_id, card, today: zone.to_local(tx.now).date)
  }

  // Nobody else's hours have changed.
  prove every other: Text, day: Date {
    if other != member_id and (old db).open_date() == day {
      db.right_sum(other, day) == (old db).right_sum(other, day)
    }
  }

  prove if (old db).is_valid() { db.is_in_step(member_id) }
  prove every other: Text {
    if (old db).is_valid() and other != member_id { db.is_in_step(other) }
  }

  prove if (old db).is_valid() { db.is_valid() }

  true
}

// `date` and `time` are the hall's, and `made_by` is a name. `reason` is none unless the viewer may
// see it.
pub data ShownCorrection {
  date: Date,
  time: TimeOfDay,
  made_by: Text,
  was: Credit,
  now: Credit,
  reason: Text?,
}

pub data ShownCredit { hours: Credit, corrections: List<ShownCorrection>, may_correct: Bool }

pub spec fn ShownCredit.has_no_reason(self) -> Bool {
  every correction in @corrections { correction.reason is none }
}

// Returns none if she took no job on that date.
pub fn shown_credit(
  db: State,
  viewer: User,
  member_id: Str,
  date: Date,
  zone: ServerZone,
) -> ShownCredit? {
  claim result?.hours.units == db.right_credit(member_id, date)
  claim if result is some(shown) {
    access.is_dispatcher(viewer) or viewer.id == member_id or shown.has_no_reason()
  }

  hours = try db.credit(member_id, date)
  corrections = db.corrections_of(member_id, date).map(correction => {
    local = zone.to_local(correction.stamp.at)
    ShownCorrection {
      date: local.date,
      time: local.time,
      made_by: account.name_of(db, correction.stamp.user_id),
      was: correction.was,
      now: correction.now,
      reason: access.reason_to_show(viewer, member_id, correction),
    }
  })

  ShownCredit { hours, corrections, may_correct: access.may_correct(viewer, member_id) }
}
