// Correcting the credit for a job, and a credit as the page shows it.
import calls { Seen }
import time { Date, TimeOfDay }
import unicode
import server/backend { ServerZone, Staff, Tx, User }
import ./access
import ./account
import ./roster
import ./state { Correction, Credit, Reason, State }

// Returns false if that was already the credit, and so nothing was kept.
export mutation add(
  dispatcher: Staff,
  zone: ServerZone,
  edit db: State,
  edit tx: Tx,
  member_id: Text,
  date: Date,
  seen: Seen<Credit>,
  credit: Credit,
  reason: Reason,
) -> Bool {
  was = access.credit_to_correct(db, dispatcher, tx, member_id, date)
  trimmed =
    Reason.of(unicode.trim(reason)) else fail calls.invalid("Give a reason.", field: "reason")
  seen.check_unchanged(was, message: "That credit has been corrected since you saw it. Look again.")
  if credit == was { return false }

  var kept = db.corrections_of(member_id, date)
  kept.push(Correction { was, now: credit, reason: trimmed, stamp: access.stamp(tx) })
  db.corrections.put((member_id, date), kept)

  // This closes a call whose day has passed, so it's only done if her place would move.
  if db.open_call() is some(call)
      and call.stage is :check_in
      and access.any_card(db, dispatcher, member_id) is some(card)
      and call.line.get(member_id)?.hours != card.hours + db.credited(member_id, call.date) {
    roster.update_place(edit db, member_id, card, today: zone.to_local(tx.now).date)
  }

  true
}

// `date` and `time` are the hall's, and `made_by` is a name. `reason` is none unless the viewer may
// see it.
pub data ShownCorrection {
  date: Date,
  time: TimeOfDay,
  made_by: Text,
  was: Credit,
  now: Credit,
  reason: Text?,
}

pub data ShownCredit { hours: Credit, corrections: List<ShownCorrection>, may_correct: Bool }

// Returns none if she took no job on that date.
pub fn shown_credit(
  db: State,
  viewer: User,
  member_id: Str,
  date: Date,
  zone: ServerZone,
) -> ShownCredit? {
  hours = try db.credit(member_id, date)
  corrections = db.corrections_of(member_id, date).map(correction => {
    local = zone.to_local(correction.stamp.at)
    ShownCorrection {
      date: local.date,
      time: local.time,
      made_by: account.name_of(db, correction.stamp.user_id),
      was: correction.was,
      now: correction.now,
      reason: access.reason_to_show(viewer, member_id, correction),
    }
  })

  ShownCredit { hours, corrections, may_correct: access.may_correct(viewer, member_id) }
}
