// Clearing everyone's carried hours in one go. It's a part of the roster, so that its requests are
// at /_calls/roster.
part of roster

// The cards that a clearing would change, with each one's carried hours, by member id.
pub data Clearing { hours: Map<Text, Carried> }

export query to_clear(dispatcher: Staff, db: State) -> Clearing {
  clearing_by(db, dispatcher, dispatcher.id)
}

// Returns how many cards it cleared.
export mutation clear_hours(
  dispatcher: Staff,
  zone: ServerZone,
  edit db: State,
  edit tx: Tx,
  seen: Seen<Clearing>,
) -> Int {
  claim succeeds == every id: Text {
    seen.value.hours.get(id) == hours_to_clear(old db, dispatcher, tx.user_id, id)
  }

  // It changes all the cards that she was asked about or none, and only their carried hours.
  claim if fails { identical(db, old db) } else { result == seen.value.hours.size }
  claim every id: Text {
    if succeeds and seen.value.hours.has(id) {
      access.any_card(old db, dispatcher, id) is some(was)
        and identical(access.any_card(db, dispatcher, id), some(Card { ..was, hours: 0 }))
    } else {
      identical(db.cards.row(id), (old db).cards.row(id))
    }
  }

  // It changes no credit or correction, nor a place that's fixed or whose day has passed.
  claim identical(db.corrections, (old db).corrections)
  claim every member: Text, day: Date {
    db.right_credit(member, day) == (old db).right_credit(member, day)
  }

  claim every day: Date {
    if (old db).calls.row(day) is some(was)
        and (was.stage is not :check_in or day < zone.to_local(tx.now).date) {
      db.calls.row(day) is some(call)
        and every member, entry in was.line { call.line.get(member)?.rank() == entry.rank() }
    }
  }

  clearing = clearing_by(db, dispatcher, tx.user_id)
  prove (seen.value == clearing)
    == every id: Text { seen.value.hours.get(id) == clearing.hours.get(id) }

  seen.check_unchanged(
    clearing,
    message: "The carried hours have changed since you were asked, so none were cleared. Look again.",
  )

  today = zone.to_local(tx.now).date
  for member_id, _ in clearing.hours {
    invariant if (old db).is_valid() { db.is_valid() }
    invariant db.only_follows_cards(old db, today)
    invariant every id: Text {
      if clearing.hours.has(id) and not _rest.has(id) {
        access.any_card(old db, dispatcher, id) is some(was)
          and identical(access.any_card(db, dispatcher, id), some(Card { ..was, hours: 0 }))
      } else {
        identical(db.cards.row(id), (old db).cards.row(id))
      }
    }

    card = access.any_card(db, dispatcher, member_id) else panic("she has a card to clear")
    prove identical(access.any_card(old db, dispatcher, member_id), some(card))
    cleared = Card { ..card, hours: 0 }
    in_step.put_card(edit db, member_id, cleared, today)
    prove identical(access.any_card(db, dispatcher, member_id), some(cleared))
  }

  clearing.hours.size
}

fn clearing_by(db: State, dispatcher: Staff, dispatcher_id: Str) -> Clearing {
  claim every id: Text {
    result.hours.get(id) == hours_to_clear(db, dispatcher, dispatcher_id, id)
  }

  var hours = Map<Text, Carried>()
  for id in db.cards.all().keys() {
    if access.may_change_card(dispatcher_id, id)
        and access.any_card(db, dispatcher, id) is some(card)
        and card.hours != 0 {
      hours[id] = card.hours
    }
  }

  Clearing { hours }
}

// Returns none if a clearing by that dispatcher is to leave this member's card alone.
spec fn hours_to_clear(db: State, dispatcher: Staff, dispatcher_id: Str, id: Str) -> Carried? {
  card = try access.any_card(db, dispatcher, id)
  if id == dispatcher_id or card.hours == 0 { none } else { card.hours }
}
