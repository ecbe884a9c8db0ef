// The dispatcher's roster, which has a card for each member.
import calls { Edit, Seen }
import fields
import time { Date }
import server/backend { Now, ServerZone, Staff, Tx }
import server/private_rows { Private }
import ./access
import ./account
import ./call { Call, Stamp }
import ./call_lookup
import ./call_rules
import ./card { Card, Carried, Hours }
import ./certificates
import ./people
import ./roles
import ./state { card_puts_her_in_step, database, Period, State }

// `certificates` repeats the names on the card, for the table to search.
pub data Member {
  key id: Text,
  name: Text,
  card: Card,
  total: Hours,
  certificates: Text,
  can_sign_in: Bool,
  may_change: Bool,
}

pub Member is fields.Fields

// Someone who has an account and no card.
pub data Newcomer { key id: Text, name: Text, email: Text, is_dispatcher: Bool }

pub data Roster {
  today: Date,
  date_of_totals: Date,
  period: Period,
  members: List<Member> = [],
  newcomers: List<Newcomer> = [],
}

export query list(dispatcher: Staff, zone: ServerZone, now: Now) -> Roster {
  (db, today) = (database.state(), zone.to_local(now).date)
  var roster = Roster { today, date_of_totals: db.date_of_totals(today), period: db.period }
  for person in database.members().list().items {
    (id, name) = (person.id, account.name_of(db, person.id))
    may_change = access.may_change_card(dispatcher.id, id)
    if access.any_card(db, dispatcher, id) is some(card) {
      can_sign_in = people.can_sign_in(person)
      names = card.tickets.map(ticket => ticket.certificate).join(", ")
      total = card.hours + db.credited(id, roster.date_of_totals)
      roster.members.push(Member {
        id,
        name,
        card,
        total,
        certificates: names,
        can_sign_in,
        may_change,
      })
    } else if may_change and not person.disabled {
      is_dispatcher = roles.with_rank(person.role) is not :member
      roster.newcomers.push(Newcomer { id, name, email: person.name, is_dispatcher })
    }
  }

  roster
}

// allow(mass-assignment): a dispatcher sets the whole card.
export mutation add(
  dispatcher: Staff,
  zone: ServerZone,
  edit db: State,
  edit tx: Tx,
  member_id: Text,
  card: Card,
) {
  if access.card_to_change(db, dispatcher, tx, member_id) is not none {
    fail calls.invalid("{account.name_of(db, member_id)} is already on the roster.")
  }

  save(edit db, member_id, card, today: zone.to_local(tx.now).date)
}

// allow(mass-assignment): a dispatcher sets the whole card.
export mutation update(
  dispatcher: Staff,
  zone: ServerZone,
  edit db: State,
  edit tx: Tx,
  member_id: Text,
  change: Edit<Card>,
) -> Card {
  card = change.over(saved_card(db, dispatcher, tx, member_id))
  save(edit db, member_id, card, today: zone.to_local(tx.now).date)
  card
}

// Outside work changes her carried hours often, so they're typed straight into the roster.
export mutation set_hours(
  dispatcher: Staff,
  zone: ServerZone,
  edit db: State,
  edit tx: Tx,
  member_id: Text,
  change: Edit<Carried>,
) -> Carried {
  var card = saved_card(db, dispatcher, tx, member_id)
  card.hours = change.over(card.hours)
  save(edit db, member_id, card, today: zone.to_local(tx.now).date)
  card.hours
}

// The cards that a clearing would change, with each one's carried hours, by member id.
pub data Clearing { hours: Map<Text, Carried> }

export query to_clear(dispatcher: Staff, db: State) -> Clearing {
  clearing_by(db, dispatcher, dispatcher.id)
}

// Returns how many cards it cleared.
export mutation clear_hours(
  dispatcher: Staff,
  zone: ServerZone,
  edit db: State,
  edit tx: Tx,
  seen: Seen<Clearing>,
) -> Int {
  claim succeeds == every id: Text {
    seen.value.hours.get(id) == hours_to_clear(old db, dispatcher, tx.user_id, id)
  }

  // It changes all the cards that she was asked about or none, and only their carried hours.
  claim if fails { identical(db, old db) } else { result == seen.value.hours.size }
  claim every id: Text {
    if succeeds and seen.value.hours.has(id) {
      access.any_card(old db, dispatcher, id) is some(was)
        and identical(access.any_card(db, dispatcher, id), some(Card { ..was, hours: 0 }))
    } else {
      identical(db.cards.row(id), (old db).cards.row(id))
    }
  }

  // It changes no credit or correction, nor a place that's fixed or whose day has passed.
  claim identical(db.corrections, (old db).corrections)
  claim every member: Text, day: Date {
    db.right_credit(member, day) == (old db).right_credit(member, day)
  }

  claim every day: Date {
    if (old db).calls.row(day) is some(was)
        and (was.stage is not :check_in or day < zone.to_local(tx.now).date) {
      db.calls.row(day) is some(call)
        and every member, entry in was.line { call.line.get(member)?.rank() == entry.rank() }
    }
  }

  clearing = clearing_by(db, dispatcher, tx.user_id)
  prove (seen.value == clearing)
    == every id: Text { seen.value.hours.get(id) == clearing.hours.get(id) }

  seen.check_unchanged(
    clearing,
    message: "The carried hours have changed since you were asked, so none were cleared. Look again.",
  )

  today = zone.to_local(tx.now).date
  for member_id, _ in clearing.hours {
    invariant if (old db).is_valid() { db.is_valid() }
    invariant db.only_follows_cards(old db, today)
    invariant every id: Text {
      if clearing.hours.has(id) and not _rest.has(id) {
        access.any_card(old db, dispatcher, id) is some(was)
          and identical(access.any_card(db, dispatcher, id), some(Card { ..was, hours: 0 }))
      } else {
        identical(db.cards.row(id), (old db).cards.row(id))
      }
    }

    card = access.any_card(db, dispatcher, member_id) else panic("she has a card to clear")
    prove identical(access.any_card(old db, dispatcher, member_id), some(card))
    cleared = Card { ..card, hours: 0 }
    put_card(edit db, member_id, cleared, today)
    prove identical(access.any_card(db, dispatcher, member_id), some(cleared))
  }

  clearing.hours.size
}

fn clearing_by(db: State, dispatcher: Staff, dispatcher_id: Str) -> Clearing {
  claim every id: Text {
    result.hours.get(id) == hours_to_clear(db, dispatcher, dispatcher_id, id)
  }

  var hours = Map<Text, Carried>()
  for id in db.cards.all().keys() {
    if access.may_change_card(dispatcher_id, id)
        and access.any_card(db, dispatcher, id) is some(card)
        and card.hours != 0 {
      hours[id] = card.hours
    }
  }

  Clearing { hours }
}

// Returns none if a clearing by that dispatcher is to leave this member's card alone.
spec fn hours_to_clear(db: State, dispatcher: Staff, dispatcher_id: Str, id: Str) -> Carried? {
  card = try access.any_card(db, dispatcher, id)
  if id == dispatcher_id or card.hours == 0 { none } else { card.hours }
}

export mutation set_period(_: Staff, edit db: State, edit tx: Tx, change: Edit<Period>) -> Period {
  access.check_may_set_period(tx)
  if db.open_date() is not none {
    fail calls.invalid("The period can't be changed while a call is open.")
  }

  db.period = change.over(db.period)
  db.period
}

// allow(mass-assignment): the card that was seen is only compared.
export mutation remove(
  dispatcher: Staff,
  zone: ServerZone,
  edit db: State,
  edit tx: Tx,
  member_id: Text,
  seen: Seen<Card>,
) {
  seen.check_unchanged(saved_card(db, dispatcher, tx, member_id))
  remove_card(edit db, member_id, Stamp.of(tx), today: zone.to_local(tx.now).date)
}

pub fn remove_card(edit db: State, member_id: Str, stamp: Stamp, today: Date) {
  db.cards.remove(member_id)
  take_out_of_line(edit db, member_id, stamp, today)
}

fn saved_card(db: State, dispatcher: Staff, tx: Tx, member_id: Str) -> Card {
  access.card_to_change(db, dispatcher, tx, member_id)
    else fail calls.not_found("{account.name_of(db, member_id)} isn't on the roster.")
}

fn save(edit db: State, member_id: Str, card: Card, today: Date) {
  if db.cards.find(it => it.seniority, card.seniority) is some((holder, _))
      and holder != member_id {
    message = "{account.name_of(db, holder)} already has number {card.seniority}."
    fail calls.invalid(message, field: "seniority")
  }

  for position, ticket in card.tickets {
    certificates.check_known(db, ticket.certificate)
    if card.tickets[..position].any(earlier => earlier.certificate == ticket.certificate) {
      fail calls.invalid("{ticket.certificate} is on the card twice.")
    }
  }

  put_card(edit db, member_id, card, today)
}

fn put_card(edit db: State, member_id: Str, card: Card, today: Date) {
  claim if (old db).is_valid() { db.is_valid() }
  claim db.only_follows_cards(old db, today)

  db.cards.put(member_id, Private(member_id, card))
  update_place(edit db, member_id, card, today)

  // No call has been opened, and if she's still waiting in the one that was, it has her new card.
  prove every date: Date {
    if db.calls.row(date) is some(call) and call.stage is not :closed {
      (old db).open_date() == date
    }
  }

  prove every date: Date {
    if db.calls.row(date) is some(call)
        and call.stage is not :closed
        and call.is_waiting(member_id) {
      call.line[member_id].certificates == card.certificates_on(call.date)
    }
  }

  prove every date: Date {
    if db.calls.row(date) is some(call) and call.stage is :check_in and call.is_waiting(member_id) {
      call.line[member_id].hours.units == card.hours.units + db.right_sum(member_id, date)
    }
  }

  prove if (old db).is_valid() { db.is_in_step(member_id) } by {
    if (old db).is_valid() { card_puts_her_in_step(db, member_id, card) }
  }

  prove every other: Text {
    if (old db).is_valid() and other != member_id { db.is_in_step(other) }
  }
}

// Has the open call follow a change to her card or her credits.
pub fn update_place(edit db: State, member_id: Str, card: Card, today: Date) {
  claim succeeds
  claim db.only_follows_cards(old db, today)

  // Any call that it changes has yet to start, or keeps its places.
  claim every day: Date {
    if db.calls.row(day) is some(call) {
      (old db).calls.row(day) is some(was)
        and (call.stage is :check_in
          or (call.stage is :closed and identical(call.line, was.line))
          or (was.stage is :calling and every member, _ in call.line { was.line.has(member) }))
        and call_rules.taking_out_ends_her_call(was, call)
        and call_rules.late_post_ends_her_call(was, call)
    }
  }

  // It changes no job, and no line but that of the open call, while its day hasn't passed.
  claim every day: Date {
    if (old db).calls.row(day) is some(was) {
      db.calls.row(day) is some(call)
        and identical(call.jobs, was.jobs)
        and (identical(call.line, was.line) or ((old db).open_date() == day and today <= day))
    }
  }

  credited = db.credited(member_id, db.open_date() else return)
  edit_if_waiting(edit db, member_id, today, call => call.update_card(member_id, card, credited))
}

// No job should be held for someone who can no longer take her turn.
pub fn take_out_of_line(edit db: State, member_id: Str, stamp: Stamp, today: Date) {
  edit_if_waiting(edit db, member_id, today, call => call.take_out(member_id, stamp))
}

fn edit_if_waiting(
  edit db: State,
  member_id: Str,
  today: Date,
  change: fn(edit Call) fails calls.CallError,
) {
  date = db.open_date() else return
  var call = call_lookup.saved_call(db, date)
  if not call.is_waiting(member_id) { return }

  // An open call has to follow her card, but one whose day has passed mustn't be rewritten.
  if date < today {
    db.close_call(date, today)
  } else {
    change(edit call)
    db.calls.put(date, call)
  }
}
