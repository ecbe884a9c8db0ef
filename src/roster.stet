// The dispatcher's roster, which has a card for each member.
part clearing
part period

import calls { Edit, Seen }
import fields
import time { Date }
import server/backend { Now, ServerZone, Staff, Tx }
import ./access
import ./account
import ./call { Stamp }
import ./card { Card, Carried, Hours }
import ./certificates
import ./in_step
import ./people
import ./roles
import ./state { database, Period, State }

// `certificates` repeats the names on the card, for the table to search.
pub data Member {
  key id: Text,
  name: Text,
  card: Card,
  total: Hours,
  certificates: Text,
  can_sign_in: Bool,
  may_change: Bool,
}

pub Member is fields.Fields

// Someone who has an account and no card.
pub data Newcomer { key id: Text, name: Text, email: Text, is_dispatcher: Bool }

pub data Roster {
  today: Date,
  date_of_totals: Date,
  period: Period,
  members: List<Member> = [],
  newcomers: List<Newcomer> = [],
}

export query list(dispatcher: Staff, zone: ServerZone, now: Now) -> Roster {
  (db, today) = (database.state(), zone.to_local(now).date)
  var roster = Roster { today, date_of_totals: db.date_of_totals(today), period: db.period }
  for person in database.members().list().items {
    (id, name) = (person.id, account.name_of(db, person.id))
    may_change = access.may_change_card(dispatcher.id, id)
    if access.any_card(db, dispatcher, id) is some(card) {
      can_sign_in = people.can_sign_in(person)
      names = card.tickets.map(ticket => ticket.certificate).join(", ")
      total = card.hours + db.credited(id, roster.date_of_totals)
      roster.members.push(Member {
        id,
        name,
        card,
        total,
        certificates: names,
        can_sign_in,
        may_change,
      })
    } else if may_change and not person.disabled {
      is_dispatcher = roles.with_rank(person.role) is not :member
      roster.newcomers.push(Newcomer { id, name, email: person.name, is_dispatcher })
    }
  }

  roster
}

// allow(mass-assignment): a dispatcher sets the whole card.
export mutation add(
  dispatcher: Staff,
  zone: ServerZone,
  edit db: State,
  edit tx: Tx,
  member_id: Text,
  card: Card,
) {
  if access.card_to_change(db, dispatcher, tx, member_id) is not none {
    fail calls.invalid("{account.name_of(db, member_id)} is already on the roster.")
  }

  save(edit db, member_id, card, today: zone.to_local(tx.now).date)
}

// allow(mass-assignment): a dispatcher sets the whole card.
export mutation update(
  dispatcher: Staff,
  zone: ServerZone,
  edit db: State,
  edit tx: Tx,
  member_id: Text,
  change: Edit<Card>,
) -> Card {
  card = change.over(saved_card(db, dispatcher, tx, member_id))
  save(edit db, member_id, card, today: zone.to_local(tx.now).date)
  card
}

// Outside work changes her carried hours often, so they're typed straight into the roster.
export mutation set_hours(
  dispatcher: Staff,
  zone: ServerZone,
  edit db: State,
  edit tx: Tx,
  member_id: Text,
  change: Edit<Carried>,
) -> Carried {
  var card = saved_card(db, dispatcher, tx, member_id)
  card.hours = change.over(card.hours)
  save(edit db, member_id, card, today: zone.to_local(tx.now).date)
  card.hours
}

// allow(mass-assignment): the card that was seen is only compared.
export mutation remove(
  dispatcher: Staff,
  zone: ServerZone,
  edit db: State,
  edit tx: Tx,
  member_id: Text,
  seen: Seen<Card>,
) {
  seen.check_unchanged(saved_card(db, dispatcher, tx, member_id))
  in_step.remove_card(edit db, member_id, Stamp.of(tx), today: zone.to_local(tx.now).date)
}

fn saved_card(db: State, dispatcher: Staff, tx: Tx, member_id: Str) -> Card {
  access.card_to_change(db, dispatcher, tx, member_id)
    else fail calls.not_found("{account.name_of(db, member_id)} isn't on the roster.")
}

fn save(edit db: State, member_id: Str, card: Card, today: Date) {
  if db.cards.find(it => it.seniority, card.seniority) is some((holder, _))
      and holder != member_id {
    message = "{account.name_of(db, holder)} already has number {card.seniority}."
    fail calls.invalid(message, field: "seniority")
  }

  for position, ticket in card.tickets {
    certificates.check_known(db, ticket.certificate)
    if card.tickets[..position].any(earlier => earlier.certificate == ticket.certificate) {
      fail calls.invalid("{ticket.certificate} is on the card twice.")
    }
  }

  in_step.put_card(edit db, member_id, card, today)
}
