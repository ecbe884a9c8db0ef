// Who may see and do what. Queries and mutations get their rows from these functions, and don't
// test the user themselves. An export that takes `Staff` is already only for dispatchers.
import calls { Seen }
import time { Date }
import server/backend { ServerZone, Staff, Tx, User }
import server/private_rows { Private }
import ./call { Call, Entry, Stamp }
import ./card { Card, Certificate }
import ./roles { Role }
import ./state { Correction, Credit, State }

const not_on_roster = "You aren't on the roster. Ask the dispatcher to add you."

pub fn is_dispatcher(user: User) -> Bool { user.role >= Role.dispatcher.rank() }
pub fn is_admin(user: User) -> Bool { user.role >= Role.admin.rank() }

// ## Cards

pub spec fn has_card(db: State, user: User) -> Bool { db.cards.row(user.id)?.owner == user.id }

pub fn own_card(db: State, user: User) -> Card? {
  claim (result is not none) == has_card(db, user)

  stored = try db.cards.get(user.id)
  copy try stored.read(private_rows.read_as(user.id))
}

// Only someone on the roster takes part in a call.
pub fn member_card(db: State, user: User) -> Card {
  own_card(db, user) else fail calls.forbidden(not_on_roster)
}

// Only the server can make a Staff, and it does that only for a dispatcher.
pub fn any_card(db: State, _dispatcher: Staff, member_id: Str) -> Card? {
  claim match result {
    some(card) => identical(db.cards.row(member_id), some(Private(member_id, card)))
    none => db.cards.row(member_id)?.owner != member_id
  }

  stored = try db.cards.get(member_id)
  copy try stored.read(private_rows.read_as(member_id))
}

// A dispatcher who also works could otherwise put herself at the front of the line.
pub fn may_change_card(dispatcher_id: Str, member_id: Str) -> Bool { dispatcher_id != member_id }

// Returns the member's card, or none if she has yet to get one.
pub fn card_to_change(db: State, dispatcher: Staff, tx: Tx, member_id: Str) -> Card? {
  if not may_change_card(tx.user_id, member_id) {
    fail calls.forbidden("You can't change your own card. Ask another dispatcher.")
  }

  if not db.names.has(member_id) { fail calls.not_found("That person has no account here.") }
  any_card(db, dispatcher, member_id)
}

// ## Credits

pub fn may_correct(viewer: User, member_id: Str) -> Bool {
  is_dispatcher(viewer) and viewer.id != member_id
}

pub fn credit_to_correct(
  db: State,
  _dispatcher: Staff,
  tx: Tx,
  member_id: Str,
  date: Date,
) -> Credit {
  if tx.user_id == member_id {
    fail calls.forbidden("You can't correct your own credit. Ask another dispatcher.")
  }

  db.credit(member_id, date) else fail calls.not_found("That member took no job in that call.")
}

// Every member can check a correction's figures, but why it was made may be personal.
pub fn reason_to_show(viewer: User, member_id: Str, correction: Correction) -> Text? {
  if is_dispatcher(viewer) or viewer.id == member_id { correction.reason } else { none }
}

// ## Calls

// Anyone can create an account, so having one isn't enough to see the hall's business.
pub fn is_let_in(db: State, user: User) -> Bool {
  claim result == not is_stranger(db, user)

  is_dispatcher(user) or db.cards.has(user.id)
}

pub spec fn is_stranger(db: State, user: User) -> Bool {
  user.role < Role.dispatcher.rank() and db.cards.row(user.id) is none
}

pub fn check_let_in(db: State, user: User) {
  if not is_let_in(db, user) { fail calls.forbidden(not_on_roster) }
}

// The line shows everyone's hours and seniority, but a member's certificates are her own business.
pub fn certificates_to_show(viewer: User, member_id: Str, entry: Entry) -> List<Certificate> {
  if is_dispatcher(viewer) or viewer.id == member_id { entry.certificates } else { [] }
}

pub fn saved_call(db: State, date: Date) -> Call {
  db.calls.get(date) else fail calls.not_found("There's no call for that day.")
}

// Returns a call that's to be changed. Its certificates were checked for its own day, so it can't
// be run on a later one.
pub fn live_call(db: State, date: Date, zone: ServerZone, now: Moment) -> Call {
  call = saved_call(db, date)
  if date < zone.to_local(now).date { fail calls.invalid("This call's day has passed.") }
  call
}

// The same, for a step that can't be undone, and so mustn't fall on a call that she never saw.
pub fn seen_call(db: State, date: Date, serial: Seen<Int>, zone: ServerZone, now: Moment) -> Call {
  call = live_call(db, date, zone, now)
  serial.check_unchanged(
    call.serial,
    message: "That call was discarded, and its date has a new one. Look at it, and try again.",
  )
  call
}

pub fn stamp(tx: Tx) -> Stamp { Stamp { user_id: tx.user_id, at: tx.now } }

// Whether this user is up in that call. The claims on what she's offered and on her pick share
// this.
pub spec fn is_up(db: State, user: User, call: Call, today: Date) -> Bool {
  has_card(db, user) and today <= call.date and call.turn() == user.id
}
