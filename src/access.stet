// Who may see and do what. Queries and mutations ask these functions, and don't test the user's
// role themselves. An export that takes `Staff` is already only for dispatchers. What goes by her
// place in a call is in turns.stet and lost_turn.stet.
import calls
import time { Date }
import server/backend { Staff, Tx, User }
import server/members
import server/private_rows { Private }
import ./call { Call, Entry }
import ./card { Card, Certificate }
import ./roles { Role }
import ./state { Correction, Credit, State }

const not_on_roster = "You aren't on the roster. Ask the dispatcher to add you."

pub fn is_dispatcher(user: User) -> Bool { user.role >= Role.dispatcher.rank() }
pub fn is_admin(user: User) -> Bool { user.role >= Role.admin.rank() }

// ## Accounts and the period

// Each may change the accounts of a lower rank, and an admin may also change another admin's.
pub fn may_change_account(staff: Staff, account: members.Member) -> Bool {
  account.role < staff.role
    or (account.role == staff.role and staff.role >= Role.admin.rank() and account.id != staff.id)
}

pub fn check_may_invite(staff: Staff, role: Role) {
  if role is not :member { check_may_give_roles(staff) }
}

pub fn check_may_give_roles(staff: Staff) { check_admin(staff.role) }
pub fn check_may_set_period(tx: Tx) { check_admin(tx.role) }

fn check_admin(rank: Int) {
  if rank < Role.admin.rank() { fail calls.forbidden("You aren't allowed to do that.") }
}

// ## Cards

pub spec fn has_card(db: State, user: User) -> Bool { db.cards.row(user.id)?.owner == user.id }

pub fn own_card(db: State, user: User) -> Card? {
  claim (result is not none) == has_card(db, user)

  stored = try db.cards.get(user.id)
  copy try stored.read(private_rows.read_as(user.id))
}

// Only someone on the roster takes part in a call.
pub fn member_card(db: State, user: User) -> Card {
  own_card(db, user) else fail calls.forbidden(not_on_roster)
}

// Only the server can make a Staff, and it does that only for a dispatcher.
pub fn any_card(db: State, _dispatcher: Staff, member_id: Str) -> Card? {
  claim match result {
    some(card) => identical(db.cards.row(member_id), some(Private(member_id, card)))
    none => db.cards.row(member_id)?.owner != member_id
  }

  stored = try db.cards.get(member_id)
  copy try stored.read(private_rows.read_as(member_id))
}

// A dispatcher who also works could otherwise put herself at the front of the line.
pub fn may_change_card(dispatcher_id: Str, member_id: Str) -> Bool { dispatcher_id != member_id }

// Returns the member's card, or none if she has yet to get one.
pub fn card_to_change(db: State, dispatcher: Staff, tx: Tx, member_id: Str) -> Card? {
  if not may_change_card(tx.user_id, member_id) {
    fail calls.forbidden("You can't change your own card. Ask another dispatcher.")
  }

  if not db.names.has(member_id) { fail calls.not_found("That person has no account here.") }
  any_card(db, dispatcher, member_id)
}

// ## Credits

pub fn may_correct(viewer: User, member_id: Str) -> Bool {
  is_dispatcher(viewer) and viewer.id != member_id
}

pub fn credit_to_correct(
  db: State,
  _dispatcher: Staff,
  tx: Tx,
  member_id: Str,
  date: Date,
) -> Credit {
  if tx.user_id == member_id {
    fail calls.forbidden("You can't correct your own credit. Ask another dispatcher.")
  }

  db.credit(member_id, date) else fail calls.not_found("That member took no job in that call.")
}

// Every member can check a correction's figures, but why it was made may be personal.
pub fn reason_to_show(viewer: User, member_id: Str, correction: Correction) -> Text? {
  if is_dispatcher(viewer) or viewer.id == member_id { correction.reason } else { none }
}

// ## Calls

// Anyone can create an account, so having one isn't enough to see the hall's business.
pub fn is_let_in(db: State, user: User) -> Bool {
  claim result == not is_stranger(db, user)

  is_dispatcher(user) or db.cards.has(user.id)
}

pub spec fn is_stranger(db: State, user: User) -> Bool {
  user.role < Role.dispatcher.rank() and db.cards.row(user.id) is none
}

pub fn check_let_in(db: State, user: User) {
  if not is_let_in(db, user) { fail calls.forbidden(not_on_roster) }
}

// The line shows everyone's hours and seniority, but a member's certificates are her own business.
pub fn certificates_to_show(viewer: User, member_id: Str, entry: Entry) -> List<Certificate> {
  if is_dispatcher(viewer) or viewer.id == member_id { entry.certificates } else { [] }
}

// Whether this user is up in that call. The claims on what she's offered and on her pick share
// this.
pub spec fn is_up(db: State, user: User, call: Call, today: Date) -> Bool {
  has_card(db, user) and today <= call.date and call.turn() == user.id
}
