// What the server saves. Rows are held in memory, and each change is synced to a log on disk before
// the reply is sent. state_rules.stet has the rules that every change has to follow.
part card_rules
part credit_rules
part credits
part state_rules

import time { Date }
import server/members
import server/private_rows { Private }
import server/saved_state
import server/store
import ./call { Call, Entry, Stamp }
import ./call_rules
import ./card { Card, Certificate, Hours }
import ./job { Job }
import ./matching { can_do }
import ./roles { Role }

// A form shows the message that follows each `where`.
pub type UserName = Text
  where not it.is_blank() and it.char_count() <= 100, "Enter a name of up to 100 characters."

pub type State {
  // By user id. Show these to others, and not email addresses.
  pub names: store.Table<Text, UserName> = store.Table(),

  // The certificates that this hall knows, by a form of the name that ignores capitals.
  pub certificates: store.Table<Text, Certificate> = store.Table(),

  // By user id. Only src/access.stet can look inside one.
  pub cards: store.Table<Text, Private<Card>, store.InMemory, CardIndexes> = store.Table(),

  pub calls: store.Table<Date, Call, store.InMemory, CallIndexes> = store.Table(),

  // A discarded call can be opened again, so a new call's ids start above any that one has used.
  pub first_job_id: Int = 1,

  // A new call's serial is likewise above that of any that was discarded.
  pub call_serial: Int = 0,

  // Those who took another out of a call that has been discarded, or by discarding it. They can't
  // join any call for that date.
  pub barred: store.Table<Date, List<Text>> = store.Table(),

  // Calls can be held ahead, in any order, so their dates don't say which was last.
  pub last_closed: Closing? = none,

  pub period: Period = 28,

  // By member and call, oldest first. They're kept apart from the call, which mustn't change once
  // it's closed.
  pub corrections: store.Table<(Text, Date), List<Correction>> = store.Table(),
}

// `date` is the call's, and `closed_on` is the day that it was closed in the hall.
pub data Closing { date: Date, closed_on: Date }

pub State is store.Tables

pub data CardIndexes { seniority: store.Index<Int> }

// No two members share a seniority number, so it settles every tie.
pub CardIndexes is store.Indexes<Text, Private<Card>> {
  fn add_keys(edit self, _id: Text, stored: Private<Card>) {
    @seniority.add_unique(stored.read_for_index(@seniority).seniority)
  }
}

pub data CallIndexes { open: store.Index<Bool> }

// Only one call is open at a time.
pub CallIndexes is store.Indexes<Date, Call> {
  fn add_keys(edit self, _date: Date, call: Call) {
    if call.stage is not :closed { @open.add_unique(true) }
  }
}

pub fn State.open_date(self) -> Date? {
  claim every date: Date {
    (result == date) == (@calls.row(date) is some(call) and call.stage is not :closed)
  }

  (try @calls.find(it => it.open, true)).0
}

pub fn State.open_call(self) -> Call? { @calls.get(try @open_date()) }

pub fn State.first_free_date(self, today: Date) -> Date? {
  var date = today
  while @calls.has(date) { date = try date.plus_days(1) }
  date
}

pub fn State.close_call(edit self, date: Date, today: Date) {
  var call = @calls.get(date) else panic("there's a call to close")
  call.close()
  @calls.put(date, call)
  @last_closed = Closing { date, closed_on: today }
}

pub fn State.is_barred(self, user_id: Str, date: Date) -> Bool {
  @barred.get(date)?.has(user_id) == true
}

pub fn State.bar(edit self, user_ids: List<Text>, date: Date) {
  @barred.put(date, (@barred.get(date) else []) + user_ids)
}

pub fn State.empty_call(self, date: Date) -> Call {
  Call(date, first_job_id: @first_job_id, serial: @call_serial)
}

// Data from an older release has no `last_closed`, and goes by the dates until a call is closed.
pub fn State.last_call(self) -> Call? {
  @calls.get(try (@last_closed?.date else @calls.all().reversed().limit(1).keys().pop()))
}

pub const database = saved_state.Database<State>.new()

// Users sign in with an email address that they've shown is theirs. Their session is in a cookie.
pub const store_options: saved_state.Options = saved_state.Options {
  members: members.Options {
    token_transport: :cookie,
    names: :confirmed_emails,
    top_role: Role.admin.rank(),  // so that an admin who leaves can be removed by another
  },
}

pub State is saved_state.Stored {
  keeps_members = true
  keeps_jobs = true
  staff_role = Role.dispatcher.rank()  // The lowest rank for an export that takes `Staff`.

  // This runs after every change, whichever mutation, job or sign-up made it. If a rule is broken,
  // nothing is saved, and the log names the first that was.
  fn rules(before: State, after: State, edit tx: saved_state.Tx) {
    // A new field won't compile until it's listed here, so that nobody forgets its rules.
    State {
      names: _,
      certificates: _,
      cards: _,
      calls: _,
      first_job_id: _,
      call_serial: _,
      barred: _,
      last_closed: _,
      period: _,
      corrections: _,
    } = after

    keep_rules_on_roles(before, after, edit tx)
    keep_rules_on_turns(before, after, edit tx)
    keep_rules_on_jobs(before, after, edit tx)
    keep_rules_on_line(before, after, edit tx)
    keep_rules_on_lost_turns(before, after, edit tx)
    keep_rules_on_discards(before, after, edit tx)
    keep_rules_on_corrections(before, after, edit tx)
    proved require if not tx.skips_proof and before.is_valid() { after.is_valid() }
  }

  // A release also tests these on the rows that it starts with.
  fn invariants(before: State, after: State, edit checks: saved_state.Checks) {
    on_own_date =
      after.calls.all_changes(before.calls, (date, _, now) => now is none or now?.date == date)
    checks.guard_rule("a call is saved under its own date", on_own_date)
    in_step = after.line_agrees_with_cards()
    checks.guard_rule("the line agrees with the cards", in_step)

    // Each guard's result is named here, since the proof doesn't get it from `have_passed`.
    proved require if before.is_valid() and checks.have_passed() and on_own_date and in_step {
      after.is_valid()
    }
  }
}
