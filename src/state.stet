// What the server saves, and the rules that every change has to follow. Rows are held in memory,
// and each change is synced to a log on disk before the reply is sent.
part card_rules
part credit_rules
part credits

import time { Date }
import server/members
import server/private_rows { Private }
import server/saved_state
import server/store
import ./call { Call, Entry, Stamp }
import ./call_rules
import ./card { Card, Certificate, Hours }
import ./job { Job }
import ./matching { can_do }
import ./roles { Role }

// A form shows the message that follows each `where`.
pub type UserName = Text
  where not it.is_blank() and it.char_count() <= 100, "Enter a name of up to 100 characters."

pub type State {
  // By user id. Show these to others, and not email addresses.
  pub names: store.Table<Text, UserName> = store.Table(),

  // The certificates that this hall knows, by a form of the name that ignores capitals.
  pub certificates: store.Table<Text, Certificate> = store.Table(),

  // By user id. Only src/access.stet can look inside one.
  pub cards: store.Table<Text, Private<Card>, store.InMemory, CardIndexes> = store.Table(),

  pub calls: store.Table<Date, Call, store.InMemory, CallIndexes> = store.Table(),

  // A discarded call can be opened again, so a new call's ids start above any that one has used.
  pub first_job_id: Int = 1,

  // A new call's serial is likewise above that of any that was discarded.
  pub call_serial: Int = 0,

  // Those who took another out of a call that has been discarded, or by discarding it. They can't
  // join any call for that date.
  pub barred: store.Table<Date, List<Text>> = store.Table(),

  // Calls can be held ahead, in any order, so their dates don't say which was last.
  pub last_closed: Closing? = none,

  pub period: Period = 28,

  // By member and call, oldest first. They're kept apart from the call, which mustn't change once
  // it's closed.
  pub corrections: store.Table<(Text, Date), List<Correction>> = store.Table(),
}

// `date` is the call's, and `closed_on` is the day that it was closed in the hall.
pub data Closing { date: Date, closed_on: Date }

pub State is store.Tables

pub data CardIndexes { seniority: store.Index<Int> }

// No two members share a seniority number, so it settles every tie.
pub CardIndexes is store.Indexes<Text, Private<Card>> {
  fn add_keys(edit self, _id: Text, stored: Private<Card>) {
    @seniority.add_unique(stored.read_for_index(@seniority).seniority)
  }
}

pub data CallIndexes { open: store.Index<Bool> }

// Only one call is open at a time.
pub CallIndexes is store.Indexes<Date, Call> {
  fn add_keys(edit self, _date: Date, call: Call) {
    if call.stage is not :closed { @open.add_unique(true) }
  }
}

pub fn State.open_date(self) -> Date? {
  claim every date: Date {
    (result == date) == (@calls.row(date) is some(call) and call.stage is not :closed)
  }

  (try @calls.find(it => it.open, true)).0
}

pub fn State.open_call(self) -> Call? { @calls.get(try @open_date()) }

pub fn State.first_free_date(self, today: Date) -> Date? {
  var date = today
  while @calls.has(date) { date = try date.plus_days(1) }
  date
}

pub fn State.close_call(edit self, date: Date, today: Date) {
  var call = @calls.get(date) else panic("there's a call to close")
  call.close()
  @calls.put(date, call)
  @last_closed = Closing { date, closed_on: today }
}

pub fn State.is_barred(self, user_id: Str, date: Date) -> Bool {
  @barred.get(date)?.has(user_id) == true
}

pub fn State.bar(edit self, user_ids: List<Text>, date: Date) {
  @barred.put(date, (@barred.get(date) else []) + user_ids)
}

pub fn State.empty_call(self, date: Date) -> Call {
  Call(date, first_job_id: @first_job_id, serial: @call_serial)
}

// Data from an older release has no `last_closed`, and goes by the dates until a call is closed.
pub fn State.last_call(self) -> Call? {
  @calls.get(try (@last_closed?.date else @calls.all().reversed().limit(1).keys().pop()))
}

pub const database = saved_state.Database<State>.new()

// Users sign in with an email address that they've shown is theirs. Their session is in a cookie.
pub const store_options: saved_state.Options = saved_state.Options {
  members: members.Options {
    token_transport: :cookie,
    names: :confirmed_emails,
    top_role: Role.admin.rank(),  // so that an admin who leaves can be removed by another
  },
}

pub State is saved_state.Stored {
  keeps_members = true
  keeps_jobs = true
  staff_role = Role.dispatcher.rank()  // The lowest rank for an export that takes `Staff`.

  // This runs after every change, whichever mutation, job or sign-up made it. If a rule is broken,
  // nothing is saved. `stet prove` also shows that no mutation breaks one that uses `keeps_rule`.
  fn rules(before: State, after: State, edit tx: saved_state.Tx) {
    State {
      names,
      certificates,
      cards,
      calls: _,
      first_job_id,
      call_serial,
      barred,
      last_closed: _,
      period,
      corrections,
    } = after

    is_dispatcher = tx.role >= Role.dispatcher.rank()

    only_own_name = names.all_changes(before.names, (id, _, _) => id == tx.user_id)
    tx.guard_rule("only a dispatcher can set someone else's name", only_own_name or is_dispatcher)

    same_certificates = certificates.all_changes(before.certificates, (_, _, _) => false)
    kept_certificates = tx.keeps_rule(
      "only a dispatcher changes the certificates",
      is_dispatcher or same_certificates,
    )
    proved require kept_certificates

    by_another_dispatcher =
      cards.all_changes(before.cards, (id, _, _) => is_dispatcher and id != tx.user_id)
    kept_cards =
      tx.keeps_rule("only a dispatcher changes a card, and never her own", by_another_dispatcher)
    proved require kept_cards

    between_calls =
      period == before.period or (tx.role >= Role.admin.rank() and before.open_date() is none)
    kept_period = tx.keeps_rule("only an admin sets the period, between calls", between_calls)
    proved require kept_period

    in_turn = every_call_change(
      before,
      after,
      (was, now) => call_rules.only_own_turn_is_taken(was, now, tx.user_id),
    )
    kept_in_turn = tx.keeps_rule("only the member whose turn it is can pick or pass", in_turn)
    proved require kept_in_turn

    only_status = every_call_change(before, after, call_rules.turn_changes_only_her_status)
    kept_only_status = tx.keeps_rule("a turn changes nothing but her status", only_status)
    proved require kept_only_status

    loses_nothing = every_call_change(before, after, call_rules.picks_lose_no_job)
    kept_loses_nothing =
      tx.keeps_rule("no pick lowers the number of jobs that can be filled", loses_nothing)
    proved require kept_loses_nothing

    is_final = every_kept_call(before, after, call_rules.decisions_stand)
      and after.calls.all_changes(before.calls, (_, was, now) => {
        call = was else return true
        now is not none or call_rules.has_no_decision(call)
      })

    kept_is_final = tx.keeps_rule("a pick, a pass and a closed call are final", is_final)
    proved require kept_is_final

    as_posted = every_call_change(before, after, call_rules.jobs_stay_as_posted)
    kept_as_posted = tx.keeps_rule("a job is never edited", as_posted)
    proved require kept_as_posted

    same_order = every_kept_call(before, after, call_rules.places_are_fixed)
    kept_same_order = tx.keeps_rule("nobody's place changes once the call has started", same_order)
    proved require kept_same_order

    new_ids = before.first_job_id <= first_job_id
      and every_call_change(before, after, call_rules.job_ids_are_new)
    kept_new_ids = tx.keeps_rule("a job's id is never used again for the same date", new_ids)
    proved require kept_new_ids

    new_serials = before.call_serial <= call_serial
      and after.calls.all_changes(before.calls, (_, was, now) => match (was?.serial, now?.serial) {
        (some(discarded), none) => discarded < call_serial
        (none, some(opened)) => before.call_serial <= opened
        (earlier, later) => earlier == later
      })

    kept_new_serials =
      tx.keeps_rule("a call's serial is never used again for the same date", new_serials)
    proved require kept_new_serials

    own_business = after.calls.all_changes(before.calls, (_, old_call, new_call) => {
      old_call is some(was)
        and new_call is some(now)
        and call_rules.is_members_own_business(was, now, tx.user_id)
    })

    kept_own_business =
      tx.keeps_rule("only a dispatcher runs the call", is_dispatcher or own_business)
    proved require kept_own_business

    placed_by_card = every_call_change(before, after, (was, now) => after.sets_places(was, now))
    tx.guard_rule("a member's place in line comes from her card and her credits", placed_by_card)

    is_certified = every_call_change(before, after, (was, now) => after.certifies_picks(was, now))
    tx.guard_rule("a pick needs a certificate on her card that hasn't expired", is_certified)

    stamp = Stamp { user_id: tx.user_id, at: tx.now }
    on_record =
      every_kept_call(before, after, (was, now) => call_rules.record_follows_line(was, now, stamp))
    kept_on_record =
      tx.keeps_rule("the record has each change to the line, and keeps it", on_record)
    proved require kept_on_record

    waits_her_turn = every_kept_call(
      before,
      after,
      (was, now) => call_rules.nobody_waiting_takes_another_out(was, now, tx.user_id),
    )
    kept_waits_her_turn = tx.keeps_rule("nobody who is waiting takes another out", waits_her_turn)
    proved require kept_waits_her_turn

    stays_out = every_kept_call(before, after, call_rules.taking_out_ends_her_call)
    kept_stays_out =
      tx.keeps_rule("nobody joins the line or picks after she has taken another out", stays_out)
    proved require kept_stays_out

    lists_posters = every_kept_call(
      before,
      after,
      (was, now) => call_rules.late_posters_are_listed(was, now, tx.user_id),
    )
    kept_lists_posters =
      tx.keeps_rule("a call lists whoever posts a job after a pass", lists_posters)
    proved require kept_lists_posters

    posters_stay_out = every_kept_call(before, after, call_rules.late_post_ends_her_call)
    kept_posters_stay_out = tx.keeps_rule(
      "nobody waits or picks once she has posted a job after a pass",
      posters_stay_out,
    )
    proved require kept_posters_stay_out

    bars_last = barred.all_changes(before.barred, (date, was, _) => {
      (was else []).all(user_id => after.is_barred(user_id, date))
    })

    discard_bars = after.calls.all_changes(before.calls, (date, was, now) => {
      (some(discarded), none) = (was, now) else return true
      call_rules.discard_bars_takers(discarded, tx.user_id, id => after.is_barred(id, date))
    })

    kept_discard_bars = tx.keeps_rule(
      "a discard bars for good whoever has taken another out, or does so by it",
      discard_bars and bars_last,
    )
    proved require kept_discard_bars

    bars_hold = after.calls.all_changes(before.calls, (date, was, now) => {
      call = now else return true
      call.line.all(
        (member, _) => was?.line.has(member) == true or not after.is_barred(member, date)
      )
    })

    kept_bars_hold =
      tx.keeps_rule("nobody joins a call on a date that she's barred from", bars_hold)
    proved require kept_bars_hold

    only_added = corrections.all_changes(before.corrections, (_, was, now) => {
      kept = was else return true
      now is some(later) and kept.size <= later.size and later[..kept.size] == kept
    })

    kept_only_added = tx.keeps_rule("a correction is never altered or dropped", only_added)
    proved require kept_only_added

    not_her_own = corrections.all_changes(
      before.corrections,
      (key, _, _) => is_dispatcher and key.0 != tx.user_id,
    )
    kept_not_her_own =
      tx.keeps_rule("only a dispatcher corrects a credit, and never her own", not_her_own)
    proved require kept_not_her_own

    is_truthful = corrections.all_changes(before.corrections, (key, was, now) => {
      added = now?.last() else return false
      now?.size == 1 + (was?.size else 0)
        and added.stamp == stamp
        and before.credit(key.0, key.1) == added.was
        and added.now != added.was
    })

    kept_is_truthful =
      tx.keeps_rule("a correction says what it changed, who made it and when", is_truthful)
    proved require kept_is_truthful

    // These proofs start from a valid state, which `invariants` guarantees.
    if not tx.skips_proof {
      proved require if before.is_valid() { after.is_valid() }
      proved require if before.is_valid() { placed_by_card }
      proved require if before.is_valid() { is_certified }
    }
  }

  // A release also tests these on the rows that it starts with.
  fn invariants(before: State, after: State, edit checks: saved_state.Checks) {
    on_own_date =
      after.calls.all_changes(before.calls, (date, _, now) => now is none or now?.date == date)
    checks.guard_rule("a call is saved under its own date", on_own_date)
    in_step = after.line_agrees_with_cards()
    checks.guard_rule("the line agrees with the cards", in_step)

    // Each guard's result is named here, since the proof doesn't get it from `have_passed`.
    proved require if before.is_valid() and checks.have_passed() and on_own_date and in_step {
      after.is_valid()
    }
  }
}

// A call that's being opened or discarded is compared with an empty one.
fn every_call_change(before: State, after: State, holds: fn(Call, Call) -> Bool) -> Bool {
  after.calls.all_changes(
    before.calls,
    (date, was, now) => holds(was else before.empty_call(date), now else after.empty_call(date)),
  )
}

// The same, but it leaves out a call that's being discarded.
fn every_kept_call(before: State, after: State, holds: fn(Call, Call) -> Bool) -> Bool {
  after.calls.all_changes(before.calls, (date, was, now) => {
    kept = now else return true
    holds(was else before.empty_call(date), kept)
  })
}
