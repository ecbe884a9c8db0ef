// The rules that every change to the tables has to follow, by subject. `State.rules` runs them all.
// call_rules.stet has those that only look at one call, and card_rules.stet those that compare a
// call with the cards.
//
// `guard_rule` and `keeps_rule` both stop a change from being saved, and each `proved require` has
// `stet prove` show that no mutation makes such a change. Two of those proofs start from a valid
// state, which `State.invariants` guarantees.
part of state

// ## Who may change what

fn keep_rules_on_roles(before: State, after: State, edit tx: saved_state.Tx) {
  is_dispatcher = tx.role >= Role.dispatcher.rank()

  only_own_name = after.names.all_changes(before.names, (id, _, _) => id == tx.user_id)
  tx.guard_rule("only a dispatcher can set someone else's name", only_own_name or is_dispatcher)

  same_certificates = after.certificates.all_changes(before.certificates, (_, _, _) => false)
  kept_certificates =
    tx.keeps_rule("only a dispatcher changes the certificates", is_dispatcher or same_certificates)
  proved require kept_certificates

  by_another_dispatcher =
    after.cards.all_changes(before.cards, (id, _, _) => is_dispatcher and id != tx.user_id)
  kept_cards =
    tx.keeps_rule("only a dispatcher changes a card, and never her own", by_another_dispatcher)
  proved require kept_cards

  between_calls =
    after.period == before.period or (tx.role >= Role.admin.rank() and before.open_date() is none)
  kept_period = tx.keeps_rule("only an admin sets the period, between calls", between_calls)
  proved require kept_period

  own_business = after.calls.all_changes(before.calls, (_, old_call, new_call) => {
    old_call is some(was)
      and new_call is some(now)
      and call_rules.is_members_own_business(was, now, tx.user_id)
  })

  kept_own_business =
    tx.keeps_rule("only a dispatcher runs the call", is_dispatcher or own_business)
  proved require kept_own_business
}

// ## Picks and passes

fn keep_rules_on_turns(before: State, after: State, edit tx: saved_state.Tx) {
  in_turn = every_saved_call(
    before,
    after,
    (was, now) => call_rules.only_own_turn_is_taken(was, now, tx.user_id),
  )
  kept_in_turn = tx.keeps_rule("only the member whose turn it is can pick or pass", in_turn)
  proved require kept_in_turn

  only_status = every_saved_call(before, after, call_rules.turn_changes_only_her_status)
  kept_only_status = tx.keeps_rule("a turn changes nothing but her status", only_status)
  proved require kept_only_status

  loses_nothing = every_saved_call(before, after, call_rules.picks_lose_no_job)
  kept_loses_nothing =
    tx.keeps_rule("no pick lowers the number of jobs that can be filled", loses_nothing)
  proved require kept_loses_nothing

  is_certified = every_saved_call(before, after, (was, now) => after.certifies_picks(was, now))
  tx.guard_rule("a pick needs a certificate on her card that hasn't expired", is_certified)
  proved require if not tx.skips_proof and before.is_valid() { is_certified }

  is_final = every_saved_call(before, after, call_rules.decisions_stand)
    and every_discarded_call(before, after, (_, call) => call_rules.has_no_decision(call))
  kept_is_final = tx.keeps_rule("a pick, a pass and a closed call are final", is_final)
  proved require kept_is_final
}

// ## Jobs

fn keep_rules_on_jobs(before: State, after: State, edit tx: saved_state.Tx) {
  as_posted = every_saved_call(before, after, call_rules.jobs_stay_as_posted)
  kept_as_posted = tx.keeps_rule("a job is never edited", as_posted)
  proved require kept_as_posted

  new_ids = before.first_job_id <= after.first_job_id
    and every_saved_call(before, after, call_rules.job_ids_are_new)
    and every_discarded_call(before, after, (_, call) => call.next_job_id <= after.first_job_id)
  kept_new_ids = tx.keeps_rule("a job's id is never used again for the same date", new_ids)
  proved require kept_new_ids
}

// ## The line

fn keep_rules_on_line(before: State, after: State, edit tx: saved_state.Tx) {
  same_order = every_saved_call(before, after, call_rules.places_are_fixed)
  kept_same_order = tx.keeps_rule("nobody's place changes once the call has started", same_order)
  proved require kept_same_order

  placed_by_card = every_saved_call(before, after, (was, now) => after.sets_places(was, now))
  tx.guard_rule("a member's place in line comes from her card and her credits", placed_by_card)
  proved require if not tx.skips_proof and before.is_valid() { placed_by_card }

  stamp = Stamp { user_id: tx.user_id, at: tx.now }
  on_record =
    every_saved_call(before, after, (was, now) => call_rules.record_follows_line(was, now, stamp))
  kept_on_record = tx.keeps_rule("the record has each change to the line, and keeps it", on_record)
  proved require kept_on_record
}

// ## Losing a turn

fn keep_rules_on_lost_turns(before: State, after: State, edit tx: saved_state.Tx) {
  waits_her_turn = every_saved_call(
    before,
    after,
    (was, now) => call_rules.nobody_waiting_takes_another_out(was, now, tx.user_id),
  )
  kept_waits_her_turn = tx.keeps_rule("nobody who is waiting takes another out", waits_her_turn)
  proved require kept_waits_her_turn

  stays_out = every_saved_call(before, after, call_rules.taking_out_ends_her_call)
  kept_stays_out =
    tx.keeps_rule("nobody joins the line or picks after she has taken another out", stays_out)
  proved require kept_stays_out

  lists_posters = every_saved_call(
    before,
    after,
    (was, now) => call_rules.late_posters_are_listed(was, now, tx.user_id),
  )
  kept_lists_posters = tx.keeps_rule("a call lists whoever posts a job after a pass", lists_posters)
  proved require kept_lists_posters

  posters_stay_out = every_saved_call(before, after, call_rules.late_post_ends_her_call)
  kept_posters_stay_out =
    tx.keeps_rule("nobody waits or picks once she has posted a job after a pass", posters_stay_out)
  proved require kept_posters_stay_out
}

// ## Discards

fn keep_rules_on_discards(before: State, after: State, edit tx: saved_state.Tx) {
  new_serials = serials_are_new(before, after)
  kept_new_serials =
    tx.keeps_rule("a call's serial is never used again for the same date", new_serials)
  proved require kept_new_serials

  bars_for_good = discards_bar_takers(before, after, tx.user_id) and bars_last(before, after)
  kept_bars_for_good = tx.keeps_rule(
    "a discard bars for good whoever has taken another out, or does so by it",
    bars_for_good,
  )
  proved require kept_bars_for_good

  bars_hold = nobody_barred_joins(before, after)
  kept_bars_hold = tx.keeps_rule("nobody joins a call on a date that she's barred from", bars_hold)
  proved require kept_bars_hold
}

// So a request that names a discarded call can't fall on the one that replaces it.
fn serials_are_new(before: State, after: State) -> Bool {
  before.call_serial <= after.call_serial
    and after.calls.all_changes(before.calls, (_, was, now) => match (was?.serial, now?.serial) {
      (some(discarded), none) => discarded < after.call_serial
      (none, some(opened)) => before.call_serial <= opened
      (earlier, later) => earlier == later
    })
}

fn discards_bar_takers(before: State, after: State, user_id: Str) -> Bool {
  every_discarded_call(before, after, (date, call) => {
    call_rules.discard_bars_takers(call, user_id, id => after.is_barred(id, date))
  })
}

fn bars_last(before: State, after: State) -> Bool {
  after.barred.all_changes(before.barred, (date, was, _) => {
    (was else []).all(user_id => after.is_barred(user_id, date))
  })
}

fn nobody_barred_joins(before: State, after: State) -> Bool {
  after.calls.all_changes(before.calls, (date, was, now) => {
    call = now else return true
    call.line.all((member, _) => was?.line.has(member) == true or not after.is_barred(member, date))
  })
}

// ## Corrections

fn keep_rules_on_corrections(before: State, after: State, edit tx: saved_state.Tx) {
  only_added = corrections_are_only_added(before, after)
  kept_only_added = tx.keeps_rule("a correction is never altered or dropped", only_added)
  proved require kept_only_added

  not_her_own = is_corrected_by_another_dispatcher(before, after, tx.user_id, tx.role)
  kept_not_her_own =
    tx.keeps_rule("only a dispatcher corrects a credit, and never her own", not_her_own)
  proved require kept_not_her_own

  is_truthful = corrections_are_truthful(before, after, Stamp { user_id: tx.user_id, at: tx.now })
  kept_is_truthful =
    tx.keeps_rule("a correction says what it changed, who made it and when", is_truthful)
  proved require kept_is_truthful
}

fn corrections_are_only_added(before: State, after: State) -> Bool {
  after.corrections.all_changes(before.corrections, (_, was, now) => {
    kept = was else return true
    now is some(later) and kept.size <= later.size and later[..kept.size] == kept
  })
}

fn is_corrected_by_another_dispatcher(
  before: State,
  after: State,
  user_id: Str,
  role: Int,
) -> Bool {
  after.corrections.all_changes(
    before.corrections,
    (key, _, _) => role >= Role.dispatcher.rank() and key.0 != user_id,
  )
}

fn corrections_are_truthful(before: State, after: State, stamp: Stamp) -> Bool {
  after.corrections.all_changes(before.corrections, (key, was, now) => {
    added = now?.last() else return false
    now?.size == 1 + (was?.size else 0)
      and added.stamp == stamp
      and before.credit(key.0, key.1) == added.was
      and added.now != added.was
  })
}

// ## The calls that a change touches

// A change either saves a call or discards it. This is given each that it saves, as it was and as
// it is now. One that's being opened was empty.
fn every_saved_call(before: State, after: State, holds: fn(Call, Call) -> Bool) -> Bool {
  after.calls.all_changes(before.calls, (date, was, now) => {
    saved = now else return true
    holds(was else before.empty_call(date), saved)
  })
}

// This is given each that it discards, with its date.
fn every_discarded_call(before: State, after: State, holds: fn(Date, Call) -> Bool) -> Bool {
  after.calls.all_changes(before.calls, (date, was, now) => {
    (some(discarded), none) = (was, now) else return true
    holds(date, discarded)
  })
}
