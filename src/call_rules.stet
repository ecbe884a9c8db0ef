// How a saved call may change. state_rules.stet holds every change to these, whichever mutation
// made it. Most compare the call before the change with the call after.
import ./call { Call, Entry, LineChange, Move, Stamp }

// ## Who may change what

// All that a member can do is check herself in or out before the start, and then take her turn.
pub fn is_members_own_business(before: Call, after: Call, user_id: Str) -> Bool {
  after.stage == before.stage
    and after.jobs == before.jobs
    and before.line.all((member, _) => member == user_id or after.line.has(member))
    and after.line.all((member, entry) => {
      before.line.get(member) == entry
        or (member == user_id and (before.stage is :check_in or entry.has_had_turn()))
    })
}

// ## Picks and passes

pub fn only_own_turn_is_taken(before: Call, after: Call, user_id: Str) -> Bool {
  after.line.all((member, entry) => {
    not entry.has_had_turn()
      or before.line.get(member)?.status == entry.status
      or (member == user_id and before.turn() == member)
  })
}

// Otherwise a pick could bring its own certificate, or make up for the job that it loses by adding
// a job or a member.
pub fn turn_changes_only_her_status(before: Call, after: Call) -> Bool {
  after.line.all((member, entry) => {
    if not entry.has_had_turn() or before.line.get(member)?.status == entry.status { return true }
    before.line.get(member) == Entry { ..entry, status: :waiting }
      and after.jobs == before.jobs
      and before.line.all((other, was) => other == member or after.line.get(other) == was)
      and after.line.all((other, _) => before.line.has(other))
  })
}

pub fn picks_lose_no_job(before: Call, after: Call) -> Bool {
  after.line.all((member, entry) => {
    :took(job_id) = entry.status else return true
    if before.line.get(member)?.status == entry.status { return true }
    (could, can) = (before.fillable(), after.fillable())
    is_specialist = after.jobs.get(job_id)?.needs is not none
    1 + can.total >= could.total and Int(is_specialist) + can.specialist >= could.specialist
  })
}

pub fn decisions_stand(before: Call, after: Call) -> Bool {
  if before.stage is :closed { return after == before }
  if before.stage is :calling and after.stage is :check_in { return false }
  before.line.all((member, entry) => not entry.has_had_turn() or after.line.get(member) == entry)
}

// Only such a call may be discarded.
pub fn has_no_decision(call: Call) -> Bool {
  call.stage is not :closed and call.line.all((_, entry) => entry.status is :waiting | :skipped)
}

// ## Jobs

// A job can be withdrawn but not edited, so a member gets the job that she was shown.
pub fn jobs_stay_as_posted(before: Call, after: Call) -> Bool {
  before.jobs.all((id, job) => not after.jobs.has(id) or after.jobs.get(id) == job)
}

// So a request that names a job can't fall on one that's posted later.
pub fn job_ids_are_new(before: Call, after: Call) -> Bool {
  before.next_job_id <= after.next_job_id
    and after.jobs.all((id, _) => before.jobs.has(id) or before.next_job_id <= id)
}

// ## The line

pub fn places_are_fixed(before: Call, after: Call) -> Bool {
  before.stage is :check_in or before.line.all((member, entry) => {
    after.line.get(member) is some(later) and later.rank() == entry.rank()
  })
}

// The record keeps what it had, and gains one entry for each move that's due one, and no others.
pub fn record_follows_line(before: Call, after: Call, stamp: Stamp) -> Bool {
  kept = before.line_record.size
  if after.line_record.size < kept or after.line_record[..kept] != before.line_record {
    return false
  }

  added = after.line_record[kept..]
  added.all(change => added.count(other => other == change) == 1)
    and added.all(change => {
      change.stamp == stamp and move_to_record(before, after, change.member, stamp) == change.move
    })
    and before.line.all((member, _) => is_recorded(before, after, member, stamp, added))
    and after.line.all((member, _) => is_recorded(before, after, member, stamp, added))
}

fn is_recorded(before: Call, after: Call, member: Str, stamp: Stamp, added: [LineChange]) -> Bool {
  move = move_to_record(before, after, member, stamp) else return true
  added.has(LineChange { member, move, stamp })
}

fn move_to_record(before: Call, after: Call, member: Str, stamp: Stamp) -> Move? {
  has_started = before.stage is not :check_in
  match (before.line.get(member)?.status, after.line.get(member)?.status) {
    (some(:waiting), none | some(:skipped)) if has_started or member != stamp.user_id => :taken_out
    (none, some(_)) if has_started => :added_late
    (some(:skipped), some(:waiting)) => :put_back
    else => none
  }
}

// ## Losing a turn

pub fn nobody_waiting_takes_another_out(before: Call, after: Call, user_id: Str) -> Bool {
  not before.is_waiting(user_id) or before.line.all((member, entry) => {
    member == user_id or entry.status is not :waiting or after.is_waiting(member)
  })
}

// Whatever she had before the change, she gains neither a place in line nor a job by it.
pub fn taking_out_ends_her_call(before: Call, after: Call) -> Bool {
  after.line_record.all(change => {
    taker = change.stamp.user_id
    if change.move is not :taken_out or change.member == taker { return true }
    not after.is_waiting(taker) and after.line.get(taker) == before.line.get(taker)
  })
}

// Whoever posts a job after a pass is listed for good, and nobody else is.
pub fn late_posters_are_listed(before: Call, after: Call, user_id: Str) -> Bool {
  posts_late = before.line.any((_, entry) => entry.status is :passed)
    and after.jobs.any((id, _) => not before.jobs.has(id))
  (not posts_late or after.late_posters.has(user_id))
    and before.late_posters.all(poster => after.late_posters.has(poster))
    and after.late_posters.all(poster => {
      before.late_posters.has(poster) or (posts_late and poster == user_id)
    })
}

// As for taking another out, she gains neither a place in line nor a job.
pub fn late_post_ends_her_call(before: Call, after: Call) -> Bool {
  after.late_posters.all(poster => {
    not after.is_waiting(poster) and after.line.get(poster) == before.line.get(poster)
  })
}

// ## Discards

// Its record goes with a discarded call, and anyone who is waiting in it is taken out.
pub fn discard_bars_takers(discarded: Call, user_id: Str, is_barred: fn(Str) -> Bool) -> Bool {
  discarded.line_record.all(change => {
    taker = change.stamp.user_id
    change.move is not :taken_out or change.member == taker or is_barred(taker)
  })
    and discarded.line.all((member, entry) => {
      member == user_id or entry.status is not :waiting or is_barred(user_id)
    })
}
