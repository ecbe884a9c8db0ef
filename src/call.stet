// One morning's call: its jobs, and the line of members who choose among them. turns.stet has the
// choosing. Neither file knows about roles, so access.stet says who may do each thing.
part turns
part staffing
part staffing_proof
part verdict_proof

import calls
import time { Date }
import server/backend { Tx }
import server/store
import ./card { Card, Hours, Seniority }
import ./job { Job }
import ./matching { can_do, filled, Held, is_plan, Need, Plan }

const max_jobs = 500

pub type Stage = check_in | calling | closed
pub type Status = waiting | took(Int) | passed | skipped

// A member's place in line. `hours` is her total, which is the carried hours on her card plus her
// credits. The rest is copied from her card, so that a past call still shows why it went as it did.
pub data Entry { hours: Hours, seniority: Seniority, certificates: Held, status: Status = :waiting }

pub type Move = taken_out | added_late | put_back

// Who made a change, and when.
pub data Stamp { user_id: Text, at: Moment }

pub fn Stamp.of(tx: Tx) -> Stamp { Stamp { user_id: tx.user_id, at: tx.now } }

// It doesn't say how she was taken out, since every member reads the record.
pub data LineChange { member: Text, move: Move, stamp: Stamp }

fn LineChange.is_taken_out_by_another(self) -> Bool {
  @move is :taken_out and @member != @stamp.user_id
}

// A member has one entry and an entry has one status, so nobody can have two jobs.
pub type Call {
  pub readonly date: Date,
  pub readonly stage: Stage = :check_in,
  pub readonly jobs: Map<Int, Job> = Map(),     // by an id that's never used again
  pub readonly line: Map<Text, Entry> = Map(),  // by user id, in no particular order
  pub readonly next_job_id: Int = 1,
  pub readonly line_record: List<LineChange> = [],  // oldest first
  pub readonly serial: Int = 0,  // tells it from a discarded call for the same date
  pub readonly late_posters: Set<Text> = Set(),  // whoever has posted a job after a pass
}
  // Whoever has taken a job holds its certificate.
  claim every _, entry in @line {
    if entry.status is :took(id) {
      @jobs.get(id) is some(job) and can_do(entry.certificates, job.needs)
    }
  }
  // No job goes to two people.
  // allow(slow-guard): a call is only read from our own disk, and its line is a few hundred at most.
  claim every a, first in @line {
    every b, second in @line {
      a == b or first.status is not :took(_) or first.status != second.status
    }
  }
  claim every id, _ in @jobs { id < @next_job_id }
  claim if @stage is :check_in {
    every _, entry in @line { entry.status is :waiting }
  }
  // Nobody who has taken another out is waiting, so she can't pick.
  claim every change in @line_record {
    if change.is_taken_out_by_another() { @line.get(change.stamp.user_id)?.status != :waiting }
  }
  // Nor is anyone who has posted a job after a pass.
  claim every poster in @late_posters { @line.get(poster)?.status != :waiting }

pub Call is store.Row

pub fn Call.new(date: Date, first_job_id: Int = 1, serial: Int = 0) -> Call {
  Call { date, next_job_id: first_job_id, serial }
}

pub fn Call.start(edit self) {
  @check_not_closed()
  if @stage is :calling { fail calls.invalid("The call has already started.") }
  if @jobs.is_empty() { fail calls.invalid("Post a job before you start the call.") }
  if @line.is_empty() { fail calls.invalid("Nobody has checked in yet.") }
  @stage = :calling
}

pub fn Call.close(edit self) {
  @check_not_closed()
  @stage = :closed
}

// Returns none if the call may be discarded.
pub fn Call.reason_to_keep(self, today: Date) -> Literal? {
  if @stage is :closed { return "This call has been closed" }
  if @line.any((_, entry) => entry.has_had_turn()) {
    return "Someone has picked or passed in this call"
  }

  if @stage is :calling and @date < today { return "This call was started and its day has passed" }
  none
}

pub fn Call.check_not_closed(self) {
  if @stage is :closed { fail calls.invalid("This call has been closed.") }
}

// ## Jobs

pub fn Call.is_taken(self, job_id: Int) -> Bool {
  @line.any((_, entry) => entry.status == :took(job_id))
}

pub fn Call.open_jobs(self) -> Map<Int, Job> {
  claim every id: Int {
    result.get(id) == if @is_taken(id) { none } else { @jobs.get(id) }
  }

  taken = Set.of(@line.filter_map((_, entry) => entry.job_id()))
  @jobs.filter((id, _) => not taken.has(id))
}

pub fn Entry.job_id(self) -> Int? {
  if @status is :took(id) { id } else { none }
}

pub fn Call.job_of(self, member: Str) -> Job? { copy @jobs[try @line.get(member)?.job_id()] }

// A pass is final, so whoever posts after one could hold work back until those ahead of her have
// gone. She can't be waiting, then or later.
pub fn Call.post(edit self, job: Job, poster: Str) {
  @check_not_closed()
  if @jobs.size >= max_jobs {
    fail calls.invalid("A call can have at most {max_jobs} jobs.")
  }

  if @has_pass() {
    if @is_waiting(poster) {
      fail calls.invalid(
        "Someone has passed, so you can't post jobs while you're waiting in line. Ask another dispatcher, or take your turn first."
      )
    }

    @late_posters.add(poster)
  }

  @jobs[@next_job_id] = job
  @next_job_id += 1
}

pub fn Call.withdraw(edit self, job_id: Int) {
  @check_not_closed()
  if @is_taken(job_id) {
    fail calls.invalid("Someone has taken that job, so it can't be withdrawn.")
  }

  if @jobs.swap_remove(job_id) is none {
    fail calls.invalid("That job has already been withdrawn.")
  }
}

// ## The line

pub fn Entry.has_had_turn(self) -> Bool { @status is :took(_) | :passed }

// The lowest rank goes first.
pub fn Entry.rank(self) -> (Int, Int) { (@hours.units, @seniority) }

// Returns whose turn it is, or none unless there's both a member waiting and a job to give out.
pub fn Call.turn(self) -> Text? {
  claim (result is not none)
    == (@stage is :calling
      and (any id, _ in @jobs { not @is_taken(id) })
      and (any _, entry in @line { entry.status is :waiting }))
  claim if result is some(member) {
    @line.get(member) is some(first) and first.status is :waiting and every _, other in @line {
      other.status is not :waiting
        or first.hours < other.hours
        or (first.hours == other.hours and first.seniority <= other.seniority)
    }
  }

  if @stage is not :calling or @open_jobs().is_empty() { return none }
  waiting = @line.keys().filter(member => @is_waiting(member))
  copy try waiting.min_by(member => @line[member].rank())
}

// Puts a member in line, or back in it if she was skipped. Anyone else who is there stays as she
// is. `credited` is what her work adds to the hours on her card. Go through `lost_turn.join_line`,
// which refuses whoever has lost her turn.
pub fn Call.check_in(edit self, member: Str, card: Card, stamp: Stamp, credited: Hours = 0) {
  proved require not @has_taken_another_out(member) and not @late_posters.has(member)

  @check_not_closed()
  certificates = card.certificates_on(@date)
  match @line.get(member) {
    none => {
      @line[member] = Entry {
        hours: card.hours + credited,
        seniority: card.seniority,
        certificates,
      }

      if @stage is :calling {
        @line_record.push(LineChange { member, move: :added_late, stamp })
      }
    }
    some(entry) if entry.status is :skipped => {
      @line[member] = Entry { ..entry, certificates, status: :waiting }
      @line_record.push(LineChange { member, move: :put_back, stamp })
    }
    some(entry) if entry.status is :waiting => {}
    some(_) => fail calls.invalid("That member has already had a turn.")
  }
}

// Before the call starts, the member is dropped from the line. After that, she shows as skipped.
pub fn Call.take_out(edit self, member: Str, stamp: Stamp) {
  @check_not_closed()
  entry = @line.get(member) else return
  if entry.has_had_turn() { fail calls.invalid("That member has already had a turn.") }
  if entry.status is :skipped { return }
  if member != stamp.user_id and @is_waiting(stamp.user_id) {
    fail calls.invalid(
      "You can't take someone else out of the line while you're waiting in it. Ask another dispatcher, or leave the line first."
    )
  }

  if @stage is :check_in { @line.swap_remove(member) } else { @line[member].status = :skipped }
  if @stage is :calling or member != stamp.user_id {
    @line_record.push(LineChange { member, move: :taken_out, stamp })
  }
}

pub fn Call.has_taken_another_out(self, user_id: Str) -> Bool {
  @line_record.any(change => change.stamp.user_id == user_id and change.is_taken_out_by_another())
}

// Everyone who has taken another out of this line, once for each time that she did.
pub fn Call.takers_out(self) -> List<Text> {
  @line_record
    .filter(change => change.is_taken_out_by_another())
    .map(change => change.stamp.user_id)
}

pub fn Call.has_another_waiting(self, user_id: Str) -> Bool {
  @line.any((member, entry) => member != user_id and entry.status is :waiting)
}

pub fn Call.has_pass(self) -> Bool { @line.any((_, entry) => entry.status is :passed) }

pub fn Call.is_waiting(self, member: Str) -> Bool { @line.get(member)?.status == :waiting }

// Follows a change to a waiting member's card or credits. Her place is fixed once the call has
// started.
pub fn Call.update_card(edit self, member: Str, card: Card, credited: Hours = 0) {
  claim if succeeds and @line.get(member) is some(entry) and entry.status is :waiting {
    entry.certificates == card.certificates_on(@date)
      and (@stage is :calling
        or (entry.hours == card.hours + credited and entry.seniority == card.seniority))
  }

  @check_not_closed()
  if not @is_waiting(member) { return }
  var entry = copy @line[member]
  entry.certificates = card.certificates_on(@date)
  if @stage is :check_in {
    (entry.hours, entry.seniority) = (card.hours + credited, card.seniority)
  }

  @line[member] = entry
}
