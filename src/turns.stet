// Which jobs a member is offered on her turn, and what happens when she picks or passes.
part of call

// The most jobs that the waiting members could fill between them, and the most that need a
// certificate. Some plan always reaches both at once.
pub data Fillable { total: Int, specialist: Int }

pub type Verdict =
  | offered
  | unavailable  // It has been taken or withdrawn.
  | uncertified
  | lowers_total
  | lowers_specialist

pub fn Call.fillable(self) -> Fillable {
  claim @can_fill_exactly(result)

  open = @open_ids_by_scarcity()
  specialist = open.filter(id => @jobs[id].needs is not none)
  most = Fillable { total: @most_fillable_of(open), specialist: @most_fillable_of(specialist) }
  prove every id: Int { specialist.has(id) == (@is_open(id) and @is_specialist(id)) }
  proof both_are_reached(self, open, specialist, most)
  most
}

// The jobs that the fewest members can do come first. Any order gives the same count, but in this
// one the search seldom has to move someone whom it has placed, which is its slow part.
fn Call.open_ids_by_scarcity(self) -> List<Int> {
  claim result.all_distinct(id => id) and every id: Int { result.has(id) == @is_open(id) }

  var holders = Map<Text, Int>()
  for _, entry in @line {
    if entry.status is not :waiting { continue }
    for name in entry.certificates { holders.get_or_insert(name, 0) += 1 }
  }

  @open_jobs().keys().sorted_by(id => match @jobs[id].needs {
    some(name) => holders.get(name) else 0
    none => @line.size
  })
}

fn Call.most_fillable_of(self, job_ids: [Int]) -> Int {
  proved require job_ids.all_distinct(id => id) and every id in job_ids { @is_open(id) }
  claim @is_most_within(job_ids, result)

  members = @line.keys().filter(member => @is_waiting(member))
  crew = members.map(member => @line[member].certificates)
  needs = job_ids.map(id => @jobs[id].needs)
  most = matching.most_fillable(crew, needs)
  proof counts_the_same(self, members, crew, job_ids, needs, most)
  most
}

// Judges a pick by making it on a copy of the call, and counting what can still be filled.
pub fn Call.verdict(self, member: Str, job_id: Int) -> Verdict {
  require @stage is :calling and @is_waiting(member)
  claim result == @right_verdict(member, job_id)

  // The board is never protected by leaving her with nothing.
  claim if result is :lowers_total | :lowers_specialist {
    any other: Int { @right_verdict(member, other) is :offered }
  }

  job = @jobs.get(job_id) else return :unavailable
  if @is_taken(job_id) { return :unavailable }
  if not can_do(@line[member].certificates, job.needs) { return :uncertified }

  picked = @with_status(member, :took(job_id))
  (before, after) = (@fillable(), picked.fillable())
  proof counts_decide(self, picked, Hire { member, job_id }, before, after)
  proof has_an_offer(self, Hire { member, job_id }, before)
  if 1 + after.total < before.total { return :lowers_total }
  if Int(job.needs is not none) + after.specialist < before.specialist { return :lowers_specialist }
  :offered
}

pub fn Call.pick(edit self, member: Str, job_id: Int) {
  claim succeeds
    == ((old self).turn() == member and (old self).right_verdict(member, job_id) is :offered)
  claim if fails { identical(self, old self) } else { @line.get(member)?.status == :took(job_id) }

  // Nobody picks after she has taken another out of the line, or posted a job after a pass.
  claim if succeeds { not (old self).has_taken_another_out(member) }
  claim if succeeds { not (old @late_posters).has(member) }
  claim @line_record == old @line_record and identical(@late_posters, old @late_posters)
  claim every other: Text {
    other == member or @line.get(other) == (old @line).get(other)
  }

  // The job that she took, and those that the rest can fill, come to as many as before.
  claim if succeeds { 1 + @fillable().total >= (old self).fillable().total }
  claim if succeeds {
    Int(@jobs[job_id].needs is not none) + @fillable().specialist
      >= (old self).fillable().specialist
  }

  // Without any counting: however the board could have been filled, it can be filled as well now.
  claim if succeeds {
    any rest: Staffing {
      @allows(rest) and every earlier: Staffing {
        if (old self).allows(earlier) {
          earlier.size() <= 1 + rest.size()
            and (old self).specialists(earlier) <= Int(@is_specialist(job_id)) + @specialists(rest)
        }
      }
    }
  }

  @check_turn(member)
  if refusal(@verdict(member, job_id)) is some(reason) { fail calls.invalid(reason) }
  self = @with_status(member, :took(job_id))
}

table refusal(verdict: Verdict) -> Str? {
  :offered           => none
  :unavailable       => "That job is no longer open. Choose another."
  :uncertified       => "You don't hold the certificate for that job."
  :lowers_total      => "If you took that job, one fewer could be filled. Choose another."
  :lowers_specialist => "If you took that job, a specialist job would go unfilled. Choose another."
}

pub fn Call.pass(edit self, member: Str) {
  claim succeeds == ((old self).turn() == member)
  claim if fails { identical(self, old self) } else { @line.get(member)?.status == :passed }

  @check_turn(member)
  self = @with_status(member, :passed)
}

// Whether fewer jobs could be filled if this member passed or left.
pub fn Call.is_needed(self, member: Str) -> Bool {
  require @stage is :calling and @is_waiting(member)

  @with_status(member, :passed).fillable() != @fillable()
}

fn Call.check_turn(self, member: Str) {
  if @turn() == member { return }
  @check_not_closed()
  fail calls.invalid(match @line.get(member)?.status {
    none => "You aren't checked in."
    some(:took(_)) => "You already have a job."
    some(:passed) => "You've already passed."
    some(:skipped) => "You were skipped. Ask the dispatcher to put you back in line."
    some(:waiting) if @stage is :check_in => "The call hasn't started yet."
    some(:waiting) if @open_jobs().is_empty() => "Every job has been taken."
    some(:waiting) => "It isn't your turn."
  })
}

fn Call.with_status(self, member: Str, status: Status) -> Call {
  proved require @stage is :calling and @is_waiting(member)
  proved require if status is :took(id) {
    not @is_taken(id)
      and @jobs.get(id) is some(job)
      and can_do(@line[member].certificates, job.needs)
  }

  var next = copy self
  next.line[member].status = status
  next
}
