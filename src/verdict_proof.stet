// Why counting before and after a pick gives the right verdict. None of this runs.
part of call

spec fn Call.reaches(self, staffing: Staffing, most: Fillable) -> Bool {
  @allows(staffing) and staffing.size() == most.total and @specialists(staffing) == most.specialist
}

// `picked` is the call once this hire has been made.
spec fn Call.leads_to(self, made: Hire, picked: Call) -> Bool {
  @could_make(made)
    and (every id: Int { picked.is_specialist(id) == @is_specialist(id) })
    and every hire: Hire {
      picked.could_make(hire)
        == (@could_make(hire) and hire.member != made.member and hire.job_id != made.job_id)
    }
}

proof fn counts_decide(call: Call, picked: Call, made: Hire, before: Fillable, after: Fillable) {
  require call.leads_to(made, picked)
  require call.can_fill_exactly(before) and picked.can_fill_exactly(after)

  spec keeps_total = 1 + after.total >= before.total
  spec keeps_specialist =
    Int(call.is_specialist(made.job_id)) + after.specialist >= before.specialist
  claim call.loses_no_job(made) == keeps_total
  claim call.loses_nothing(made) == (keeps_total and keeps_specialist)

  prove every rest: Staffing {
    if picked.reaches(rest, after) {
      (not keeps_total or call.loses_no_job(made))
        and (not (keeps_total and keeps_specialist) or call.loses_nothing(made))
    }
  } by {
    can_precede(call, picked, made, rest)
  }

  prove every whole: Staffing {
    if call.allows(whole) and whole.hires.has(made) {
      whole.size() <= 1 + after.total
        and call.specialists(whole) <= Int(call.is_specialist(made.job_id)) + after.specialist
    }
  } by {
    leaves_the_rest(call, picked, made, whole)
  }
}

proof fn can_precede(call: Call, picked: Call, made: Hire, rest: Staffing) {
  require call.leads_to(made, picked) and picked.allows(rest)
  claim call.allows(rest.plus(made)) and rest.plus(made).hires.has(made)
  claim rest.plus(made).size() == 1 + rest.size()
  claim call.specialists(rest.plus(made))
    == Int(call.is_specialist(made.job_id)) + picked.specialists(rest)

  count_same(
    rest.hires,
    hire => call.is_specialist(hire.job_id),
    hire => picked.is_specialist(hire.job_id),
  )
  can_add(call, rest, made)
}

proof fn leaves_the_rest(call: Call, picked: Call, made: Hire, whole: Staffing) {
  require call.leads_to(made, picked) and call.allows(whole) and whole.hires.has(made)
  claim any rest: Staffing {
    picked.allows(rest)
      and whole.size() == 1 + rest.size()
      and call.specialists(whole) == Int(call.is_specialist(made.job_id)) + picked.specialists(rest)
  }

  at = whole.hires.find(made) else return
  rest = Staffing { hires: whole.hires.without(at) }
  distinct_without(whole.hires, at, hire => hire.member)
  distinct_without(whole.hires, at, hire => hire.job_id)
  count_same(
    rest.hires,
    hire => call.is_specialist(hire.job_id),
    hire => picked.is_specialist(hire.job_id),
  )
  prove picked.allows(rest)
  prove call.specialists(whole) == Int(call.is_specialist(made.job_id)) + call.specialists(rest)
}

// A best staffing either has a job for her already, or can give her someone else's.
proof fn has_an_offer(call: Call, possible: Hire, most: Fillable) {
  require call.could_make(possible) and call.can_fill_exactly(most)

  spec is_offered_one = any id: Int { call.right_verdict(possible.member, id) is :offered }
  claim is_offered_one

  prove every best: Staffing {
    if call.reaches(best, most) { is_offered_one }
  } by {
    finds_her_a_job(call, possible, most, best)
  }
}

proof fn finds_her_a_job(call: Call, possible: Hire, most: Fillable, best: Staffing) {
  require call.could_make(possible) and call.can_fill_exactly(most) and call.reaches(best, most)
  claim any id: Int { call.right_verdict(possible.member, id) is :offered }

  if best.hires.first_where(hire => hire.member == possible.member) is some(hers) {
    is_offered(call, hers, most, best)
  } else if best.hires.find_where(hire => hire.job_id == possible.job_id) is some(at) {
    swapped = Staffing { hires: best.hires.with_item_at(at, possible) }
    count_with(best.hires, at, possible, hire => call.is_specialist(hire.job_id))
    prove call.reaches(swapped, most) and swapped.hires[at] == possible
    is_offered(call, possible, most, swapped)
  } else {
    can_add(call, best, possible)  // Then it wasn't a best one.
  }
}

proof fn is_offered(call: Call, hire: Hire, most: Fillable, best: Staffing) {
  require call.can_fill_exactly(most) and call.reaches(best, most) and best.hires.has(hire)
  claim call.right_verdict(hire.member, hire.job_id) is :offered
}

// ## Open jobs that need the same certificate get the same verdict

pub proof fn alike_jobs_agree(call: Call, member: Text, one: Int, another: Int) {
  require call.is_open(one) and call.is_open(another)
  require call.jobs[one].needs == call.jobs[another].needs
  claim call.right_verdict(member, one) == call.right_verdict(member, another)

  is_as_good(call, member, one, another)
  is_as_good(call, member, another, one)
}

proof fn is_as_good(call: Call, member: Text, one: Int, another: Int) {
  require call.is_open(one) and call.is_open(another)
  require call.jobs[one].needs == call.jobs[another].needs

  spec first = Hire { member, job_id: one }
  spec second = Hire { member, job_id: another }
  claim if call.loses_no_job(first) { call.loses_no_job(second) }
  claim if call.loses_nothing(first) { call.loses_nothing(second) }

  prove every staffing: Staffing {
    if call.allows(staffing) and staffing.hires.has(first) {
      any traded: Staffing {
        call.allows(traded)
          and traded.hires.has(second)
          and traded.size() == staffing.size()
          and call.specialists(traded) == call.specialists(staffing)
      }
    }
  } by {
    can_trade(call, staffing, one, another)
    prove staffing.trading(one, another).hires.has(first.trading(one, another))
  }
}

spec fn Hire.trading(self, one: Int, another: Int) -> Hire {
  job_id = if @job_id == one { another } else if @job_id == another { one } else { @job_id }
  Hire { member: @member, job_id }
}

spec fn Staffing.trading(self, one: Int, another: Int) -> Staffing {
  Staffing { hires: @hires.map(hire => hire.trading(one, another)) }
}

proof fn can_trade(call: Call, staffing: Staffing, one: Int, another: Int) {
  require call.allows(staffing) and call.is_open(one) and call.is_open(another)
  require call.jobs[one].needs == call.jobs[another].needs

  spec traded = staffing.trading(one, another)
  claim call.allows(traded) and traded.size() == staffing.size()
  claim call.specialists(traded) == call.specialists(staffing)
}
