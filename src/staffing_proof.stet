// Why `Call.fillable` is exact. None of this runs.
part of call

spec fn Staffing.is_within(self, job_ids: [Int]) -> Bool {
  every hire in @hires { job_ids.has(hire.job_id) }
}

// `most` is the most of these jobs that can be filled.
spec fn Call.is_most_within(self, job_ids: [Int], most: Int) -> Bool {
  (any staffing: Staffing {
    @allows(staffing) and staffing.is_within(job_ids) and staffing.size() == most
  })
    and every staffing: Staffing {
      if @allows(staffing) and staffing.is_within(job_ids) { staffing.size() <= most }
    }
}

// ## A staffing and a plan say the same thing, by name and by position

// `members` is everyone who is waiting, `job_ids` is some open jobs, and each is listed once.
spec fn Call.is_listed(self, members: [Text], crew: [Held], job_ids: [Int], needs: [Need]) -> Bool {
  members.all_distinct(member => member)
    and (every member, entry in @line { entry.status is not :waiting or members.has(member) })
    and crew.size == members.size
    and (every at, member in members {
      @line.get(member) is some(entry)
        and entry.status is :waiting
        and entry.certificates == crew[at]
    })
    and job_ids.all_distinct(id => id)
    and needs.size == job_ids.size
    and (every at, id in job_ids { @is_open(id) and @jobs[id].needs == needs[at] })
}

proof fn counts_the_same(
  call: Call,
  members: [Text],
  crew: [Held],
  job_ids: [Int],
  needs: [Need],
  most: Int,
) {
  require call.is_listed(members, crew, job_ids, needs)
  require any plan: Plan { is_plan(crew, needs, plan) and filled(plan) == most }
  require every plan: Plan {
    if is_plan(crew, needs, plan) { filled(plan) <= most }
  }

  claim call.is_most_within(job_ids, most)

  prove every staffing: Staffing {
    if call.allows(staffing) and staffing.is_within(job_ids) { staffing.size() <= most }
  } by {
    staffing_has_a_plan(call, members, crew, job_ids, needs, staffing)
  }

  prove every plan: Plan {
    if is_plan(crew, needs, plan) {
      any staffing: Staffing {
        call.allows(staffing) and staffing.is_within(job_ids) and staffing.size() == filled(plan)
      }
    }
  } by {
    plan_has_a_staffing(call, members, crew, job_ids, needs, plan)
  }
}

spec fn worker_for(members: [Text], hires: [Hire], job_id: Int) -> Size? {
  at = try hires.find_where(hire => hire.job_id == job_id)
  members.find(hires[at].member)
}

proof fn staffing_has_a_plan(
  call: Call,
  members: [Text],
  crew: [Held],
  job_ids: [Int],
  needs: [Need],
  staffing: Staffing,
) {
  require call.is_listed(members, crew, job_ids, needs)
  require call.allows(staffing) and staffing.is_within(job_ids)
  claim any plan: Plan {
    is_plan(crew, needs, plan) and staffing.size() <= filled(plan)
  }

  plan = job_ids.map(id => worker_for(members, staffing.hires, id))
  staffed = job_ids.filter(id => worker_for(members, staffing.hires, id) is not none)
  prove is_plan(crew, needs, plan)
  pigeonhole(staffing.hires, hire => hire.job_id, staffed)
  prove filled(plan) == staffed.size
}

proof fn plan_has_a_staffing(
  call: Call,
  members: [Text],
  crew: [Held],
  job_ids: [Int],
  needs: [Need],
  plan: [Size?],
) {
  require call.is_listed(members, crew, job_ids, needs) and is_plan(crew, needs, plan)
  claim any staffing: Staffing {
    call.allows(staffing) and staffing.is_within(job_ids) and staffing.size() == filled(plan)
  }

  jobs = matching.filled_jobs(plan)
  staffing = Staffing { hires: jobs.map(job => hire_at(members, job_ids, plan, job)) }
  prove every job in jobs { call.could_make(hire_at(members, job_ids, plan, job)) }
  prove every at, job in jobs {
    0 <= job < job_ids.size and staffing.hires[at].job_id == job_ids[job]
  }

  prove staffing.hires.all_distinct(hire => hire.member)
  prove staffing.hires.all_distinct(hire => hire.job_id)
  prove call.allows(staffing) and staffing.is_within(job_ids) and staffing.size() == filled(plan)
}

spec fn hire_at(members: [Text], job_ids: [Int], plan: [Size?], job: Int) -> Hire {
  worker = (plan.get(job) else none) else 0
  Hire { member: members.get(worker) else "", job_id: job_ids.get(job) else 0 }
}

// ## One staffing fills the most jobs and the most specialist jobs at once

proof fn both_are_reached(call: Call, open: [Int], specialist: [Int], most: Fillable) {
  require every id: Int { open.has(id) == call.is_open(id) }
  require every id: Int {
    specialist.has(id) == (call.is_open(id) and call.is_specialist(id))
  }

  require call.is_most_within(open, most.total) and call.is_most_within(specialist, most.specialist)
  claim call.can_fill_exactly(most)

  prove every staffing: Staffing {
    if call.allows(staffing) {
      staffing.size() <= most.total and call.specialists(staffing) <= most.specialist
    }
  } by {
    specialist_part_is_allowed(call, staffing)
    prove call.specialist_part(staffing).is_within(specialist)
    prove staffing.is_within(open)
  }

  prove every small: Staffing {
    if call.allows(small) and small.is_within(specialist) and small.size() == most.specialist {
      call.can_fill_exactly(most)
    }
  } by {
    prove call.specialists(small) == most.specialist
    prove every large: Staffing {
      if call.allows(large) and large.size() == most.total { call.can_fill_exactly(most) }
    } by {
      can_be_topped_up(call, small, large)
    }
  }
}

spec fn Call.specialist_part(self, staffing: Staffing) -> Staffing {
  Staffing { hires: staffing.hires.filter(hire => @is_specialist(hire.job_id)) }
}

proof fn specialist_part_is_allowed(call: Call, staffing: Staffing) {
  require call.allows(staffing)
  claim call.allows(call.specialist_part(staffing))
  claim call.specialist_part(staffing).size() == call.specialists(staffing)

  filter_stays_distinct(
    staffing.hires,
    hire => call.is_specialist(hire.job_id),
    hire => hire.member,
  )
  filter_stays_distinct(
    staffing.hires,
    hire => call.is_specialist(hire.job_id),
    hire => hire.job_id,
  )
}

proof fn filter_stays_distinct<K: Exact>(
  hires: [Hire],
  keeps: fn(Hire) -> Bool,
  key: fn(Hire) -> K,
) {
  require hires.all_distinct(key)
  claim hires.filter(keeps).all_distinct(key)

  if hires.size > 0 { filter_stays_distinct(hires[..hires.size - 1], keeps, key) }
}

// Anyone can do general work. So a staffing that's smaller than another, and has as many specialist
// jobs, can always take one more of the other's members and one more of its general jobs.
proof fn can_be_topped_up(call: Call, small: Staffing, large: Staffing) {
  require call.allows(small) and call.allows(large)
  require small.size() <= large.size() and call.specialists(large) <= call.specialists(small)
  claim any full: Staffing {
    call.allows(full)
      and full.size() == large.size()
      and call.specialists(full) == call.specialists(small)
  }

  decreases large.size() - small.size()

  if small.size() == large.size() { return }
  one_is_spare(large.hires, small.hires, hire => hire.member)
  idle =
    large.hires.first_where(hire => small.hires.all(it => it.member != hire.member)) else return

  small_general = small.hires.filter(hire => not call.is_specialist(hire.job_id))
  large_general = large.hires.filter(hire => not call.is_specialist(hire.job_id))
  prove small_general.size == small.size() - call.specialists(small)
  prove large_general.size == large.size() - call.specialists(large)
  filter_stays_distinct(
    large.hires,
    hire => not call.is_specialist(hire.job_id),
    hire => hire.job_id,
  )
  one_is_spare(large_general, small_general, hire => hire.job_id)
  vacant =
    large_general.first_where(hire => small_general.all(it => it.job_id != hire.job_id)) else return

  added = Hire { member: idle.member, job_id: vacant.job_id }
  prove call.could_make(added)
  prove every hire in small.hires { hire.member != added.member and hire.job_id != added.job_id }
  can_add(call, small, added)
  can_be_topped_up(call, small.plus(added), large)
}

proof fn one_is_spare<K: Exact + Equal>(many: [Hire], few: [Hire], key: fn(Hire) -> K) {
  require many.all_distinct(key) and few.size < many.size
  claim any hire in many { few.all(it => key(it) != key(hire)) }

  if every hire in many { few.map(key).has(key(hire)) } { pigeonhole(many, key, few.map(key)) }
}

spec fn Staffing.plus(self, hire: Hire) -> Staffing { Staffing { hires: @hires + [hire] } }

proof fn can_add(call: Call, staffing: Staffing, added: Hire) {
  require call.allows(staffing) and call.could_make(added)
  require every hire in staffing.hires {
    hire.member != added.member and hire.job_id != added.job_id
  }

  claim call.allows(staffing.plus(added)) and staffing.plus(added).size() == staffing.size() + 1
  claim call.specialists(staffing.plus(added))
    == call.specialists(staffing) + Int(call.is_specialist(added.job_id))
}
