// Lemmas about staffings. None of this runs.
part of call

// ## A staffing and a plan say the same thing, by name and by position

// `members` is everyone who is waiting, `job_ids` is some open jobs, and each is listed once.
spec fn Call.is_listed(self, members: [Text], crew: [Held], job_ids: [Int], needs: [Need]) -> Bool {
  members.all_distinct(member => member)
    and (every member, entry in @line { entry.status is not :waiting or members.has(member) })
    and crew.size == members.size
    and (every at, member in members {
      @line.get(member) is some(entry)
        and entry.status is :waiting
        and entry.certificates == crew[at]
    })
    and job_ids.all_distinct(id => id)
    and needs.size == job_ids.size
    and (every at, id in job_ids { @is_open(id) and @jobs[id].needs == needs[at] })
}

spec fn worker_for(members: [Text], hires: [Hire], job_id: Int) -> Size? {
  at = try hires.find_where(hire => hire.job_id == job_id)
  members.find(hires[at].member)
}

proof fn staffing_has_a_plan(
  call: Call,
  members: [Text],
  crew: [Held],
  job_ids: [Int],
  needs: [Need],
  staffing: Staffing,
) {
  require call.is_listed(members, crew, job_ids, needs)
  require call.allows(staffing) and staffing.is_within(job_ids)
  claim any plan: Plan {
    is_plan(crew, needs, plan) and staffing.size() <= filled(plan)
  }

  plan = job_ids.map(id => worker_for(members, staffing.hires, id))
  staffed = job_ids.filter(id => worker_for(members, staffing.hires, id) is not none)
  prove is_plan(crew, needs, plan)
  pigeonhole(staffing.hires, hire => hire.job_id, staffed)
  prove filled(plan) == staffed.size
}

proof fn plan_has_a_staffing(
  call: Call,
  members: [Text],
  crew: [Held],
  job_ids: [Int],
  needs: [Need],
  plan: [Size?],
) {
  require call.is_listed(members, crew, job_ids, needs) and is_plan(crew, needs, plan)
  claim any staffing: Staffing {
    call.allows(staffing) and staffing.is_within(job_ids) and staffing.size() == filled(plan)
  }

  jobs = matching.filled_jobs(plan)
  staffing = Staffing { hires: jobs.map(job => hire_at(members, job_ids, plan, job)) }
  prove every job in jobs { call.could_make(hire_at(members, job_ids, plan, job)) }
  prove every at, job in jobs {
    0 <= job < job_ids.size and staffing.hires[at].job_id == job_ids[job]
  }

  prove staffing.hires.all_distinct(hire => hire.member)
  prove staffing.hires.all_distinct(hire => hire.job_id)
  prove call.allows(staffing) and staffing.is_within(job_ids) and staffing.size() == filled(plan)
}

spec fn hire_at(members: [Text], job_ids: [Int], plan: [Size?], job: Int) -> Hire {
  worker = (plan.get(job) else none) else 0
  Hire { member: members.get(worker) else "", job_id: job_ids.get(job) else 0 }
}

spec fn Call.specialist_part(self, staffing: Staffing) -> Staffing {
  Staffing { hires: staffing.hires.filter(hire => @is_specialist(hire.job_id)) }
}

proof fn specialist_part_is_allowed(call: Call, staffing: Staffing) {
  require call.allows(staffing)
  claim call.allows(call.specialist_part(staffing))
  claim call.specialist_part(staffing).size() == call.specialists(staffing)

  filter_stays_distinct(
    staffing.hires,
    hire => call.is_specialist(hire.job_id),
    hire => hire.member,
  )
  filter_stays_distinct(
    staffing.hires,
    hire => call.is_specialist(hire.job_id),
    hire => hire.job_id,
  )
}

proof fn filter_stays_distinct<K: Exact>(
  hires: [Hire],
  keeps: fn(Hire) -> Bool,
  key: fn(Hire) -> K,
) {
  require hires.all_distinct(key)
  claim hires.filter(keeps).all_distinct(key)

  if hires.size > 0 { filter_stays_distinct(hires[..hires.size - 1], keeps, key) }
}
