// Why no plan fills more jobs than best_plan's. None of this runs.
//
// When best_plan ends, each dead end is filled, and whoever fills one can only do dead ends, as can
// whoever was left without a job. So take any job that another plan fills. Either it's a dead end,
// which we fill too, or its worker fills one of our jobs that isn't. That pairs each of its jobs
// with a different one of ours.
part of matching

spec fn has_tried_all(held: Held, jobs: [Need], tried: [Bool]) -> Bool {
  tried.size == jobs.size
    and every job in 0..jobs.size { tried[job] or not can_do(held, jobs[job]) }
}

// The job is filled by someone who has nothing else left to try.
spec fn is_stuck(workers: [Held], jobs: [Need], plan: [Size?], tried: [Bool], job: Int) -> Bool {
  plan.get(job) is some(some(worker))
    and worker < workers.size
    and has_tried_all(workers[worker], jobs, tried)
}

spec fn are_dead_ends(workers: [Held], jobs: [Need], plan: [Size?], tried: [Bool]) -> Bool {
  tried.size == jobs.size and every job in 0..jobs.size {
    if tried[job] { is_stuck(workers, jobs, plan, tried, job) }
  }
}

pub spec fn filled_jobs(plan: [Size?]) -> List<Int> {
  claim result.size == filled(plan)
  claim every job: Int {
    result.has(job) == (0 <= job < plan.size and plan[job] is not none)
  }

  claim result.all_distinct(job => job)

  if plan.size == 0 { return [] }
  last = plan.size - 1
  if plan[last] is none { filled_jobs(plan[..last]) } else { filled_jobs(plan[..last]) + [last] }
}

// The job of ours that's paired with one that the other plan fills.
spec fn counterpart(plan: [Size?], dead_ends: [Bool], other: [Size?], job: Int) -> Int {
  if dead_ends.get(job) == true { job } else { plan.find(other.get(job) else none) else -1 }
}

proof fn nothing_fills_more(
  workers: [Held],
  jobs: [Need],
  plan: [Size?],
  dead_ends: [Bool],
  other: [Size?],
) {
  require is_plan(workers, jobs, plan) and is_plan(workers, jobs, other)
  require are_dead_ends(workers, jobs, plan, dead_ends)
  require every worker in 0..workers.size {
    plan.has(some(worker)) or has_tried_all(workers[worker], jobs, dead_ends)
  }

  claim filled(other) <= filled(plan)

  prove every job in 0..jobs.size {
    if other[job] is not none and not dead_ends[job] {
      plan.find(other[job]) is some(at) and plan[at] == other[job] and not dead_ends[at]
    }
  }

  pigeonhole(filled_jobs(other), job => counterpart(plan, dead_ends, other, job), filled_jobs(plan))
}
