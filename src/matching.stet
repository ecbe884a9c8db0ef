// How many jobs can be filled at once, if each worker takes one at most. This is a maximum
// bipartite matching. matching_proof.stet shows that no plan beats the one that's found here.
part matching_proof

import ./card { Certificate }

pub type Held = List<Certificate>  // A worker's certificates.
pub type Need = Certificate?       // A job's certificate, or none if anyone can do it.

// A plan has an item for each job: the position of the worker who fills it, or none.
pub type Plan = List<Size?>

pub fn can_do(held: [Certificate], need: Need) -> Bool {
  claim result == (need is none or any certificate in held { need == certificate })

  held.has(need else return true)
}

// Each job is filled by someone who can do it, and nobody has two.
pub spec fn is_plan(workers: [Held], jobs: [Need], plan: [Size?]) -> Bool {
  plan.size == jobs.size
    and (every job in 0..plan.size {
      if plan[job] is some(worker) { worker < workers.size and can_do(workers[worker], jobs[job]) }
    })
    and (every a in 0..plan.size {
      every b in 0..plan.size { a == b or plan[a] is none or plan[a] != plan[b] }
    })
}

pub fn filled(plan: [Size?]) -> Int { plan.count(worker => worker is not none) }

pub fn most_fillable(workers: [Held], jobs: [Need]) -> Int {
  claim any plan: Plan { is_plan(workers, jobs, plan) and filled(plan) == result }
  claim every plan: Plan {
    if is_plan(workers, jobs, plan) { filled(plan) <= result }
  }

  filled(best_plan(workers, jobs))
}

// Places the workers one at a time. The jobs that a failed search has tried are dead ends for every
// later one too, so they're never tried again.
fn best_plan(workers: [Held], jobs: [Need]) -> Plan {
  claim is_plan(workers, jobs, result)
  claim every other: Plan {
    if is_plan(workers, jobs, other) { filled(other) <= filled(result) }
  }

  var plan = List<Size?>.filled(jobs.size, none), dead_ends = List.filled(jobs.size, false)
  for worker in 0..workers.size {
    invariant every later in worker..workers.size { not plan.has(some(later)) }

    // The prover finds these two by itself, but they're why no plan beats this one.
    invariant is_plan(workers, jobs, plan) and are_dead_ends(workers, jobs, plan, dead_ends)
    invariant every earlier in 0..worker {
      plan.has(some(earlier)) or has_tried_all(workers[earlier], jobs, dead_ends)
    }

    var tried = copy dead_ends
    if not place(workers, jobs, worker, edit plan, edit tried) { dead_ends = tried }
  }

  prove every other: Plan {
    if is_plan(workers, jobs, other) { filled(other) <= filled(plan) }
  } by {
    nothing_fills_more(workers, jobs, plan, dead_ends, other)
  }

  plan
}

// Gives the worker a vacant job, or else the job of someone who can be placed elsewhere in turn.
// Returns false if there's no way to, and then the plan is as it was.
fn place(
  workers: [Held],
  jobs: [Need],
  worker: Size,
  edit plan: Plan,
  edit tried: List<Bool>,
) -> Bool {
  proved require is_plan(workers, jobs, plan) and tried.size == jobs.size
  proved require worker < workers.size and not plan.has(some(worker))
  claim is_plan(workers, jobs, plan) and tried.size == jobs.size
  claim every job in 0..jobs.size {
    if (old tried)[job] { tried[job] and plan[job] == (old plan)[job] }
  }

  claim if result {
    every other: Size {
      plan.has(some(other)) == (other == worker or (old plan).has(some(other)))
    }
  } else {
    plan == old plan and has_tried_all(workers[worker], jobs, tried) and every job in 0..jobs.size {
      if tried[job] and not (old tried)[job] { is_stuck(workers, jobs, plan, tried, job) }
    }
  }

  for job, need in jobs {
    if plan[job] is none and not tried[job] and can_do(workers[worker], need) {
      plan[job] = worker
      return true
    }
  }

  for job, need in jobs {
    invariant plan == old plan and tried.size == jobs.size
    invariant every j in 0..jobs.size {
      if (old tried)[j] { tried[j] }
    }

    if tried[job] or not can_do(workers[worker], need) { continue }
    tried[job] = true
    bumped = replace(edit plan[job], some(worker)) else return true

    // allow(may-not-terminate): each call has first marked another job as tried.
    if place(workers, jobs, bumped, edit plan, edit tried) { return true }
    plan[job] = bumped
  }

  false
}
