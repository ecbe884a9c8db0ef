// What the member who is up is shown: the jobs that she may take, and why each other is withheld.
import time { Date }
import ./board { Gang }
import ./call { alike_jobs_agree, Call, Verdict }
import ./card { Card }
import ./job { Job }
import ./matching { can_do, Need }

pub data Withheld { gang: Gang, reason: Text }

// `is_needed` says that a job would go unfilled if she passed.
pub data Choices { offered: List<Gang>, withheld: List<Withheld>, is_needed: Bool }

// A job is offered just when a pick of it would be accepted, and every other open job is withheld.
pub spec fn Choices.are_right(self, call: Call, member: Text) -> Bool {
  (every gang in @offered { gang.is_on(call) and not gang.open_ids.is_empty() }) and every id: Int {
    is_offered = call.right_verdict(member, id) is :offered
    @offers(id) == is_offered and @withholds(id) == (call.is_open(id) and not is_offered)
  }
}

pub spec fn Choices.offers(self, job_id: Int) -> Bool {
  any gang in @offered { gang.open_ids.has(job_id) }
}

spec fn Choices.withholds(self, job_id: Int) -> Bool {
  any held in @withheld { held.gang.open_ids.has(job_id) }
}

pub fn choices(call: Call, member: Str, card: Card, gangs: [Gang]) -> Choices {
  proved require call.stage is :calling and call.is_waiting(member)
  proved require board.are_gangs_of(call, gangs)
  claim result.are_right(call, member)

  verdicts = verdicts_for(call, member, gangs)
  var offered = List<Gang>(), withheld = List<Withheld>()
  for at, gang in gangs {
    invariant every it in offered {
      any done in 0..at { identical(it, gangs[done]) and verdicts[done] is :offered }
    }

    invariant every done in 0..at {
      if verdicts[done] is :offered {
        any it in offered { identical(it, gangs[done]) }
      }
    }

    if verdicts[at] is :offered { offered.push(gang) }
  }

  // If a job is held back so that the board can fill, all that she's offered is specialist work.
  trades = Set.of(offered.filter_map(gang => gang.job.needs))
  needed = "You're needed for {trades.keys().join(" or ")} work."
  for at, gang in gangs {
    invariant every it in withheld {
      any done in 0..at {
        identical(it.gang, gangs[done]) and verdicts[done] is not :offered
      }
    }

    invariant every done in 0..at {
      if verdicts[done] is not :offered {
        any it in withheld { identical(it.gang, gangs[done]) }
      }
    }

    reason: Text = match verdicts[at] {
      :offered => continue
      :unavailable => "Already taken."
      :uncertified =>
        missing_certificate(card, call.date, gang.job) else panic("the line agrees with the cards")
      :lowers_total => "If you took this, one fewer job could be filled today. {needed}"
      :lowers_specialist => "The hall is short-handed, and if you took this, a specialist job would go unfilled. {needed}"
    }

    withheld.push(Withheld { gang, reason })
  }

  withheld.sort_by(it => it.gang.open_ids.is_empty())
  Choices { offered, withheld, is_needed: call.is_needed(member) }
}

// Open jobs that need the same certificate get the same verdict, so only one of them is judged.
pub fn verdicts_for(call: Call, member: Str, gangs: [Gang]) -> List<Verdict> {
  proved require call.stage is :calling and call.is_waiting(member)
  proved require every gang in gangs { gang.is_on(call) }
  claim result.size == gangs.size
  claim every at, gang in gangs { is_verdict_on(gang, result[at], call, member) }

  var by_need = Map<Need, Verdict>(), verdicts = List<Verdict>()
  for at, gang in gangs {
    invariant verdicts.size == at
      and every done in 0..at { is_verdict_on(gangs[done], verdicts[done], call, member) }
    invariant every need, verdict in by_need {
      every id: Int {
        if call.is_open(id) and call.jobs[id].needs == need {
          verdict == call.right_verdict(member, id)
        }
      }
    }

    prove every id: Int {
      if gang.open_ids.first() is some(first)
          and call.is_open(id)
          and call.jobs[id].needs == gang.job.needs {
        call.right_verdict(member, first) == call.right_verdict(member, id)
      }
    } by {
      alike_jobs_agree(call, member, gang.open_ids[0], id)
    }

    verdicts.push(match gang.open_ids.first() {
      some(job_id) => by_need.get_or_insert_by(gang.job.needs, () => call.verdict(member, job_id))
      none => :unavailable
    })
  }

  verdicts
}

spec fn is_verdict_on(gang: Gang, verdict: Verdict, call: Call, member: Text) -> Bool {
  if gang.open_ids.is_empty() { return verdict is :unavailable }
  every id in gang.open_ids { verdict == call.right_verdict(member, id) }
}

// Says why this card isn't enough for the job, or returns none if it is.
pub fn missing_certificate(card: Card, day: Date, job: Job) -> Text? {
  if can_do(card.certificates_on(day), job.needs) { return none }
  name = try job.needs
  if card.lists(name) {
    "Your {name} certificate has expired."
  } else {
    "You don't hold the {name} certificate."
  }
}
