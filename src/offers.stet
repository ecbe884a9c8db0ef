// What the member who is up is shown: the jobs that she may take, and why each other is withheld.
import time { Date }
import ./board { Gang }
import ./call { Call, Verdict }
import ./card { Card }
import ./job { Job }
import ./matching { can_do, Need }

pub data Withheld { gang: Gang, reason: Text }

// `is_needed` says that a job would go unfilled if she passed.
pub data Choices { offered: List<Gang>, withheld: List<Withheld>, is_needed: Bool }

pub fn choices(call: Call, member: Str, card: Card, gangs: [Gang]) -> Choices {
  verdicts = verdicts_for(call, member, gangs)
  var offered = List<Gang>(), withheld = List<Withheld>()
  for at, gang in gangs {
    if verdicts[at] is :offered { offered.push(gang) }
  }

  // If a job is held back so that the board can fill, all that she's offered is specialist work.
  trades = Set.of(offered.filter_map(gang => gang.job.needs))
  needed = "You're needed for {trades.keys().join(" or ")} work."
  for at, gang in gangs {
    reason: Text = match verdicts[at] {
      :offered => continue
      :unavailable => "Already taken."
      :uncertified =>
        missing_certificate(card, call.date, gang.job) else panic("the line agrees with the cards")
      :lowers_total => "If you took this, one fewer job could be filled today. {needed}"
      :lowers_specialist => "The hall is short-handed, and if you took this, a specialist job would go unfilled. {needed}"
    }

    withheld.push(Withheld { gang, reason })
  }

  withheld.sort_by(it => it.gang.open_ids.is_empty())
  Choices { offered, withheld, is_needed: call.is_needed(member) }
}

// Open jobs that need the same certificate get the same verdict, so only one of them is judged.
pub fn verdicts_for(call: Call, member: Str, gangs: [Gang]) -> List<Verdict> {
  var by_need = Map<Need, Verdict>(), verdicts = List<Verdict>()
  for gang in gangs {
    verdicts.push(match gang.open_ids.first() {
      some(job_id) => by_need.get_or_insert_by(gang.job.needs, () => call.verdict(member, job_id))
      none => :unavailable
    })
  }

  verdicts
}

// Says why this card isn't enough for the job, or returns none if it is.
pub fn missing_certificate(card: Card, day: Date, job: Job) -> Text? {
  if can_do(card.certificates_on(day), job.needs) { return none }
  name = try job.needs
  if card.lists(name) {
    "Your {name} certificate has expired."
  } else {
    "You don't hold the {name} certificate."
  }
}
