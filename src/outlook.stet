// What only a dispatcher is told about a call, since it comes from everyone's certificates.
import ./board { Gang }
import ./call { Call }
import ./card { Certificate }
import ./job { Job }
import ./offers

// A certificate that more open jobs need than waiting members hold.
pub data Shortage { key certificate: Certificate, jobs: Int, holders: Int }

pub data Outlook {
  fillable: Int,  // The most open jobs that those waiting could fill.
  shortages: List<Shortage>,
  offered: List<Job>,  // What the member who is up may take.
}

pub fn of(call: Call, gangs: [Gang]) -> Outlook {
  proved require board.are_gangs_of(call, gangs)

  Outlook {
    fillable: call.fillable().total,
    shortages: shortages(call),
    offered: offered_jobs(call, gangs),
  }
}

fn shortages(call: Call) -> List<Shortage> {
  needs = call.open_jobs().filter_map((_, job) => copy job.needs)
  Set.of(needs.sorted()).filter_map(certificate => {
    jobs = needs.count(need => need == certificate)
    holders = call.line.count(
      (_, entry) => entry.status is :waiting and entry.certificates.has(certificate)
    )
    if holders < jobs { Shortage { certificate, jobs, holders } } else { none }
  })
}

fn offered_jobs(call: Call, gangs: [Gang]) -> List<Job> {
  proved require board.are_gangs_of(call, gangs)

  member = call.turn() else return []
  var jobs = List<Job>()
  for at, verdict in offers.verdicts_for(call, member, gangs) {
    if verdict is :offered { jobs.push(gangs[at].job) }
  }

  jobs
}
