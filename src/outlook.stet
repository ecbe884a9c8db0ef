// What only a dispatcher is told about a call, since it comes from everyone's certificates.
import ./board { Gang }
import ./call { Call }
import ./card { Certificate }
import ./job { Title }
import ./offers

// A certificate that more open jobs need than waiting members hold.
pub data Shortage { key certificate: Certificate, jobs: Int, holders: Int }

pub data Outlook {
  fillable: Int,  // The most open jobs that those waiting could fill.
  shortages: List<Shortage>,
  offered: List<Title>,  // What the member who is up may take.
}

pub fn of(call: Call, gangs: [Gang]) -> Outlook {
  proved require board.are_gangs_of(call, gangs)

  Outlook {
    fillable: call.fillable().total,
    shortages: shortages(call),
    offered: offered_titles(call, gangs),
  }
}

fn shortages(call: Call) -> List<Shortage> {
  needs = call.open_jobs().filter_map((_, job) => copy job.needs)
  Set.of(needs.sorted()).filter_map(certificate => {
    jobs = needs.count(need => need == certificate)
    holders = call.line.count(
      (_, entry) => entry.status is :waiting and entry.certificates.has(certificate)
    )
    if holders < jobs { Shortage { certificate, jobs, holders } } else { none }
  })
}

fn offered_titles(call: Call, gangs: [Gang]) -> List<Title> {
  proved require board.are_gangs_of(call, gangs)

  member = call.turn() else return []
  var titles = Set<Title>()
  for at, verdict in offers.verdicts_for(call, member, gangs) {
    if verdict is :offered { titles.add(gangs[at].job.title) }
  }

  titles.into_list()
}
