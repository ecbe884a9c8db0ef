// Generated tests draw from three certificates, so that workers often compete for a job.
pub type Trade = crane | lashing | reefer

// Tries every way of giving the first worker a job, or none.
pub fn most_by_trying_all(workers: [Held], jobs: [Need]) -> Int {
  first = workers.first() else return 0
  var best = most_by_trying_all(workers[1..], jobs)
  for position, need in jobs {
    if need is some(certificate) and not first.has(certificate) { continue }
    if jobs[..position].has(need) { continue }
    best = max(best, 1 + most_by_trying_all(workers[1..], jobs[..position] + jobs[position + 1..]))
  }

  best
}

expect most_fillable([], [none]) == 0
expect most_fillable([["crane"]], []) == 0
expect most_fillable([[], []], ["crane", none]) == 1

test "a chain of workers all move over to make room" {
  workers: List<Held> = [["crane", "lashing"], ["lashing", "reefer"], ["reefer"], ["crane"]]
  expect most_fillable(workers, ["crane", "lashing", "reefer", none]) == 4
  expect most_fillable(workers, ["crane", "lashing", "reefer", "diving"]) == 3
}

test "agrees with trying every plan" (crew: [List<Trade>; 5], needs: List<Trade?>) {
  workers = crew.map(trades => trades[..min(trades.size, 2)].map(trade => Certificate(trade.name)))
  jobs = needs[..min(needs.size, 7)].map(need => need.map(trade => Certificate(trade.name)))
  expect most_fillable(workers, jobs) == most_by_trying_all(workers, jobs)
}
