// What "can be filled" means, in terms of members and jobs. The claims about counts, picks and
// offers are written with these, which share only `can_do` with the counting. None of this runs.
part of call

pub data Hire { member: Text, job_id: Int }

// One way that the rest of the call could go.
pub spec data Staffing { hires: [Hire] }

pub spec fn Staffing.size(self) -> Int { @hires.size }

pub spec fn Call.is_open(self, job_id: Int) -> Bool {
  @jobs.has(job_id) and every _, entry in @line { entry.status != :took(job_id) }
}

// She is still waiting, the job is open, and she holds any certificate that it needs.
pub spec fn Call.could_make(self, hire: Hire) -> Bool {
  @line.get(hire.member) is some(entry)
    and entry.status is :waiting
    and @is_open(hire.job_id)
    and can_do(entry.certificates, @jobs[hire.job_id].needs)
}

// Each hire could be made, nobody has two jobs, and no job has two people.
pub spec fn Call.allows(self, staffing: Staffing) -> Bool {
  (every hire in staffing.hires { @could_make(hire) })
    and staffing.hires.all_distinct(hire => hire.member)
    and staffing.hires.all_distinct(hire => hire.job_id)
}

spec fn Call.is_specialist(self, job_id: Int) -> Bool { @jobs.get(job_id)?.needs is not none }

pub spec fn Call.specialists(self, staffing: Staffing) -> Int {
  staffing.hires.count(hire => @is_specialist(hire.job_id))
}

// One staffing reaches both figures, and none goes past either.
pub spec fn Call.can_fill_exactly(self, most: Fillable) -> Bool {
  (any staffing: Staffing {
    @allows(staffing)
      and staffing.size() == most.total
      and @specialists(staffing) == most.specialist
  })
    and every staffing: Staffing {
      if @allows(staffing) {
        staffing.size() <= most.total and @specialists(staffing) <= most.specialist
      }
    }
}

// Some staffing that makes this hire fills as many jobs as any other does.
pub spec fn Call.loses_no_job(self, hire: Hire) -> Bool {
  any staffing: Staffing {
    @allows(staffing) and staffing.hires.has(hire) and every other: Staffing {
      if @allows(other) { other.size() <= staffing.size() }
    }
  }
}

// Some staffing that makes this hire fills as many jobs, and as many specialist jobs, as any other.
pub spec fn Call.loses_nothing(self, hire: Hire) -> Bool {
  any staffing: Staffing {
    @allows(staffing) and staffing.hires.has(hire) and every other: Staffing {
      if @allows(other) {
        other.size() <= staffing.size() and @specialists(other) <= @specialists(staffing)
      }
    }
  }
}

pub spec fn Call.right_verdict(self, member: Text, job_id: Int) -> Verdict {
  hire = Hire { member, job_id }
  if not @is_open(job_id) { return :unavailable }
  if not @could_make(hire) { return :uncertified }
  if not @loses_no_job(hire) { return :lowers_total }
  if not @loses_nothing(hire) { return :lowers_specialist }
  :offered
}
