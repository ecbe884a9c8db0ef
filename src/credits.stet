// The hours that members are credited for their work. They're worked out from the calls each time,
// so there's no running total to fall out of step.
part of state

// How many days before a call count toward a member's hours for it.
pub type Period = Int where 1 <= it <= 90, "Enter a number of days from 1 to 90."

pub type Credit = Hours where 0 <= it <= 24, "Enter hours from 0 to 24."

pub type Reason = Text
  where not it.is_blank() and it.char_count() <= 100, "Give a reason of up to 100 characters."

pub data Correction { was: Credit, now: Credit, reason: Reason, stamp: Stamp }

// A member has one job at most in a call, so its date is enough to name a job that she took.
pub fn State.job_taken(self, member: Str, date: Date) -> Job? {
  try @calls.read(date, call => call.job_of(member))
}

// Returns none if she took no job on that date.
pub fn State.credit(self, member: Str, date: Date) -> Credit? {
  claim result?.units == @right_credit(member, date)

  job = try @job_taken(member, date)
  @corrections_of(member, date).last()?.now else job.length else 0
}

pub fn State.corrections_of(self, member: Str, date: Date) -> List<Correction> {
  @corrections.get((member, date)) else []
}

// What her work adds to her carried hours, in a call for `date`.
pub fn State.credited(self, member: Str, date: Date) -> Hours {
  claim result.units == @right_sum(member, date)

  proof { unfold @right_sum(member, date) }
  var total: Hours = 0
  for days_back in 1..=@period {
    invariant total.units == range_list(1, days_back).sum(it => @credit_before(member, date, it))

    if date.plus_days(-days_back) is some(day) and @credit(member, day) is some(credit) {
      total += credit
    }
  }

  total
}

// The date that a statement and the roster give totals for.
pub fn State.date_of_totals(self, today: Date) -> Date {
  @open_date() else @first_free_date(today) else panic("the calendar has a free day")
}
