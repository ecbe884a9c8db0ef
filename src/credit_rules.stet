// What a member's work adds to her hours, in terms of the saved rows. The claims about places and
// statements are written with these, which share nothing with credits.stet. None of this runs.
part of state

// In hundredths of an hour, or none if she took no job on that day.
pub spec fn State.right_credit(self, member: Text, day: Date) -> Int? {
  call = try @calls.row(day)
  some(:took(job_id)) = call.line.get(member)?.status else return none
  if @corrections.row((member, day)) is some(made) and made.size > 0 {
    return made[made.size - 1].now.units
  }

  call.jobs[job_id].length?.units else 0
}

// Each day of the period is counted once, and no other day is.
pub spec fn State.right_sum(self, member: Text, date: Date) -> Int {
  opaque

  range_list(1, @period + 1).sum(days_back => @credit_before(member, date, days_back))
}

spec fn State.credit_before(self, member: Text, date: Date, days_back: Int) -> Int {
  day = date.plus_days(-days_back) else return 0
  @right_credit(member, day) else 0
}

spec fn State.has_same_work(self, other: State, member: Text, apart_from: Date) -> Bool {
  @period == other.period and every day: Date {
    identical(@corrections.row((member, day)), other.corrections.row((member, day)))
      and (day == apart_from or identical(@calls.row(day), other.calls.row(day)))
  }
}

// What happens in a call doesn't change anyone's hours for that call.
pub proof fn own_day_is_left_out(before: State, after: State, member: Text, date: Date) {
  about before.right_sum(member, date), after.right_sum(member, date)
  claim if before.has_same_work(after, member, date) {
    before.right_sum(member, date) == after.right_sum(member, date)
  }

  if not before.has_same_work(after, member, date) { return }
  unfold before.right_sum(member, date)
  unfold after.right_sum(member, date)
  prove every days_back in 1..=before.period {
    before.credit_before(member, date, days_back) == after.credit_before(member, date, days_back)
  } by {
    time.date_round_trip_from_day(date.day_number() - days_back)
  }

  sum_same(
    range_list(1, before.period + 1),
    days_back => before.credit_before(member, date, days_back),
    days_back => after.credit_before(member, date, days_back),
  )
}
