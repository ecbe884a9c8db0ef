// Setting how many days of work count toward a member's hours. It's a part of the roster, so that
// its request is at /_calls/roster.
part of roster

export mutation set_period(_: Staff, edit db: State, edit tx: Tx, change: Edit<Period>) -> Period {
  access.check_may_set_period(tx)
  if db.open_date() is not none {
    fail calls.invalid("The period can't be changed while a call is open.")
  }

  db.period = change.over(db.period)
  db.period
}
