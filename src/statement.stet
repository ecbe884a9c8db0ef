// A member's statement, which shows how her hours add up.
import calls
import time { Date }
import server/backend { Now, ServerZone, Staff, User }
import ./access
import ./account
import ./card { Card, Carried, Hours }
import ./corrections { ShownCredit }
import ./job { Job }
import ./state { Period, State }

// A job that she took. `counts` says that its date is in the period.
pub data Worked { key date: Date, job: Job, credit: ShownCredit, counts: Bool }

pub data Statement {
  name: Text,
  date: Date,  // The total is for a call on this date.
  total: Hours,
  period: Period,
  carried: Carried,
  jobs: List<Worked>,  // newest first
}

// It has her total, and just the jobs that she has taken, each with its latest credit.
spec fn Statement.is_right(self, db: State, member_id: Text, card: Card) -> Bool {
  @total.units == card.hours.units + db.right_sum(member_id, @date)
    and (every worked in @jobs {
      db.right_credit(member_id, worked.date) == worked.credit.hours.units
    })
    and every day: Date {
      db.right_credit(member_id, day) is none or any worked in @jobs { worked.date == day }
    }
}

// This takes no member's id, so she can only open her own.
export query own(user: User, zone: ServerZone, now: Now, db: State) -> Statement {
  claim succeeds == access.has_card(db, user)
  claim if succeeds {
    access.own_card(db, user) is some(card) and result.is_right(db, user.id, card)
  }

  statement_of(db, user, user.id, access.member_card(db, user), zone, now)
}

export query of(
  dispatcher: Staff,
  zone: ServerZone,
  now: Now,
  db: State,
  member_id: Text,
) -> Statement {
  card = access.any_card(db, dispatcher, member_id)
    else fail calls.not_found("That person isn't on the roster.")
  statement_of(db, User.of_staff(dispatcher), member_id, card, zone, now)
}

fn statement_of(
  db: State,
  viewer: User,
  member_id: Str,
  card: Card,
  zone: ServerZone,
  now: Moment,
) -> Statement {
  claim result.is_right(db, member_id, card)

  date = db.date_of_totals(today: zone.to_local(now).date)
  jobs = db.calls.all().reversed().keys().filter_map(day => Worked {
    date: day,
    job: try db.job_taken(member_id, day),
    credit: try corrections.shown_credit(db, viewer, member_id, day, zone),
    counts: 1 <= time.days_between(day, date) <= db.period,
  })

  Statement {
    name: account.name_of(db, member_id),
    date,
    total: card.hours + db.credited(member_id, date),
    period: db.period,
    carried: card.hours,
    jobs,
  }
}
