// Every call that the hall has held.
import fields
import time { Date }
import extra/data_table { Query, ServerPage }
import server/backend { Now, ServerZone, User }
import ./access
import ./board { Board, Progress }
import ./call { Call }
import ./call_lookup
import ./line { Standing }
import ./state { State }

// `own` is none if the viewer didn't check in.
pub data Summary { progress: Progress, checked_in: Int, own: Standing? }

pub Summary is fields.Fields

// Gives the latest first.
export query list(
  user: User,
  zone: ServerZone,
  now: Now,
  db: State,
  query: Query,
) -> ServerPage<Summary> {
  claim if access.is_stranger(db, user) { fails }

  access.check_let_in(db, user)
  dates = query.page_of(db.calls.all().reversed().keys())
  rows =
    dates.rows.map(date => summary(call_lookup.saved_call(db, date), user, zone.to_local(now).date))
  ServerPage { rows, total: dates.total, query }
}

fn summary(call: Call, viewer: User, today: Date) -> Summary {
  own = call.line.get(viewer.id)
    .map(entry => line.standing(call, viewer.id, entry, line.turn_on(call, today), today))
  Summary { progress: Progress(call), checked_in: call.line.size, own }
}

export query one(user: User, zone: ServerZone, now: Now, db: State, date: Date) -> Board {
  claim if access.is_stranger(db, user) { fails }
  claim if succeeds { result.is_discreet(db, user) }
  claim if succeeds {
    db.calls.row(date) is some(call) and result.is_right(db, user, call, zone.to_local(now).date)
  }

  access.check_let_in(db, user)
  board.board_of(db, user, call_lookup.saved_call(db, date), zone, now)
}
