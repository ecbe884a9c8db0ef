// A call as the page shows it. Nothing here changes one.
import time { Date }
import server/backend { Now, ServerZone, User }
import ./access
import ./account
import ./call { Call, Stage }
import ./call_lookup
import ./card { Card }
import ./job { Job }
import ./line { Place, RecordEntry }
import ./lost_turn
import ./offers { Choices }
import ./outlook { Outlook }
import ./roles { Role }
import ./state { State }

// The figures that a dispatcher goes by when she closes or discards a call. `next_job_id` tells
// the board that she saw from a later one that has as many jobs.
pub data Progress {
  date: Date,
  serial: Int,
  stage: Stage,
  filled: Int,
  open: Int,
  waiting: Int,
  next_job_id: Int,
}

pub fn Progress.new(call: Call) -> Progress {
  open = call.open_jobs().size
  waiting = call.line.count((_, entry) => entry.status is :waiting)
  Progress {
    date: call.date,
    serial: call.serial,
    stage: call.stage,
    filled: call.jobs.size - open,
    open,
    waiting,
    next_job_id: call.next_job_id,
  }
}

// Jobs that are just alike, such as six lashers for one ship, are shown as one.
pub data Gang {
  key first_id: Int,
  job: Job,
  open_ids: List<Int> = [],
  takers: List<Text> = [],
  missing_certificate: Text? = none,  // Why the viewer can't do this work.
}

// Each id that it lists is of an open job, and that job is the one that it shows.
pub spec fn Gang.is_on(self, call: Call) -> Bool {
  every id in @open_ids { call.is_open(id) and call.jobs[id] == @job }
}

pub spec fn are_gangs_of(call: Call, gangs: [Gang]) -> Bool {
  (every gang in gangs { gang.is_on(call) }) and every id: Int {
    if call.is_open(id) {
      any gang in gangs { gang.open_ids.has(id) }
    }
  }
}

pub data Board {
  progress: Progress,
  has_lapsed: Bool,  // Its day has passed, and nobody has closed it.
  is_ahead: Bool,    // Its day has yet to come.
  gangs: List<Gang>,
  line: List<Place>,
  record: List<RecordEntry>,
  own_card: Card?,           // A dispatcher may have none.
  choices: Choices? = none,  // These are only for the member who is up.
  outlook: Outlook? = none,  // This and the rest are only for a dispatcher.
  may_discard: Bool = false,
  skip_costs_turn: Bool = false,  // She would lose her own turn by skipping another.
  discard_costs_turn: Bool = false,
  post_costs_turn: Bool = false,
}

// It has choices just when the viewer is up, and they're the right ones.
pub spec fn Board.is_right(self, db: State, viewer: User, call: Call, today: Date) -> Bool {
  @progress.date == call.date
    and (@choices is not none) == access.is_up(db, viewer, call, today)
    and if @choices is some(choices) { choices.are_right(call, viewer.id) }
}

// A member is sent no card, certificates or corrections' reasons but her own, and not the
// dispatcher's forecast.
pub spec fn Board.is_discreet(self, db: State, viewer: User) -> Bool {
  @own_card == access.own_card(db, viewer)
    and if viewer.role < Role.dispatcher.rank() {
      @outlook is none
        and every place in @line { place.id == viewer.id or place.has_nothing_private() }
    }
}

// What the first screen shows. `next_date` is for a dispatcher who could open a call.
pub data Morning {
  is_let_in: Bool,
  board: Board? = none,
  next_date: Date? = none,
  has_past_call: Bool = false,
}

// Has the open call, or else a closed one whose day hasn't passed.
export query morning(user: User, zone: ServerZone, now: Now, db: State) -> Morning {
  claim if succeeds and result.board is some(board) {
    any date: Date {
      db.calls.row(date) is some(call) and board.is_right(db, user, call, zone.to_local(now).date)
    }
  }

  claim if access.is_stranger(db, user) { succeeds and result == Morning { is_let_in: false } }
  claim if succeeds and result.board is some(board) { board.is_discreet(db, user) }

  // A member is always shown the call that's open.
  claim every date: Date {
    if access.has_card(db, user)
        and db.calls.row(date) is some(call)
        and call.stage is not :closed {
      succeeds
        and result.board is some(board)
        and board.is_right(db, user, call, zone.to_local(now).date)
    }
  }

  if not access.is_let_in(db, user) { return Morning { is_let_in: false } }
  today = zone.to_local(now).date
  var shown = Morning { is_let_in: true, has_past_call: db.calls.size() > 0 }
  if db.open_call() is some(call) {
    shown.board = board_of(db, user, call, zone, now)
  } else {
    if closed_date_to_show(db, today) is some(date) {
      shown.board = board_of(db, user, call_lookup.saved_call(db, date), zone, now)
    }

    if access.is_dispatcher(user) { shown.next_date = db.first_free_date(today) }
  }

  shown
}

// A call stays up for the rest of the day that it's closed. After that, the nearest one is shown.
fn closed_date_to_show(db: State, today: Date) -> Date? {
  if db.last_closed is some(last) and last.closed_on == today and last.date >= today {
    return last.date
  }

  db.calls.all().from(today).limit(1).keys().pop()
}

pub fn board_of(db: State, viewer: User, call: Call, zone: ServerZone, now: Moment) -> Board {
  claim result.is_right(db, viewer, call, zone.to_local(now).date)
    and result.is_discreet(db, viewer)

  today = zone.to_local(now).date
  var board = Board {
    progress: Progress(call),
    has_lapsed: call.stage is not :closed and call.date < today,
    is_ahead: today < call.date,
    gangs: gangs_of(db, call),
    line: line.places(db, viewer, call, zone, today),
    record: line.record(db, call, zone),
    own_card: access.own_card(db, viewer),
    may_discard: access.is_dispatcher(viewer) and call.reason_to_keep(today) is none,
  }

  if call.stage is :closed or board.has_lapsed { return board }
  if access.is_dispatcher(viewer) {
    board.outlook = outlook.of(call, board.gangs)
    board.skip_costs_turn = lost_turn.has_turn_to_lose(db, viewer.id, call)
    board.discard_costs_turn = board.skip_costs_turn and call.has_another_waiting(viewer.id)
    board.post_costs_turn = lost_turn.post_costs_turn(db, viewer.id, call)
  }

  if board.own_card is some(card) {
    for edit gang in board.gangs {
      gang.missing_certificate = offers.missing_certificate(card, call.date, gang.job)
    }

    if call.turn() == viewer.id {
      board.choices = offers.choices(call, viewer.id, card, board.gangs)
    }
  }

  board
}

// Gives them in the order that they were posted.
fn gangs_of(db: State, call: Call) -> List<Gang> {
  claim are_gangs_of(call, result)

  takers = Map.of_pairs(call.line.filter_map((member, entry) => (try entry.job_id(), copy member)))
  prove every id: Int {
    call.is_open(id) == (call.jobs.has(id) and not takers.has(id))
  }

  ids = call.jobs.keys().sorted()
  var gangs = Map<Job, Gang>()
  for at, id in ids {
    invariant every job, gang in gangs { gang.job == job and gang.is_on(call) }
    invariant every done in ids[..at] {
      if call.is_open(done) {
        gangs.get(call.jobs[done]) is some(gang) and gang.open_ids.has(done)
      }
    }

    job = call.jobs[id]
    edit gang = gangs.get_or_insert(job, Gang { first_id: id, job })
    match takers.get(id) {
      some(member) => gang.takers.push(account.name_of(db, member))
      none => gang.open_ids.push(id)
    }
  }

  gangs.values()
}
