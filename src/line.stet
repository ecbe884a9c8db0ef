// The line and its record, as the page shows them.
import time { Date, TimeOfDay }
import server/backend { ServerZone, User }
import ./access
import ./account
import ./call { Call, Entry, Move }
import ./card { Certificate, Hours }
import ./corrections { ShownCredit }
import ./job { Job }
import ./state { State }

// `not_reached` is for someone who was still waiting when the jobs ran out, the call was closed
// or its day passed.
pub type Standing = up | waiting | not_reached | took(Job) | passed | skipped

// A member's place in line. `hours` is her total, and `certificates` is empty unless the viewer may
// see them.
pub data Place {
  key id: Text,
  name: Text,
  hours: Hours,
  seniority: Int,
  certificates: List<Certificate>,
  standing: Standing,
  credit: ShownCredit?,  // For the job that she took in this call.
  is_own: Bool,
}

pub spec fn Place.has_nothing_private(self) -> Bool {
  @certificates.is_empty() and if @credit is some(credit) { credit.has_no_reason() }
}

// Gives everyone who has checked in, with the fewest hours first.
pub fn places(db: State, viewer: User, call: Call, zone: ServerZone, today: Date) -> List<Place> {
  claim result.size == call.line.size
  claim every member, _ in call.line {
    any place in result { place.id == member }
  }

  claim every place in result {
    call.line.get(place.id) is some(entry)
      and place.hours == entry.hours
      and place.seniority == entry.seniority
      and (place.standing is :up) == (today <= call.date and call.turn() == place.id)
  }

  // Nobody is told to wait for a turn that can't come.
  claim every place in result {
    place.standing is not :waiting or (today <= call.date and call.stage is not :closed)
  }

  claim every at in 1..result.size {
    (ahead, behind) = (result[at - 1], result[at])
    ahead.hours < behind.hours
      or (ahead.hours == behind.hours and ahead.seniority <= behind.seniority)
  }

  claim every place in result {
    access.is_dispatcher(viewer) or place.id == viewer.id or place.has_nothing_private()
  }

  turn = turn_on(call, today)
  call.line.keys().sorted_by(id => call.line[id].rank()).map(id => {
    entry = call.line[id]
    Place {
      id,
      name: account.name_of(db, id),
      hours: entry.hours,
      seniority: entry.seniority,
      certificates: access.certificates_to_show(viewer, id, entry),
      standing: standing(call, id, entry, turn, today),
      credit: corrections.shown_credit(db, viewer, id, call.date, zone),
      is_own: id == viewer.id,
    }
  })
}

// Nobody is up in a call whose day has passed.
pub fn turn_on(call: Call, today: Date) -> Text? {
  if call.date < today { none } else { call.turn() }
}

// `turn` is the call's, which is passed in so that a whole line only works it out once.
pub fn standing(call: Call, member: Str, entry: Entry, turn: Text?, today: Date) -> Standing {
  has_yet_to_start = call.stage is :check_in and today <= call.date
  match entry.status {
    :waiting if turn == member => :up
    :waiting if turn is not none or has_yet_to_start => :waiting
    :waiting => :not_reached
    :took(job_id) => :took(call.jobs[job_id])
    :passed => :passed
    :skipped => :skipped
  }
}

// `date` and `time` are the hall's, and `member` and `moved_by` are names.
pub data RecordEntry { date: Date, time: TimeOfDay, member: Text, move: Move, moved_by: Text }

pub fn record(db: State, call: Call, zone: ServerZone) -> List<RecordEntry> {
  call.line_record.map(change => {
    local = zone.to_local(change.stamp.at)
    RecordEntry {
      date: local.date,
      time: local.time,
      member: account.name_of(db, change.member),
      move: change.move,
      moved_by: account.name_of(db, change.stamp.user_id),
    }
  })
}
