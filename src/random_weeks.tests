// Calls, corrections and nights in any order, against a ledger that's kept from the rule's words.
import calls { Edit, Seen }
import time { Date }
import server/scenarios { wait }
import ./account { signed_in }
import ./call { job, monday }
import ./card { Carried, Hours }
import ./corrections
import ./dispatch
import ./hall {
  board_for, check_in_all, close_call, four_members, Hall, line_on, start_call, take_first_offer,
}
import ./history
import ./job as jobs { Length }
import ./main { play }
import ./roster { clear }
import ./state { Credit, Period }
import ./statement

type Act = go_on | correct | carry | clear | admit | close | set_period | night

data Step { act: Act, who: u8, number: u8 }

data Work { who: Int, date: Date, credit: Credit }

data Ledger {
  today: Date = monday,
  period: Period = 28,
  carried: List<Carried> = [0, 4, 10],
  work: List<Work> = [],
  open: Date? = monday,
  has_started: Bool = false,
  lines: Map<Date, Map<Int, Hours>> = Map(),
}

fn Ledger.total(self, who: Int, date: Date) -> Hours {
  counted = @work.filter(
    it => it.who == who and it.date < date and time.days_between(it.date, date) <= @period
  )
  @carried[who] + Hours.units(counted.sum(it => it.credit.units))
}

fn Ledger.free_date(self, days_ahead: Int) -> Date {
  var date = @today.plus_days(days_ahead) else never
  while @lines.has(date) { date = date.plus_days(1) else never }
  date
}

const names: List<Text> = ["ann", "bo", "cy"]

test "every line and statement has the hours that a plain ledger gives" (steps: [Step; 24])
    with scenarios {
  set_time_limit(5m)
  play(() => {
    hall = four_members()
    dockers = [copy hall.ann, copy hall.bo, copy hall.cy]
    var ledger = Ledger {}
    fill_call(edit ledger, hall, monday, 8)
    for step in steps {
      // Most steps are followed by the call's next, so that a run holds several.
      perform(edit ledger, hall, step)
      expect_lines(edit ledger, hall)
      if step.number % 4 > 0 { go_on(edit ledger, hall, step) }
      expect_lines(edit ledger, hall)

      date = ledger.open else ledger.free_date(0)
      for who, docker in dockers {
        shown = docker.client.send(Server.statement.own())
        expect (shown.date, shown.total) == (date, ledger.total(who, date))
        hers = ledger.work.filter(it => it.who == who).sorted_by(it => it.date).reversed()
        expect shown.jobs.map(it => (it.date, it.credit.hours))
          == hers.map(it => (it.date, it.credit))
        counted = shown.jobs.filter(it => it.counts).sum(it => it.credit.hours.units)
        expect shown.total == shown.carried + Hours.units(counted)
      }
    }
  })
}

// Places follow the ledger until the start, unless the day has passed. The rest stay as they were.
fn expect_lines(edit ledger: Ledger, hall: Hall) {
  if ledger.open is some(date) and not ledger.has_started and ledger.today <= date {
    for who in ledger.lines[date].keys() { ledger.lines[date][who] = ledger.total(who, date) }
  }

  for date, line in ledger.lines {
    order = line.keys().sorted_by(who => (line[who].units, who))
    expect line_on(hall.eve, date) == order.map(who => "{names[who]} {line[who]}")
  }
}

fn perform(edit ledger: Ledger, hall: Hall, step: Step) {
  (who, eve) = (Int(step.who % 3), hall.eve)
  ids = [copy hall.ann.id, copy hall.bo.id, copy hall.cy.id]
  match step.act {
    :go_on => go_on(edit ledger, hall, step)
    :correct => if not ledger.work.is_empty() {
      edit work = ledger.work[step.who % ledger.work.size]
      credit = Credit.units(Int(step.number) * 9)
      _ = eve.send(
        Server.corrections.add(ids[work.who], work.date, Seen.of(work.credit), credit, "Why")
      )
      work.credit = credit
    }
    :carry => {
      hours = Carried.units(Int(step.number) * 7)
      _ = eve.send(Server.roster.set_hours(ids[who], Edit.of(ledger.carried[who], hours)))
      ledger.carried[who] = hours
    }
    :clear => {
      _ = clear(eve)
      ledger.carried.fill(0)
    }
    :admit => if ledger.open is some(date)
        and ledger.today <= date
        and not ledger.lines[date].has(2) {
      eve.send(Server.dispatch.admit(date, ids[2]))
      ledger.lines[date][2] = ledger.total(2, date)
    }
    :close => if ledger.open.take() is not none { close_call(eve) }
    :set_period => if ledger.open is none {
      change = Edit.of(ledger.period, Period(1 + who))
      ledger.period = signed_in("admin").send(Server.roster.set_period(change))
    }
    :night => {
      wait(24h)
      ledger.today = ledger.today.plus_days(1) else never
    }
  }

  // A change to someone who is waiting may have closed a call whose day has passed.
  if ledger.open is some(date) and date < ledger.today {
    if not eve.send(Server.history.one(date)).has_lapsed { ledger.open = none }
  }
}

// Opens a call, starts it, has the next member pick, or closes it.
fn go_on(edit ledger: Ledger, hall: Hall, step: Step) {
  date = ledger.open else {
    next = ledger.free_date(step.who % 4)
    if time.days_between(ledger.today, next) > 7 { return }
    hall.eve.send(Server.dispatch.open(next, false))
    return fill_call(edit ledger, hall, next, Length.units(25 + Int(step.number) * 9))
  }

  if ledger.today <= date and not ledger.has_started {
    start_call(hall.eve)
    ledger.has_started = true
    return
  }

  board = board_for(hall.eve)
  if board.line.first_where(place => place.standing is :up) is some(place) {
    who = names.find(place.name) else never
    take_first_offer([copy hall.ann, copy hall.bo, copy hall.cy][who].client)
    ledger.work.push(Work { who, date, credit: board.gangs[0].job.length else never })
  } else {
    close_call(hall.eve)
    ledger.open = none
  }
}

// Posts two jobs, and Ann and Bo check in.
fn fill_call(edit ledger: Ledger, hall: Hall, date: Date, length: Length) {
  hall.eve.send(Server.dispatch.post(date, job("Labor", length: length), 2))
  check_in_all(date, [copy hall.ann, copy hall.bo])
  (ledger.open, ledger.has_started) = (date, false)
  ledger.lines[date] = Map.of([0, 1], who => (who, ledger.total(who, date)))
}
