// Close, Discard and Save correction go by what her screen showed when she opened the question.
import calls { Edit }
import test_tabs { BrowserTab, css }
import server/scenarios { wait }
import ./account { signed_in }
import ./call { card, job, monday }
import ./corrections { correct, correct_anns_credit }
import ./dispatch
import ./hall {
  after_monday, board_for, first_serial, four_in_line, Hall, march, start_call, take_first_offer,
}
import ./main { play }
import ./member
import ./roster
import ./board

with scenarios, test_tabs

test "the first Close and the first Discard go through after she has watched the call" {
  play(() => {
    Hall { ann, bo, cy, eve, .. } = four_in_line()
    desk = eve.open_tab("/")
    for label in ["Start the call", "Start it"] { desk.click(label) }
    for docker in [copy ann, bo, cy] {
      wait(5s)
      take_first_offer(docker.client)
    }

    wait(1m)
    for label in ["Close the call", "Close it"] { desk.click(label) }
    expect board_for(eve).progress.stage is :closed

    desk.click("Open the call")
    ann.client.send(Server.member.check_in(march(2)))
    wait(1m)
    for label in ["Discard", "Discard it"] { desk.click(label) }
    expect board_for(eve).progress.date == monday
  })
}

test "a close is stopped once if a job is posted while she's being asked" {
  play(() => {
    Hall { ann, bo, cy, dee, eve } = four_in_line()
    start_call(eve)
    for docker in [ann, bo, cy] { take_first_offer(docker.client) }
    desk = eve.open_tab("/")
    desk.click("Close the call")
    dee.client.send(Server.dispatch.post(monday, job("Labor"), 1))
    wait(each(0s, 3s))
    desk.click("Close it")
    expect board_for(eve).progress.stage is :calling and desk.has_text(css("body"), "has changed")

    wait(3s)
    for label in ["Close the call", "Close it"] { desk.click(label) }
    expect board_for(eve).progress.stage is :closed
  })
}

test "a correction is kept the first time, if the dialog had the other's figure when it opened" {
  play(() => {
    Hall { ann, dee, eve, .. } = after_monday()
    desk = dee.client.open_tab("/calls/2027-03-01")
    correct(eve, ann, 12, 10)
    wait(1m)
    desk.click(correct_anns_credit)
    expect desk.is_visible("It's now 10 h, for Monday, March 1, 2027.")
    desk.type("Hours to credit", "11")
    desk.type("Reason", "Left early")
    desk.click("Save correction")
    expect board_for(eve).line[0].credit?.hours == 11
  })
}

test "a change that isn't to the call's jobs or line doesn't stop a close" {
  play(() => {
    Hall { dee, eve, .. } = four_in_line()
    start_call(eve)
    desk = eve.open_tab("/")
    desk.click("Close the call")
    _ = eve.send(Server.roster.update(dee.id, Edit.of(card(4, 20), card(4, 20, ["Crane"]))))
    wait(3s)
    desk.click("Close it")
    expect board_for(eve).progress.stage is :closed
  })
}

test "a pass is still stopped by a change from before she pressed it" {
  play(() => {
    Hall { ann, eve, .. } = four_in_line()
    start_call(eve)
    phone = ann.client.open_tab("/")
    eve.send(Server.dispatch.post(monday, job("Sweeper"), 1))
    wait(1m)
    for label in ["Pass", "Yes, pass"] { phone.click(label) }
    expect phone.is_visible("It's your turn") and phone.has_text(css("body"), "has changed")
  })
}

// ## Any changes, before the question or during it

type Question = close | discard | correct
type Change = skip_or_put_back | post | withdraw
type Count = Int where 0 <= it <= 3

// Eve makes a change that the question is about. One may undo the last.
fn make_change(hall: Hall, question: Question, change: Change) {
  Hall { ann, bo, eve, .. } = hall
  board = board_for(eve)
  if question is :correct {
    was = board.line[0].credit?.hours else never
    return correct(eve, ann, was, if was == 12 { 10 } else { 12 })
  }

  match change {
    :skip_or_put_back if board.progress.waiting == 4 =>
      eve.send(Server.dispatch.skip(monday, first_serial, bo.id))
    :skip_or_put_back => eve.send(Server.dispatch.admit(monday, bo.id))
    :post => eve.send(Server.dispatch.post(monday, job("Labor"), 1))
    :withdraw => eve.send(Server.dispatch.withdraw(monday, [board.gangs[0].open_ids[0]]))
  }
}

fn ask(desk: BrowserTab, question: Question) {
  match question {
    :close => desk.click("Close the call")
    :discard => desk.click("Discard")
    :correct => {
      desk.click(correct_anns_credit)
      desk.type("Hours to credit", "11")
      desk.type("Reason", "Left early")
    }
  }
}

// Returns whether it was done.
fn agree(desk: BrowserTab, question: Question, hall: Hall) -> Bool {
  desk.click(match question {
    :close => "Close it"
    :discard => "Discard it"
    :correct => "Save correction"
  })

  board = hall.eve.send(Server.board.morning()).board
  match question {
    :close => board?.progress.stage == :closed
    :discard => board is none
    :correct => board?.line[0].credit?.hours == 11
  }
}

test "she's stopped, once, just when something changes after she has opened the question" (
  earlier: [Change; 3],
  later: [Change; 3],
  counts: (Count, Count),
  has_heard_last: Bool,
) {
  set_time_limit(5m)
  play(() => {
    question = each(Question.close, :discard, :correct)
    hall = if question is :correct { after_monday() } else { four_in_line() }
    if question is not :correct {
      hall.eve.send(Server.dispatch.post(monday, job("Labor"), 4))
      start_call(hall.eve)
    }

    desk = signed_in("admin").open_tab("/")
    for change in earlier[..counts.0] {
      make_change(hall, question, change)
      wait(3s)
    }

    ask(desk, question)
    for change in later[..counts.1] {
      wait(3s)
      make_change(hall, question, change)
    }

    if has_heard_last { wait(3s) }
    expect agree(desk, question, hall) == (counts.1 == 0)
    if counts.1 == 0 { return }

    expect desk.has_text(css("body"), "since you")
    wait(3s)
    if question is :correct { desk.click("Cancel") }
    ask(desk, question)
    expect agree(desk, question, hall)
  })
}
