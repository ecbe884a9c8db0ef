// Four members and a dispatcher do things in any order, whether or not they make sense.
import calls { Edit, Seen }
import server/scenarios { Reply, TestClient, wait }
import ./board { Board }
import ./call { card, job, monday }
import ./card as cards { Card, Carried, Certificate, Seniority }
import ./dispatch
import ./hall {
  board_for, check_in_all, Docker, first_serial, on_roster, open_hall, shown_to, start_call,
}
import ./history
import ./main { play }
import ./member
import ./people
import ./roster { asked_of, clear }

type Trade = crane | lashing | general

type Act =
  | check_in
  | check_out
  | pick
  | pass
  | take_offer
  | admit
  | skip
  | post
  | withdraw
  | change_card
  | clear_hours
  | start

data Step { act: Act, who: u8, number: u8, trade: Trade }

table certificate(trade: Trade) -> Certificate? {
  :crane   => "Crane"
  :lashing => "Lashing"
  :general => none
}

fn card_for(who: Int, hours: u8, trade: Trade) -> Card {
  card(Seniority(who + 1), Carried.units(hours % 3), [certificate(trade)].filter_map(it => copy it))
}

test "no order of events gets a 500, refuses an offer or gives a job wrongly" (
  trades: [Trade; 4],
  steps: [Step; 24],
) with scenarios {
  set_time_limit(5m)
  play(() => {
    (dispatcher, dockers) = set_up(trades)
    for at, step in steps {
      if at == 6 {
        _ = dispatcher.post_call(Server.dispatch.start(monday, first_serial))
      }

      before = board_for(dispatcher)
      expect perform(step, dispatcher, dockers).status() < 500
      check_any_pick(before, board_for(dispatcher))
    }
  })
}

type NextDay = at_the_call | take_off | disable | set_hours | clear_hours

test "once its day has passed, nothing changes a call's line or jobs, and nobody is waiting" (
  trades: [Trade; 4],
  steps: [Step; 6],
  later_steps: [Step; 6],
) with scenarios {
  set_time_limit(5m)
  play(() => {
    (dispatcher, dockers) = set_up(trades)
    if each(false, true) { start_call(dispatcher) }
    for step in steps { _ = perform(step, dispatcher, dockers) }
    wait(15h)
    before = board_for(dispatcher)
    members = dispatcher.send(Server.roster.list()).members
    match each(NextDay.at_the_call, :take_off, :disable, :set_hours, :clear_hours) {
      :at_the_call => for step in later_steps {
        expect perform(step, dispatcher, dockers).status() < 500
      }
      :take_off => for it in members {
        dispatcher.send(Server.roster.remove(it.id, Seen.of(it.card)))
      }
      :disable => for it in members { _ = dispatcher.send(Server.people.set_disabled(it.id, true)) }
      :set_hours => for it in members {
        _ = dispatcher.send(Server.roster.set_hours(it.id, Edit<Carried>.of(it.card.hours, 40)))
      }
      :clear_hours => expect clear(dispatcher) == members.count(it => it.card.hours != 0)
    }

    after = dispatcher.send(Server.history.one(monday))
    expect after.line == before.line and after.gangs == before.gangs
    expect after.line.all(place => place.standing is not :up | :waiting)
  })
}

// There's a job for each trade, and three of the four members have checked in.
fn set_up(trades: [Trade]) -> (TestClient, List<Docker>) {
  dispatcher = open_hall()
  dockers =
    List.filled_by(4, who => on_roster(dispatcher, "docker{who}", card_for(who, 0, trades[who])))
  for trade in Trade.all {
    dispatcher.send(Server.dispatch.post(monday, job("Work", certificate(trade)), 1))
  }

  check_in_all(monday, dockers[..3])
  (dispatcher, dockers)
}

fn perform(step: Step, dispatcher: TestClient, dockers: [Docker]) -> Reply {
  (who, job_id) = (Int(step.who % 4), Int(step.number % 6))
  Docker { client, id } = dockers[who]
  match step.act {
    :check_in => client.post_call(Server.member.check_in(monday))
    :check_out => client.post_call(Server.member.check_out(monday))
    :pick => client.post_call(Server.member.pick(monday, job_id))
    :pass => client.post_call(Server.member.pass(monday, shown_to(client)))
    :take_offer => take_offer(dockers, step.number)
      else client.post_call(Server.member.pass(monday, shown_to(client)))
    :admit => dispatcher.post_call(Server.dispatch.admit(monday, id))
    :skip => dispatcher.post_call(Server.dispatch.skip(monday, first_serial, id))
    :post =>
      dispatcher.post_call(Server.dispatch.post(monday, job("Work", certificate(step.trade)), 1))
    :withdraw => dispatcher.post_call(Server.dispatch.withdraw(monday, [job_id]))
    :change_card => {
      saved = roster.card_of(dispatcher, "docker{who}")
      dispatcher.post_call(
        Server.roster.update(id, Edit.of(saved, card_for(who, step.number, step.trade)))
      )
    }
    :clear_hours => dispatcher.post_call(Server.roster.clear_hours(asked_of(dispatcher)))
    :start => dispatcher.post_call(Server.dispatch.start(monday, first_serial))
  }
}

// Whoever is up takes one of the jobs that her screen offers, which has to work.
fn take_offer(dockers: [Docker], number: u8) -> Reply? {
  for docker in dockers {
    offered = (docker.client.send(Server.board.morning()).board?.choices else continue).offered
    if offered.is_empty() { return none }
    reply = docker.client.post_call(
      Server.member.pick(monday, offered[number % offered.size].open_ids[0])
    )
    expect reply.status() < 300
    return reply
  }

  none
}

fn check_any_pick(before: Board, after: Board) {
  if after.progress.filled == before.progress.filled { return }
  picker = before.line.first_where(place => place.standing is :up) else panic("nobody was up")
  some(:took(taken)) = after.line.first_where(place => place.id == picker.id)?.standing
    else panic("someone else got it")
  expect taken.needs.map(name => picker.certificates.has(name)) else true
  expect after.progress.filled == before.progress.filled + 1
  expect after.outlook.map(it => it.fillable + 1) == before.outlook?.fillable
}
