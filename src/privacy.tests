// Whether a member can learn another's secrets once a call has started. Each scene is played twice,
// with only the secret changed, and fails if she is sent anything different.
import calls { Edit, Seen }
import extra/data_table { Query }
import server/scenarios { Reply, TestClient }
import server/two_worlds
import ./call { card, job, monday }
import ./card as cards { Card, Ticket }
import ./corrections
import ./dispatch
import ./hall {
  board_for, check_in_all, close_call, Docker, first_serial, on_roster, open_hall, pass_turn,
  shown_to, start_call,
}
import ./history
import ./main { play }
import ./member
import ./roster
import ./state { Credit, Period }

with scenarios

const labor = 1  // Jobs 1 and 2 are general work, and job 3 needs the crane certificate.
const crane = Ticket { certificate: "Crane" }
const lashing = Ticket { certificate: "Lashing" }

test "nobody can tell which certificates the member who is up holds, or what she's offered" {
  set_time_limit(5m)
  two_worlds.run(play, worlds => {
    desk = open_hall()
    ann = on_roster(desk, "ann", card(1, 8))
    bo = on_roster(desk, "bo", card(2, 8, ["Crane"]))
    cy = on_roster(desk, "cy", card(3, 0))
    di = on_roster(desk, "di", card(4, 0))
    start_with(desk, [copy ann, copy bo, copy cy, copy di])

    // These are so that two_worlds tries a pass and a pick.
    pass_turn(cy.client)
    di.client.send(Server.member.pick(monday, labor))
    _ = worlds.secretly_either(
      owner: desk,
      outsiders: [copy bo.client],
      () => give(desk, [copy ann], crane),
      () => give(desk, [copy ann], lashing),
    )

    expect board_for(desk).line[2].standing is :up
    pry(bo.client)
  })
}

// What he's offered may depend on whether she could do an open job, but on nothing else.
test "the member who is up can't tell another's expiry dates, or a certificate that no job needs" {
  set_time_limit(5m)
  two_worlds.run(play, worlds => {
    desk = open_hall()
    bo = on_roster(desk, "bo", card(1, 0, ["Crane"]))
    ann = on_roster(desk, "ann", card(2, 0))
    start_with(desk, [copy bo, copy ann])
    _ = worlds.secretly_either(
      owner: desk,
      outsiders: [copy bo.client],
      () => give(desk, [copy ann], Ticket { ..lashing, expires: monday }),
      () => give(desk, [copy ann], Ticket { ..crane, expires: monday.plus_days(-1) }),
    )

    expect board_for(bo.client).choices?.offered.size == 1
    expect bo.client.send(Server.member.pick(monday, labor)) fails e
      and e.message.contains("a specialist job would go unfilled")
    bo.client.send(Server.member.pick(monday, 3))
    pass_turn(ann.client)
    pry(bo.client)
  })
}

test "the history doesn't tell which certificates anyone held, however her turn ended" {
  set_time_limit(5m)
  two_worlds.run(play, worlds => {
    desk = open_hall()
    worker = on_roster(desk, "ann", card(1, 0))
    passer = on_roster(desk, "bo", card(2, 0))
    leaver = on_roster(desk, "cy", card(3, 0))
    unreached = on_roster(desk, "di", card(4, 0))
    outsider = on_roster(desk, "ed", card(5, 0, ["Crane"]))
    holders = [copy worker, copy passer, copy leaver, unreached]
    start_with(desk, holders + [copy outsider])
    _ = worlds.secretly_either(
      owner: desk,
      outsiders: [copy outsider.client],
      () => give(desk, holders, crane),
      () => give(desk, holders, lashing),
    )

    worker.client.send(Server.member.pick(monday, labor))
    pass_turn(passer.client)
    desk.send(Server.dispatch.skip(monday, first_serial, leaver.id))
    expect board_for(outsider.client).record.size == 1
    pry(outsider.client)
    close_call(desk)
    expect board_for(desk).line.all(place => place.certificates.size == 1)
    pry(outsider.client)
  })
}

test "nobody else can tell why a member's credit was corrected" {
  set_time_limit(5m)
  two_worlds.run(play, worlds => {
    desk = open_hall()
    (ann, bo) = (on_roster(desk, "ann", card(1, 0)), on_roster(desk, "bo", card(2, 0)))
    cy = on_roster(desk, "cy", card(3, 0))
    start_with(desk, [copy ann, copy bo, copy cy])
    ann.client.send(Server.member.pick(monday, labor))
    pass_turn(bo.client)
    seen = Seen<Credit>.of(8)
    _ = worlds.secretly_either(
      owner: desk,
      outsiders: [copy bo.client],
      () => desk.post_call(Server.corrections.add(ann.id, monday, seen, 2, "Taken ill")),
      () => desk.post_call(Server.corrections.add(ann.id, monday, seen, 2, "Sent home")),
    )

    expect board_for(bo.client).line[0].credit?.corrections.size == 1
    pry(bo.client)
  })
}

fn start_with(desk: TestClient, line: [Docker]) {
  desk.send(Server.dispatch.post(monday, job("Labor"), 2))
  desk.send(Server.dispatch.post(monday, job("Crane operator", "Crane"), 1))
  check_in_all(monday, line)

  // two_worlds only tries the writes that it has seen succeed.
  line[0].client.send(Server.member.check_out(monday))
  desk.send(Server.dispatch.admit(monday, line[0].id))
  start_call(desk)
}

// Makes this the only certificate on each one's card, and returns the last reply.
fn give(desk: TestClient, holders: [Docker], ticket: Ticket) -> Reply {
  var replies = holders.map(holder => {
    was = board_for(holder.client).own_card else panic("she has a card")
    desk.post_call(Server.roster.update(holder.id, Edit.of(was, Card { ..was, tickets: [ticket] })))
  })

  replies.pop() else panic("there's a holder")
}

// Someone who isn't up reads the call as it stands, and tries what isn't hers to do.
fn pry(outsider: TestClient) {
  seen = Seen.of(board_for(outsider).progress)
  _ = (outsider.send(Server.history.one(monday)), outsider.send(Server.history.list(Query {})))
  for job_id in 1..=3 {
    expect outsider.send(Server.member.pick(monday, job_id)) fails _
  }

  expect outsider.send(Server.member.pass(monday, shown_to(outsider))) fails _
  expect outsider.send(Server.member.check_out(monday)) fails _
  expect outsider.send(Server.dispatch.withdraw(monday, [2, 3])) fails _
  expect outsider.send(Server.dispatch.discard(seen)) fails _
  expect outsider.send(Server.roster.set_period(Edit<Period>.of(28, 7))) fails _
  for place in board_for(outsider).line {
    expect outsider.send(
      Server.corrections.add(place.id, monday, Seen<Credit>.of(8), 0, "Why")
    ) fails _
  }
}
