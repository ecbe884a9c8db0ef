import calls { Edit, Seen }
import server/access_test { Customer }
import server/scenarios { TestClient, anonymous }
import server/two_worlds
import ./account { joined, signed_in }
import ./call { card, job, monday }
import ./card as cards { Seniority }
import ./hall {
  board_for, close_call, first_serial, four_in_line, Hall, march, no_choices, on_roster, open_hall,
  start_call, take_first_offer,
}
import ./main { play }
import ./people { id_of, invited }
import ./dispatch
import ./roster
import ./member
import ./corrections
import ./state { Credit, Period }

// This fails if a user can see or change what's another's, or use what's only for staff. It finds
// each export by itself. Whatever the hall is meant to share is listed below.
test "each route keeps users apart" with scenarios {
  set_time_limit(5m)
  access_test.run(
    play_with_open_call,
    set_up_users,
    shared_routes() + [:untested("/_calls/corrections/add"), :untested("/_calls/dispatch/start")],
  )
}

// This reaches the two routes that the last test doesn't.
test "each route keeps users apart once there's a credit to correct" with scenarios {
  set_time_limit(5m)
  access_test.run(play_with_credit, set_up_with_correction, shared_routes())
}

fn shared_routes() -> List<access_test.Exception> {
  [
    :shared("/_calls/account/join"),
    :shared_input("/_calls/account/change_password", "new_password"),  // It can be any text.
    :shared("/_calls/reset/*"),
    :shared("/_calls/board/*"),
    :shared("/_calls/history/*"),
    :shared("/_calls/member/*"),
  ]
}

// Those tests only print a note if their search stops finding this request, so it's sent here too.
test "only a dispatcher withdraws two jobs at once" with scenarios {
  play(() => {
    Hall { ann, eve, .. } = four_in_line()
    of_two = Server.dispatch.withdraw(monday, [1, 2])
    expect each(ann.client, joined("mal")).send(of_two) fails e and e.kind is :forbidden
    expect anonymous().send(of_two) fails e and e.kind is :signed_out
    eve.send(of_two)
    expect board_for(eve).gangs.map(gang => copy gang.open_ids) == [[3]]
  })
}

// The first two tests let a `:shared` route send anything. Each of the next plays a scene twice,
// changing only a secret, and fails if any route then sends an outsider something different.
test "only a dispatcher can tell what a member's email address is" with scenarios {
  set_time_limit(5m)
  two_worlds.run(play, worlds => {
    (admin, (bo, _)) = (signed_in("admin"), invited("bo"))
    _ = worlds.secretly_either(
      owner: admin,
      outsiders: [bo, anonymous()],
      () => admin.post_call(Server.people.invite("Ann", "ann@example.com", :member)),
      () => admin.post_call(Server.people.invite("Ann", "amy@example.com", :member)),
    )

    try_the_call([copy bo, anonymous()])
  })
}

// Her picks, and what the member who is up is offered, do depend on them. privacy.tests goes on to
// a call that has started.
test "a member can't tell which certificates another in line holds" with scenarios {
  set_time_limit(5m)
  two_worlds.run(play, worlds => {
    admin = open_hall()
    (ann, bo) = (on_roster(admin, "ann", card(1, 0)), on_roster(admin, "bo", card(2, 0)))
    admin.send(Server.dispatch.post(monday, job("Crane operator", "Crane"), 1))
    for id in [copy ann.id, copy bo.id] { admin.send(Server.dispatch.admit(monday, id)) }
    _ = worlds.secretly_either(
      owner: admin,
      outsiders: [copy bo.client],
      () => admin.post_call(
        Server.roster.update(ann.id, Edit.of(card(1, 0), card(1, 0, ["Crane"])))
      ),
      () => admin.post_call(
        Server.roster.update(ann.id, Edit.of(card(1, 0), card(1, 0, ["Lashing"])))
      ),
    )

    try_the_call([bo.client])
  })
}

test "someone who isn't on the roster can't tell that there's a call" with scenarios {
  set_time_limit(5m)
  two_worlds.run(play, worlds => {
    (admin, stranger) = (signed_in("admin"), joined("mal"))
    _ = worlds.secretly(
      owner: admin,
      outsiders: [copy stranger, anonymous()],
      () => admin.post_call(Server.dispatch.open(monday, false)),
    )

    try_the_call([stranger, anonymous()])
  })
}

// two_worlds can't make up the arguments for these by itself.
fn try_the_call(outsiders: [TestClient]) {
  for outsider in outsiders {
    expect outsider.send(Server.dispatch.post(monday, job("Labor"), 1)) fails _
    expect outsider.send(Server.dispatch.start(monday, first_serial)) fails _
    expect outsider.send(Server.roster.set_period(Edit<Period>.of(28, 7))) fails _
    expect outsider.send(Server.corrections.add("", monday, Seen<Credit>.of(8), 0, "Why")) fails _
    expect outsider.send(Server.member.pick(monday, 1)) fails _
    expect outsider.send(Server.member.pass(monday, Seen.of(no_choices))) fails _
  }
}

// This names what a dispatcher may use, so that a route that's added later has to refuse her.
const only_for_admins = """
  /_calls/people/* except /_calls/people/list /_calls/people/invite /_calls/people/withdraw
  /_calls/people/set_disabled
  """

// This is called for each of two users, on one server.
fn set_up_users(name: Str) -> Customer {
  (user, signed_out, admin) = (joined(name), joined("old-{name}"), signed_in("admin"))
  expect signed_out.post("/_calls/sign_out", "").status() == 204
  ((clerk, _), (leaver, leaver_id)) =
    (invited("clerk-{name}", :dispatcher), invited("left-{name}", :dispatcher))
  join_the_call(admin, user, name)
  Customer {
    people: [user],
    staff: [copy admin, copy clerk],  // They may see every user's data.
    staff_only: [
      "/_calls/people/*", "/_calls/roster/*", "/_calls/certificates/*", "/_calls/dispatch/*",
      "/_calls/corrections/*", "/_calls/statement/of",
    ],
    refused: [
      (signed_out, "/_calls/account/me"),
      (clerk, only_for_admins),
      (clerk, "/_calls/roster/set_period"),
    ],
    leavers: [(leaver, admin.new_call(Server.people.set_disabled(leaver_id, true)))],
  }
}

// This correction changes nothing, so the test can repeat it.
fn set_up_with_correction(name: Str) -> Customer {
  admin = signed_in("admin")
  _ = admin.send(
    Server.corrections.add(id_of(admin, "worker"), monday, Seen<Credit>.of(8), 8, "Checked")
  )
  set_up_users(name)
}

fn play_with_open_call(scene: fn()) {
  play(() => {
    _ = open_hall()
    scene()
  })
}

// The open call is the later one, or else the test finds no jobs that it can withdraw.
fn play_with_credit(scene: fn()) {
  play(() => {
    admin = open_hall()

    // If her card has no certificate, the test finds no removal of a card that works.
    worker = on_roster(admin, "worker", card(1, 0, ["Crane"]))
    admin.send(Server.dispatch.post(monday, job("Labor"), 1))
    worker.client.send(Server.member.check_in(monday))
    start_call(admin)
    take_first_offer(worker.client)
    close_call(admin)
    admin.send(Server.dispatch.open(march(2), false))
    scene()
  })
}

fn join_the_call(admin: TestClient, user: TestClient, name: Str) {
  (id, date) = (id_of(admin, name), board_for(admin).progress.date)
  seniority = Seniority(admin.send(Server.roster.list()).members.size + 1)
  her_card = card(seniority, 8, ["Crane", "Lashing"])
  admin.send(Server.roster.add(id, her_card))

  // The test doesn't always find an update that works, so this gives it one to copy.
  _ = admin.send(Server.roster.update(id, Edit.of(her_card, her_card)))

  // With only one job for each user, it doesn't try withdrawing two at once.
  admin.send(Server.dispatch.post(date, job("Crane operator", "Crane"), 6))
  user.send(Server.member.check_in(date))
}
