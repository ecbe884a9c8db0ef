// The wall board, which nobody touches.
import test_tabs { becomes_true, BoundingBox, BrowserTab, css }
import server/scenarios { TestClient, wait }
import ./account { signed_in }
import ./board
import ./call { card, job, monday }
import ./card as cards { Seniority }
import ./dispatch { Headcount }
import ./hall {
  board_for, check_in_all, close_call, Docker, four_in_line, Hall, march, on_roster, open_hall,
  open_with, record_for, start_call, take_first_offer, three_trades,
}
import ./job as jobs { Job, Title }
import ./main { play }
import ./member

with scenarios, test_tabs

test "the wall board follows the call, and has no buttons or certificates" {
  play(() => {
    hall = three_trades()
    wall = hall.dispatcher.open_tab("/")
    wall.click("Wall board")
    expect wall.texts(css(".now strong")) == ["cora"]
      and wall.texts(css(".calling li span")) == ["gus", "lars"]
    expect not wall.has_text(css(".calling"), "Lashing") and wall.count(css(".wall button")) == 0

    hall.cora.client.send(Server.member.pick(monday, 2))
    wait(3s)
    expect wall.texts(css(".now strong")) == ["gus"]
      and wall.texts(css(".calling li span")) == ["lars"]
    expect wall.texts(css(".tally")) == ["1 of 3 filled"] and wall.texts(css(".takers")) == ["cora"]
  })
}

test "the wall board names the first eight in line, and counts the rest" {
  play(() => {
    dispatcher = open_hall()
    for number in 1..=10 {
      docker = on_roster(dispatcher, "docker{number}", card(Seniority(11 - number), 7.5))
      docker.client.send(Server.member.check_in(monday))
    }

    wall = dispatcher.open_tab("/wall")
    expect wall.is_visible("10 in line") and wall.is_visible("and 2 more")
    expect wall.texts(css(".calling li span")) == [10, 9, 8, 7, 6, 5, 4, 3].map(it => "docker{it}")
    expect wall.texts(css(".calling li small"))[0] == "7.5 h"
  })
}

test "the wall is signed out 30 days after it signed in, though it's in use" {
  play(() => {
    client = signed_in("admin")
    for _ in 0..3 {
      wait(240h - 20m)
      expect client.send(Server.board.morning()).is_let_in
    }

    wall = client.open_tab("/wall")
    expect wall.is_visible("No call is open")
    wait(2h)
    expect wall.is_visible("Your session has ended.") and wall.is_visible("Password")
  })
}

test "a call that's closed while members are waiting lists nobody as coming up" {
  play(() => {
    Hall { ann, dee, eve, .. } = four_in_line()
    start_call(eve)
    take_first_offer(ann.client)
    close_call(dee.client)
    desk = eve.open_tab("/")
    expect desk.texts(css(".line h2")) == ["Not reached", "Had their turn"]
    expect desk.texts(css(".waiting strong")) == ["bo", "cy", "dee"] and record_for(eve).is_empty()

    wall = eve.open_tab("/wall")
    expect wall.is_visible("That's the call") and wall.texts(css(".tally")) == ["1 of 3 filled"]
    expect wall.count(css(".calling li")) == 0
    open_with(eve, march(2), [dee])
  })
}

test "the wall stops inviting check-ins at midnight, if nobody has started the call" {
  play(() => {
    Hall { ann, eve, .. } = four_in_line()
    wait(15h - 1m)
    wall = eve.open_tab("/wall")
    expect wall.texts(css(".now > *")) == ["4 in line", "Check in now"]
    wait(2m)
    expect wall.texts(css(".now > *")) == ["That's the call"]
    expect eve.open_tab("/").texts(css("main button")) == ["Discard", "Close the call"]
    phone = ann.client.open_tab("/", browser: "phone")
    expect phone.is_visible("The call didn't reach you") and phone.count(css("main button")) == 0
  })
}

// ## Many kinds of job, on a 1920 by 1080 screen

const screen = BoundingBox { x: 0.0, y: 0.0, width: 1920.0, height: 1080.0 }

// `line` has those who have yet to pick, in order.
data Wall { tab: BrowserTab, dispatcher: TestClient, line: List<Docker> }

// Each member's name is followed by `surname`.
fn open_wall(kinds: [(Job, Headcount)], members: Int, surname: Str = "") -> Wall {
  dispatcher = open_hall()
  for (posted, count) in kinds { dispatcher.send(Server.dispatch.post(monday, posted, count)) }
  line = List.filled_by(members, at => {
    on_roster(dispatcher, "docker{at}{surname}", card(Seniority(at + 1), 0))
  })

  check_in_all(monday, line)
  start_call(dispatcher)
  tab = dispatcher.open_tab("/wall")
  tab.resize(1920, 1080)
  Wall { tab, dispatcher, line }
}

fn plain_kinds(how_many: Int, count: Headcount) -> List<(Job, Headcount)> {
  List.filled_by(how_many, at => (job(Title("Kind {at + 1}")), count))
}

fn is_inside(inner: BoundingBox, outer: BoundingBox) -> Bool {
  outer.x <= inner.x
    and outer.y <= inner.y
    and inner.x + inner.width <= outer.x + outer.width
    and inner.y + inner.height <= outer.y + outer.height
}

// The names of the kinds whose name and count of filled jobs are both in full view.
fn kinds_in_view(tab: BrowserTab) -> List<Text> {
  (frame, names) = (tab.bounding_box(css(".gangs")), tab.texts(css(".gang h3")))
  (name_boxes, count_boxes) =
    (tab.bounding_boxes(css(".gang h3")), tab.bounding_boxes(css(".gang .slots b")))
  var in_view = List<Text>()
  for at, name in names {
    if [name_boxes[at], count_boxes[at]].all(it => is_inside(it, frame) and is_inside(it, screen)) {
      in_view.push(name)
    }
  }

  in_view
}

// Looks each second, and returns the kinds that were in view for five seconds together. Whoever is
// up, and the count of filled jobs, have to be in view each time. `act` is given the second.
fn watch(tab: BrowserTab, seconds: Int, act: fn(Int)) -> Set<Text> {
  var since = Map<Text, Int>(), shown = Set<Text>()
  for second in 0..=seconds {
    for part in [".now strong", ".tally"] { expect is_inside(tab.bounding_box(css(part)), screen) }
    in_view = kinds_in_view(tab)
    since.retain((name, _) => in_view.has(name))
    for name in in_view {
      if second - since.get_or_insert(name, second) >= 5 { shown.add(name) }
    }

    act(second)
    wait(1s)
  }

  shown
}

fn Wall.pick(self, turn: Int) {
  if @line.get(turn) is some(docker) { take_first_offer(docker.client) }
}

test "each of 25 kinds is in view for five seconds within a minute, as the picks come" {
  set_time_limit(5m)
  play(() => {
    wall = open_wall(plain_kinds(25, 2), members: 32)
    shown = watch(wall.tab, 60, second => if second % 2 == 0 { wall.pick(second / 2) })
    expect shown.size == 25
    expect wall.tab.texts(css(".now strong")) == ["docker31"]
    expect wall.tab.has_text(css(".more"), "of 25 kinds of job")
    expect is_inside(wall.tab.bounding_box(css(".more")), screen)
  })
}

test "nothing moves if every kind fits" {
  set_time_limit(5m)
  play(() => {
    kinds = each(6, 12)
    tab = open_wall(plain_kinds(kinds, 2), members: 1).tab
    boxes = tab.bounding_boxes(css(".gang"))
    shown = watch(tab, 15, _ => { expect tab.bounding_boxes(css(".gang")) == boxes })
    expect shown.size == kinds and not tab.screen().contains("kinds of job")
  })
}

test "a gang that's taller than the screen has its name and count shown, and so do those after it" {
  set_time_limit(5m)
  play(() => {
    kinds = [(job("Lasher"), Headcount(490))] + plain_kinds(4, 2)
    tab = open_wall(kinds, members: 1).tab
    expect watch(tab, 13, _ => {}).size == 5
  })
}

test "the wall follows jobs that come and go, says which it's showing, and rests once they fit" {
  set_time_limit(5m)
  play(() => {
    Wall { tab, dispatcher, .. } = open_wall(plain_kinds(1, 1), members: 1)
    for (posted, count) in plain_kinds(14, 1)[1..] {
      dispatcher.send(Server.dispatch.post(monday, posted, count))
    }

    for showing in ["1 to 12", "13 to 14", "1 to 12", "13 to 14"] {
      note = "{showing} of 14 kinds of job. More in a moment."
      expect becomes_true(7s, () => tab.is_visible(note))
    }

    // Withdrawing a kind that's off the screen doesn't move those that are on it.
    dispatcher.send(Server.dispatch.withdraw(monday, [1, 2]))
    wait(3s)
    expect kinds_in_view(tab) == ["Kind 13", "Kind 14"]
    wait(4s)
    _ = watch(tab, 13, _ => {
      expect kinds_in_view(tab).size == 12 and tab.count(css(".more")) == 0
    })
  })
}

// ## Any board

type Kinds = Int where 1 <= it <= 20
type PicksEachSecond = Int where 0 <= it <= 3

table GangSize | jobs: Headcount {
  single       | 1
  small        | 4
  large        | 24
}

// A card's height depends on these.
data Shape { size: GangSize, is_wordy: Bool }

fn kind_of(number: Int, shape: Shape) -> (Job, Headcount) {
  if not shape.is_wordy { return (job(Title("Kind {number}")), shape.size.jobs) }
  title = Title("Kind {number} of the night gang on the container berth, aft")
  (
    Job { ..job(title), place: "Maren Star of Rotterdam, at the far end of Berth 14" },
    shape.size.jobs,
  )
}

// The members' names are long, so that each pick makes a card taller.
test "every kind is in view for five seconds, whatever its size and however the picks come" (
  shapes: [Shape; 20],
  kinds: Kinds,
  pace: PicksEachSecond,
  choices: [u8; 24],
) {
  set_time_limit(5m)
  play(() => {
    posted = List.filled_by(kinds, at => kind_of(at + 1, shapes[at]))
    wall = open_wall(posted, members: choices.size, surname: "-of-the-morning-shift")

    // That's time for each row of three to be shown by itself.
    shown = watch(wall.tab, 7 * kinds.ceil_div(3), second => {
      for turn in second * pace..min((second + 1) * pace, choices.size) {
        client = wall.line[turn].client
        offered = (board_for(client).choices else continue).offered
        client.send(Server.member.pick(monday, offered[choices[turn] % offered.size].open_ids[0]))
      }
    })

    expect shown.size == kinds
  })
}
