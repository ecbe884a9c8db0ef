// The board for a large screen in the hall. It has no buttons, and shows nobody's certificates,
// whoever is signed in.
import icons { Icon }
import locale
import page
import ../../src/board { Board, Gang }
import ./board_facts { filled_of_all, phase_of, who_is_up }
import ./job_board { GangHeading, Slots }
import ./layout { Layout }

const names_shown = 8

// A screenful of jobs stays for six seconds, and is measured throughout.
const looks_per_screenful = 12
const between_looks = 500ms

view WallScreen() at "/wall" in Layout {
  live morning = await Server.board.morning()

  task live { await Server.follow_changes() }

  <title>"Wall board"</title>
  <main class="wall dark">
    <header>
      <a href="/"><Icon name={icons.anchor}/>"Morning Call"</a>
      if @morning.board?.progress is some(progress) {
        <h1>{locale.date(progress.date, :full)}</h1>
        <p class="tally">"{filled_of_all(progress)} filled"</p>
      }
    </header>
    if @morning.board is some(shown) {
      <Calling board={shown}/>
      <Jobs gangs={shown.gangs} key={shown.progress.date}/>
    } else {
      <p class="quiet">
        if @morning.is_let_in { "No call is open" } else { "You aren't on the roster yet" }
      </p>
    }
  </main>
}

view Calling(board: Board) {
  live coming = board.line.filter(place => place.standing is :waiting)

  <div class="calling">
    <div class="now" role="status">
      if who_is_up(board) is some(place) {
        <small>"Now up"</small>
        <strong>{place.name}</strong>
      } else if phase_of(board) is :check_in {
        <small>"{board.line.size} in line"</small>
        <strong>"Check in now"</strong>
      } else {
        <strong>"That's the call"</strong>
      }
    </div>
    <ol>
      for place in @coming[..min(@coming.size, names_shown)] {
        <li><span>{place.name}</span><small>"{locale.number(place.hours)} h"</small></li>
      }
    </ol>
    if @coming.size > names_shown { <p class="muted">"and {@coming.size - names_shown} more"</p> }
  </div>
}

// Shows a screenful at a time, if they don't all fit. A pick makes a card taller, and can push
// later ones off the screen. So the next screenful begins with the first that wasn't in full view
// all along.
view Jobs(gangs: List<Gang>) {
  // This is an id and not a position, so that withdrawing an earlier gang doesn't move the rest.
  var from_id = 0
  var cut_off_id: Int? = none
  live start = gangs.find_where(gang => gang.first_id >= @from_id) else 0
  live end = gangs.find_where(gang => gang.first_id == @cut_off_id) else gangs.size

  task take_turns {
    loop {
      await next_draw()
      var missed = List<Int>()
      for look in 0..=looks_per_screenful {
        if look > 0 { await sleep(between_looks) }
        @cut_off_id = first_cut_off(gangs[@start..])
        if @cut_off_id is some(id) { missed.push(id) }
      }

      @from_id = missed.min() else 0
    }
  }

  <div class="jobs">
    if @end - @start < gangs.size {
      <p class="more">"{@start + 1} to {@end} of {gangs.size} kinds of job. More in a moment."</p>
    }
    <ul id="gangs" class="gangs">
      for gang in gangs[@start..] {
        <li id="gang-{gang.first_id}" class="gang" class.full={gang.open_ids.is_empty()}>
          <GangHeading gang={gang}/>
          <Slots gang={gang}/>
        </li>
      }
    </ul>
  </div>
}

// Gives the id of the first gang that runs past the foot of the screen. The top row doesn't count,
// since it can't be shown any better.
fn first_cut_off(gangs: [Gang]) -> Int? {
  frame = try page.rect("#gangs")
  for gang in gangs {
    card = try page.rect("#gang-{gang.first_id}")
    if card.y > frame.y and card.y + card.height > frame.y + frame.height { return gang.first_id }
  }

  none
}
