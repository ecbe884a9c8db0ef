// The board for a large screen in the hall. It has no buttons, and shows nobody's certificates,
// whoever is signed in.
import icons { Icon }
import locale
import ../../src/board { Board }
import ./job_board { GangHeading, Slots }
import ./layout { Layout }

const names_shown = 8

view WallScreen() at "/wall" in Layout {
  live morning = await Server.board.morning()

  task live { await Server.follow_changes() }

  <title>"Wall board"</title>
  <main class="wall dark">
    <header>
      <a href="/"><Icon name={icons.anchor}/>"Morning Call"</a>
      if @morning.board?.progress is some(progress) {
        <h1>{locale.date(progress.date, :full)}</h1>
        <p class="tally">"{progress.filled} of {progress.filled + progress.open} filled"</p>
      }
    </header>
    if @morning.board is some(shown) {
      <Calling board={shown}/>
      <ul class="gangs">
        for gang in shown.gangs {
          <li class="gang" class.full={gang.open_ids.is_empty()}>
            <GangHeading gang={gang}/>
            <Slots gang={gang}/>
          </li>
        }
      </ul>
    } else {
      <p class="quiet">
        if @morning.is_let_in { "No call is open" } else { "You aren't on the roster yet" }
      </p>
    }
  </main>
}

view Calling(board: Board) {
  live coming = board.line.filter(place => place.standing is :waiting)

  <div class="calling">
    <div class="now" role="status">
      if board.line.first_where(place => place.standing is :up) is some(place) {
        <small>"Now up"</small>
        <strong>{place.name}</strong>
      } else if board.progress.stage is :check_in and not board.has_lapsed {
        <small>"{board.line.size} in line"</small>
        <strong>"Check in now"</strong>
      } else {
        <strong>"That's the call"</strong>
      }
    </div>
    <ol>
      for place in @coming[..min(@coming.size, names_shown)] {
        <li><span>{place.name}</span><small>"{locale.number(place.hours)} h"</small></li>
      }
    </ol>
    if @coming.size > names_shown { <p class="muted">"and {@coming.size - names_shown} more"</p> }
  </div>
}
