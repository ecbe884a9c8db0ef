// The dispatcher's buttons that move a call from one stage to the next.
import calls { Seen }
import icons { Icon }
import locale
import widgets/dialog
import ../../src/board { Board, Progress }
import ../../src/dispatch
import ./board_facts { phase_of }

pub view CallControls(board: Board) {
  live progress = board.progress
  live phase = phase_of(board)

  // Members check in until the last moment, and that mustn't stop a Start. So it only has to be for
  // the same call.
  live same_call = calls.deciding_on(@progress.serial)

  // She closes or discards a call because of its figures, so those have to be the same.
  live same_figures = asking_about(@progress)

  fn discard() {
    costs_turn = board.discard_costs_turn
    var detail =
      "Its jobs, its line and its record of changes are deleted, and its date is free again."
    if costs_turn {
      detail += " This costs you your own turn. It takes the others out of the line, so you can't join any call for that date."
    }

    seen = await @same_figures.ask("Discard this call?", detail, "Discard it", is_destructive: true)
      else return
    await Server.dispatch.discard(seen, gives_up_turn: costs_turn)
  }

  fn start() {
    question = if board.is_ahead {
      "Start the call for {locale.date(board.progress.date, :full)}, before its day?"
    } else {
      "Start the call?"
    }

    detail =
      "Check-in ends, and everyone's place in line is fixed. You can still add latecomers and jobs."
    if await dialog.confirm(question, detail: detail, accept: "Start it") {
      await Server.dispatch.start(board.progress.date, @same_call.seen)
    }
  }

  fn close() {
    seen =
      await @same_figures.ask("Close the call?", closing_detail(@progress), "Close it") else return
    await Server.dispatch.close(seen)
  }

  <div class="row">
    if @phase is not :closed {
      <a class="button ghost wide-only" href="/wall"><Icon name={icons.monitor}/>"Wall board"</a>
    }
    if board.may_discard {
      <button class="ghost" on.click={await discard()}>"Discard"</button>
    }
    if @phase is :check_in {
      <button class="primary" on.click={await start()}>"Start the call"</button>
    } else if @phase is not :closed {
      is_done = @progress.open == 0 or @progress.waiting == 0 or @phase is :lapsed
      <button class.primary={is_done} on.click={await close()}>"Close the call"</button>
    }
  </div>
}

// The figures change all the time that she watches the call, and `calls.deciding_on` would stop her
// for each of those changes. This only stops her for one that comes once she has been asked.
helper asking_about(progress: Progress) {
  var has_changed_since_asked = false

  task note_change {
    restart on progress

    @has_changed_since_asked = true
  }

  // Returns the figures that she was asked about, or none if she backs out.
  pub fn ask(
    question: Str,
    detail: Str,
    accept: Str,
    is_destructive: Bool = false,
  ) -> Seen<Progress>? {
    // allow(unchecked-edit): `note_change` catches the changes that come after she's asked.
    asked = Seen.of(progress)
    @has_changed_since_asked = false
    if not await dialog.confirm(
      question,
      detail: detail,
      accept: accept,
      is_destructive: is_destructive,
    ) {
      return none
    }

    // The server can't see a change that has been made up for, as when one leaves and another
    // comes.
    if @has_changed_since_asked {
      fail calls.invalid(
        "That wasn't saved, because this has changed since you opened it. Please check it and try again."
      )
    }

    asked
  }
}

const once_closed = "A closed call can't be changed, though its credits can be corrected."

fn closing_detail(progress: Progress) -> Text {
  if progress.open == 0 { return "Every job is filled. {once_closed}" }

  (jobs, members) =
    (progress.open.with_noun("job", "jobs"), progress.waiting.with_noun("member", "members"))
  "That leaves {jobs} unfilled, with {members} still waiting. {once_closed}"
}
