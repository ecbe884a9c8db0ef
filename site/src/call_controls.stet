// The dispatcher's buttons that move a call from one stage to the next.
import calls
import widgets/dialog
import ../../src/board { Board }
import ../../src/dispatch

pub view CallControls(board: Board) {
  live progress = board.progress
  live decision = calls.deciding_on(@progress)

  fn discard() {
    detail = "Its jobs and check-ins are deleted."
    if await dialog.confirm(
      "Discard this call?",
      detail: detail,
      accept: "Discard it",
      is_destructive: true,
    ) {
      await Server.dispatch.discard(@decision.seen)
    }
  }

  <div class="row">
    if @progress.stage is :check_in {
      <button class="ghost" on.click={await discard()}>"Discard"</button>
    }
  </div>
}
