// One call: its heading, its jobs and its line.
import locale
import ../../src/board { Board }
import ../../src/call { Stage }
import ./board_facts { phase_of }
import ./call_controls { CallControls }
import ./desk { Figures, UpNow }
import ./job_board { JobBoard }
import ./line_list { LineList }
import ./own_status { OwnStatus }
import ./turn_panel { TurnPanel }

pub view CallView(board: Board, is_dispatcher: Bool) {
  live progress = board.progress
  live phase = phase_of(board)
  live is_over = @phase is :lapsed | :closed
  live may_run = is_dispatcher and not @is_over

  <header>
    <hgroup>
      <h1>{locale.date(@progress.date, :full)}</h1>
      <p><StageMark stage={@progress.stage}/></p>
    </hgroup>
    if is_dispatcher { <CallControls board={board}/> }
  </header>
  if @phase is :lapsed {
    <p class="alert warning">
      "This call's day has passed, so all that's left is for the dispatcher to close it."
    </p>
  }
  if board.own_card is some(card) { <OwnStatus board={board} card={card}/> }
  if board.choices is none {
    if board.outlook is some(outlook) { <UpNow board={board} outlook={outlook}/> }
    <Figures progress={@progress} outlook={board.outlook} is_over={@is_over}/>
  }
  <div class="call-columns">
    if board.choices is some(choices) {
      <TurnPanel date={@progress.date} choices={choices}/>
    } else {
      <JobBoard board={board} may_run={@may_run}/>
    }
    <LineList board={board} is_over={@is_over} may_run={@may_run}/>
  </div>
}

pub view StageMark(stage: Stage) {
  match stage {
    :check_in => <span class="status primary">"Checking in"</span>
    :calling => <span class="status success">"Calling"</span>
    :closed => <span class="status">"Closed"</span>
  }
}
