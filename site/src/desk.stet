// What the dispatcher watches while a call is open.
import locale
import ../../src/board { Board, Progress }
import ../../src/outlook { Outlook }
import ./board_facts { filled_of_all, phase_of, who_is_up }
import ./job_board { title_and_length }
import ./line_list { SkipButton }

pub view UpNow(board: Board, outlook: Outlook) {
  if who_is_up(board) is some(place) {
    <div class="banner up up-now">
      <hgroup role="status">
        <h2>"{place.name} is up"</h2>
        <p>
          if outlook.offered.is_empty() {
            "No job that's left matches their certificates, so they can only pass."
          } else {
            "Offered: {Set.of(outlook.offered.map(title_and_length)).keys().join(", ")}"
          }
        </p>
      </hgroup>
      <SkipButton board={board} place={place}/>
    </div>
  } else if phase_of(board) is :calling {
    <div class="banner placed up-now">
      <hgroup role="status">
        <h2>
          if board.progress.open == 0 { "Every job is filled" } else { "Everyone has had a turn" }
        </h2>
        <p>"Close the call, or keep it open for late jobs and latecomers."</p>
      </hgroup>
    </div>
  }
}

pub view Figures(progress: Progress, outlook: Outlook?, is_over: Bool) {
  <dl class="stats">
    <div>
      <dt>"Jobs filled"</dt><dd>{filled_of_all(progress)}</dd>
    </div>
    <div>
      <dt>
        if is_over { "Not reached" } else { "Waiting" }
      </dt>
      <dd>"{progress.waiting}"</dd>
    </div>
    if outlook is some(known) {
      <div>
        <dt>"Still fillable"</dt>
        <dd class.danger={known.fillable < progress.open}>"{known.fillable} of {progress.open}"</dd>
      </div>
    } else {
      <div>
        <dt>
          if is_over { "Unfilled" } else { "Open" }
        </dt>
        <dd>"{progress.open}"</dd>
      </div>
    }
  </dl>
  if outlook is some(known) and not known.shortages.is_empty() {
    short = known.shortages.map(
      it => "{it.certificate} ({it.jobs.with_noun("job", "jobs")}, {it.holders} in line)"
    )
    <p class="alert warning shortages">"Short of certificates: {locale.list(short)}."</p>
  }
}
