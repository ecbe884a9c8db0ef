// The board, which has a card for each gang of jobs and fills as they're taken.
import icons { Icon }
import locale
import time { Date }
import widgets/dialog
import ../../src/board { Board, Gang }
import ../../src/dispatch
import ../../src/job { Job }
import ./job_form { JobForm, post_jobs }

pub view JobBoard(board: Board, may_run: Bool) {
  var is_posting = false

  <div class="stack board">
    <div class="section-title">
      <h2>"Jobs"</h2>
      if may_run {
        <button class="small" on.click={@is_posting = true}>
          <Icon name={icons.plus}/>"Post jobs"
        </button>
      }
    </div>
    if board.gangs.is_empty() { <p class="empty">"No jobs have been posted."</p> }
    <ul class="gangs">
      for gang in board.gangs {
        <li class="gang" class.full={gang.open_ids.is_empty()}>
          <GangHeading gang={gang}/>
          <Slots gang={gang}/>
          if gang.missing_certificate is some(reason) and not gang.open_ids.is_empty() {
            <p class="reason"><Icon name={icons.lock}/>{reason}</p>
          }
          if may_run {
            <GangButtons
              date={board.progress.date}
              gang={gang}
              post_costs_turn={board.post_costs_turn}
            />
          }
        </li>
      }
    </ul>
  </div>
  if @is_posting and may_run {
    <JobForm
      date={board.progress.date}
      costs_turn={board.post_costs_turn}
      on.close={@is_posting = false}
    />
  }
}

pub view GangHeading(gang: Gang) {
  <div class="gang-heading">
    <h3>{gang.job.title}</h3>
    if gang.job.needs is some(certificate) {
      <span class="badge primary"><Icon name={icons.badge_check}/>{certificate}</span>
    }
  </div>
  <p class="muted">{where_and_when(gang.job)}</p>
}

pub fn where_and_when(job: Job) -> Text {
  var when = locale.time(job.starts)
  if job.length is some(length) { when += " · {locale.number(length)} h" }
  if job.place.is_blank() { when } else { "{job.place} · {when}" }
}

pub fn title_and_length(job: Job) -> Text {
  length = job.length else return job.title
  "{job.title} ({locale.number(length)} h)"
}

// A box for each job, like a stack of containers, and then who has taken them.
pub view Slots(gang: Gang) {
  live size = gang.takers.size + gang.open_ids.size

  <div class="slots">
    <span aria-hidden="true">
      for slot in 0..@size { <i class.taken={slot < gang.takers.size}></i> }
    </span>
    <b>"{gang.takers.size} of {@size} filled"</b>
  </div>
  if not gang.takers.is_empty() { <p class="takers">{gang.takers.join(", ")}</p> }
}

view GangButtons(date: Date, gang: Gang, post_costs_turn: Bool) {
  live name = "{gang.job.title}, {where_and_when(gang.job)}"

  fn withdraw_all() {
    question = "Withdraw {gang.open_ids.size.with_noun("open job", "open jobs")}?"
    if await dialog.confirm(
      question,
      detail: @name,
      accept: "Yes, withdraw",
      is_destructive: true,
    ) {
      await Server.dispatch.withdraw(date, gang.open_ids)
    }
  }

  <div class="gang-buttons">
    <button
      class="ghost small"
      aria-label="One more: {@name}"
      on.click={_ = await post_jobs(date, post_costs_turn, gang.job, 1)}
    >
      <Icon name={icons.plus}/>"More"
    </button>
    if gang.open_ids.last() is some(last_id) {
      if gang.open_ids.size > 1 {
        <button
          class="ghost small"
          aria-label="One fewer: {@name}"
          on.click={await Server.dispatch.withdraw(date, [last_id])}
        >
          <Icon name={icons.minus}/>"Fewer"
        </button>
      }
      <button
        class="ghost small end"
        aria-label="Withdraw: {@name}"
        on.click={await withdraw_all()}
      >
        "Withdraw"
      </button>
    }
  </div>
}
