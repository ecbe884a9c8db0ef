// What a member sees on her turn, in place of the board.
import calls
import icons { Icon }
import time { Date }
import widgets/dialog
import ../../src/board { Gang }
import ../../src/member
import ../../src/offers { Choices }
import ./job_board { GangHeading, where_and_when }

pub view TurnPanel(date: Date, choices: Choices) {
  live decision = calls.deciding_on(choices)

  fn pass() {
    detail = if choices.is_needed {
      "If you pass, a job that you could fill will go unfilled. You won't get another turn today."
    } else {
      "You won't get another turn today."
    }

    if await dialog.confirm("Pass your turn?", detail: detail, accept: "Yes, pass") {
      await Server.member.pass(date, @decision.seen)
    }
  }

  <title>"Your turn!"</title>
  <div class="stack turn">
    <div class="section-title">
      <h2>"You can take"</h2>
      <button on.click={await pass()}>"Pass"</button>
    </div>
    if choices.offered.is_empty() {
      <p class="empty">
        "You don't hold the certificate for any job that's left, so all that you can do is pass."
      </p>
    }
    <ul class="gangs offered">
      for gang in choices.offered { <Offer date={date} gang={gang}/> }
    </ul>
    if not choices.withheld.is_empty() { <h2>"Withheld"</h2> }
    <ul class="gangs withheld">
      for held in choices.withheld key held.gang.first_id {
        <li class="gang full">
          <GangHeading gang={held.gang}/>
          <p class="reason"><Icon name={icons.lock}/>{held.reason}</p>
        </li>
      }
    </ul>
  </div>
}

view Offer(date: Date, gang: Gang) {
  live details = where_and_when(gang.job)

  fn take_job() {
    job_id = gang.open_ids.first() else return
    if await dialog.confirm(
      "Take {gang.job.title}?",
      detail: "{@details}. Your pick is final.",
      accept: "Take it",
    ) {
      await Server.member.pick(date, job_id)
    }
  }

  <li class="gang">
    <GangHeading gang={gang}/>
    <p>"{gang.open_ids.size} open"</p>
    <button
      class="primary large"
      aria-label="Take this job: {gang.job.title}, {@details}"
      on.click={await take_job()}
    >
      "Take this job"
    </button>
  </li>
}
