// The banner that tells a member where she stands.
import locale
import time { Date }
import ../../src/board { Board }
import ../../src/card { Card }
import ../../src/line { Standing }
import ../../src/member
import ./board_facts { phase_of, who_is_up }
import ./job_board { where_and_when }
import ./line_list { is_waiting }
import ./tickets { Tickets }

pub view OwnStatus(board: Board, card: Card) {
  live date = board.progress.date
  live standing = board.line.first_where(place => place.is_own)?.standing
  live phase = phase_of(board)

  // She may be far down the page, looking at the line.
  task show_turn {
    run while @standing is some(:up)

    Window.scroll_into_view("own-status")
  }

  <div
    id="own-status"
    class="banner own-status"
    class.up={board.choices is not none}
    class.placed={@standing is some(:took(_))}
  >
    <hgroup role="status">
      <StandingText board={board} standing={@standing}/>
    </hgroup>
    if @phase is :check_in and @standing is none {
      <button class="primary large" on.click={await Server.member.check_in(@date)}>
        "Check in"
      </button>
    } else if @phase is :check_in {
      <button on.click={await Server.member.check_out(@date)}>"Check out"</button>
    }
    if @phase is not :closed { <CardSummary card={card} date={@date}/> }
  </div>
}

view StandingText(board: Board, standing: Standing?) {
  live ahead = board.line.filter(is_waiting).find_where(place => place.is_own) else 0
  live up = who_is_up(board)?.name
  live phase = phase_of(board)

  match standing {
    none if @phase is :check_in => {
      <h2>"Here for work?"</h2>
      <p>"Check in before the call starts to get your place in line."</p>
    }
    none => {
      <h2>"You aren't in this call"</h2>
      if @phase is :calling {
        <p>"It has started. Ask the dispatcher to put you in line."</p>
      }
    }
    some(:up) => <h2>"It's your turn"</h2>
    some(:waiting) => {
      <h2>
        if @phase is :check_in {
          "You're checked in"
        } else if @ahead == 1 {
          "You're next"
        } else {
          "You're in line"
        }
      </h2>
      <p>
        {people_ahead(@ahead)} if @phase is :check_in { " That can change as others check in." }
        if @up is some(name) { " {name} is choosing now." }
      </p>
    }
    some(:took(job)) => {
      <h2>"Your job: {job.title}"</h2>
      <p>{where_and_when(job)}</p>
    }
    some(:not_reached) => {
      <h2>"The call didn't reach you"</h2>
      if @phase is :calling {
        <p>"Every job is taken. You keep your place in case more are posted."</p>
      }
    }
    some(:passed) => <h2>"You passed"</h2>
    some(:skipped) => {
      <h2>"You were skipped"</h2>
      if @phase is :calling {
        <p>"If you're still here, ask the dispatcher to put you back."</p>
      }
    }
  }
}

fn people_ahead(count: Int) -> Text {
  match count {
    0 => "Nobody is ahead of you."
    1 => "1 member is ahead of you."
    else => "{count} members are ahead of you."
  }
}

view CardSummary(card: Card, date: Date) {
  <p class="card-summary">
    <span>
      "Your card: {locale.number(card.hours)} carried hours, seniority No. {card.seniority}"
    </span>
    if not card.tickets.is_empty() { <Tickets tickets={card.tickets} today={date}/> }
  </p>
}
