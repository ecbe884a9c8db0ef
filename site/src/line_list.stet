// The line: who is still waiting, in order, and what became of the rest.
import calls
import locale
import text_search
import time { Date }
import widgets/combobox { Option }
import widgets/dialog
import ../../src/board { Board }
import ../../src/dispatch
import ../../src/line { Place, Standing }
import ../../src/roster
import ./credit_view { CorrectButton, Corrections }
import ./job_board { title_and_length }
import ./line_record { LineRecord }

pub fn is_waiting(place: Place) -> Bool { place.standing is :up | :waiting | :not_reached }

pub view LineList(board: Board, is_over: Bool, may_run: Bool) {
  live date = board.progress.date
  live waiting = board.line.filter(is_waiting)
  live done = board.line.filter(place => not is_waiting(place))

  <div class="stack line">
    if not is_over or not @waiting.is_empty() {
      <div class="section-title">
        <h2>
          if is_over { "Not reached" } else { "In line" }
        </h2>
        <small class="muted">"By hours, then seniority"</small>
      </div>
    }
    if may_run { <AdmitForm date={@date} line={board.line}/> }
    if @waiting.is_empty() and not is_over { <p class="muted">"Nobody is waiting."</p> }
    <ol class="places waiting">
      for index, place in @waiting key place.id {
        <li class.up={place.standing is :up} class.own={place.is_own}>
          <span class="position">"{index + 1}"</span>
          <Who place={place}/>
          if may_run {
            <SkipButton board={board} place={place}/>
          }
        </li>
      }
    </ol>
    if not @done.is_empty() { <h2>"Had their turn"</h2> }
    <ul class="places done">
      for place in @done {
        <li class.own={place.is_own}>
          <Who place={place}/>
          <Outcome standing={place.standing}/>
          if may_run and place.standing is :skipped {
            <button
              class="small"
              aria-label="Put back {place.name}"
              on.click={await Server.dispatch.admit(@date, place.id)}
            >
              "Put back"
            </button>
          }
          if place.credit is some(credit) {
            if credit.may_correct {
              <CorrectButton
                member_id={place.id}
                name={place.name}
                date={@date}
                credit={credit.hours}
              />
            }
            <Corrections corrections={credit.corrections}/>
          }
        </li>
      }
    </ul>
    <LineRecord date={@date} record={board.record}/>
  </div>
}

view Who(place: Place) {
  <div class="who">
    <strong>
      {place.name} if place.is_own { " (you)" }
    </strong>
    <small>
      "{locale.number(place.hours)} h · No. {place.seniority}"
      if not place.certificates.is_empty() { " · {place.certificates.join(", ")}" }
    </small>
  </div>
}

pub view Outcome(standing: Standing) {
  match standing {
    :took(job) => <span class="badge success">{title_and_length(job)}</span>
    :passed => <span class="badge">"Passed"</span>
    :skipped => <span class="badge warning">"Skipped"</span>
    :not_reached => <span class="badge">"Not reached"</span>
    :up | :waiting => <span class="badge primary">"In line"</span>
  }
}

pub view SkipButton(board: Board, place: Place) {
  live verb = if board.progress.stage is :check_in { "Check out" } else { "Skip" }
  live serial = calls.deciding_on(board.progress.serial)

  fn skip_member() {
    costs_turn = board.skip_costs_turn
    detail = if costs_turn {
      "This costs you your own turn. Once you take someone else out, you can't join this call's line."
    } else {
      "The call goes on without them. You can put them back, but a job that's taken meanwhile stays taken."
    }

    if (costs_turn or board.progress.stage is :calling)
        and not await dialog.confirm(
          "{@verb} {place.name}?",
          detail: detail,
          accept: @verb,
          is_destructive: costs_turn,
        ) {
      return
    }

    await Server.dispatch.skip(
      board.progress.date,
      @serial.seen,
      place.id,
      gives_up_turn: costs_turn,
    )
  }

  <button class="ghost small" aria-label="{@verb} {place.name}" on.click={await skip_member()}>
    {@verb}
  </button>
}

// For a member who is at the window, or who has come late.
view AdmitForm(date: Date, line: List<Place>) {
  live roster = Server.roster.list()
  var typed = ""
  live options = @roster.map(
    it => it.members
      .filter(member => member.can_sign_in and not line.any(place => place.id == member.id))
      .map(member => Option {
        value: member.id,
        label: "{member.name}, No. {member.card.seniority}",
      })
      .filter(option => text_search.contains(option.label, @typed))
      .sorted_by(option => option.label[..])
  )

  // allow(unchecked-edit): the form only adds someone, and replaces nothing.
  <form
    class="row"
    on.submit={
      await Server.dispatch.admit(date, form)
      form.reset()
    }
  >
    <div>
      <combobox.SearchableSelect
        name="member_id"
        aria-label="Member to check in"
        placeholder="Check someone in…"
        options={@options}
        mode={:auto_highlight}
        no_options="Nobody else on the roster matches."
        on.search={@typed = value}
        required
      />
    </div>
    <button>"Add to line"</button>
  </form>
}
