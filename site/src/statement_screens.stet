// A member's statement, as she sees it and as a dispatcher does.
import locale
import ../../src/statement { Statement, Worked }
import ./credit_view { Corrections }
import ./job_board { title_and_length }
import ./layout { Shell }

view OwnStatementScreen() at "/hours" in Shell {
  live statement = await Server.statement.own()

  <StatementView title="Your hours" statement={@statement}/>
}

view StatementScreen(member_id: Text) at "/roster/{member_id}" in Shell {
  live statement = await Server.statement.of(member_id)

  <StatementView title="{@statement.name}'s hours" statement={@statement}/>
}

view StatementView(title: Str, statement: Statement) {
  live days = statement.period.with_noun("day", "days")

  <title>{title}</title>
  <header>
    <hgroup><h1>{title}</h1><p>"For {locale.date(statement.date, :full)}"</p></hgroup>
  </header>
  <div class="stack statement">
    <dl class="stats">
      <div><dt>"Total"</dt><dd>{locale.number(statement.total)}</dd></div>
      <div><dt>"Carried"</dt><dd>{locale.number(statement.carried)}</dd></div>
      <div><dt>"Period"</dt><dd>{@days}</dd></div>
    </dl>
    <p class="muted">
      "The total is the carried hours, plus the credit for each job in the {@days} before that date. Once a call has started, a change to it doesn't move anyone in that line."
    </p>
    <h2>"Jobs taken"</h2>
    if statement.jobs.is_empty() { <p class="empty">"There are none yet."</p> }
    <ul class="places">
      for worked in statement.jobs { <WorkedRow worked={worked}/> }
    </ul>
  </div>
}

view WorkedRow(worked: Worked) {
  <li>
    <div class="who">
      <strong>{title_and_length(worked.job)}</strong>
      <small><a href="/calls/{worked.date}">{locale.date(worked.date, :full)}</a></small>
    </div>
    <div class="credit">
      <b>"{locale.number(worked.credit.hours)} h"</b>
      if worked.counts {
        <span class="status success">"Counts"</span>
      } else {
        <span class="status">"Doesn't count"</span>
      }
    </div>
    <Corrections corrections={worked.credit.corrections}/>
  </li>
}
