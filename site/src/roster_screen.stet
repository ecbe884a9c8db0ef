// The dispatcher's roster: everyone's card, and the people who are waiting for one.
import calls { Seen }
import editing { Draft }
import locale
import time { Date }
import extra/data_table { DataTable }
import widgets/dialog
import widgets/toasts
import ../../src/account
import ../../src/card { Hours }
import ../../src/roster { Member, Newcomer }
import ../../src/state { Period }
import ./card_forms { CardEditor, NewCard }
import ./layout { Field, Shell }
import ./tickets { Tickets }

view RosterScreen() at "/roster" in Shell {
  live me = await Server.account.me()
  live roster = await Server.roster.list()
  live waiting = @roster.newcomers.filter(person => not person.is_dispatcher)
  live dispatchers = @roster.newcomers.filter(person => person.is_dispatcher)
  live next_seniority = (@roster.members.map(member => member.card.seniority).max() else 0) + 1

  // Whose card is open in a dialog.
  var open_id: Text? = none

  <title>"Roster"</title>
  <header>
    <hgroup>
      <h1>"Roster"</h1>
      <p>
        "{@roster.members.size.with_noun("member", "members")}. The fewest hours go first, and the lower seniority number settles a tie."
      </p>
      <p>
        "Totals are for {locale.date(@roster.date_of_totals, :full)}, and add the work of the {@roster.period.with_noun("day", "days")} before. Open one for its statement."
      </p>
    </hgroup>
    <div class="row">
      <ClearButton members={@roster.members}/>
      <a class="button" href="/people">"Invite someone"</a>
    </div>
  </header>
  if not @waiting.is_empty() {
    <div class="card stack">
      <h2>"Waiting for a card"</h2>
      <Newcomers people={@waiting} on.choose={@open_id = value}/>
    </div>
  }
  <MemberTable members={@roster.members} today={@roster.today} on.choose={@open_id = value}/>
  if not @dispatchers.is_empty() {
    <details>
      <summary>"Dispatchers who have no card"</summary>
      <Newcomers people={@dispatchers} on.choose={@open_id = value}/>
    </details>
  }
  if @me.is_admin { <PeriodForm period={@roster.period}/> }

  for person in @roster.newcomers if person.id == @open_id {
    <NewCard person={person} seniority={@next_seniority} on.close={@open_id = none}/>
  }
  for member in @roster.members if member.id == @open_id {
    <CardEditor member={member} on.close={@open_id = none}/>
  }
}

view ClearButton(members: List<Member>) {
  live keeps_own = members.any(member => not member.may_change and member.card.hours != 0)
  live own_note = if @keeps_own { " Only another dispatcher can clear your own." } else { "" }

  fn clear() {
    asked = await Server.roster.to_clear()
    if asked.hours.is_empty() { return toasts.show("There's nothing to clear.{@own_note}") }

    sum = Hours.units(asked.hours.values().sum(hours => hours.units))
    in_all = if sum == 1 { "1 hour" } else { "{locale.number(sum)} hours" }
    if await dialog.confirm(
      "Clear the carried hours on {asked.hours.size.with_noun("card", "cards")}?",
      detail: "That's {in_all} in all, across the whole roster, and it can't be undone.{@own_note}",
      accept: "Clear them",
      is_destructive: true,
    ) {
      // allow(unchecked-edit): no refresh changes `asked`, and `calls.deciding_on` would also stop
      // her for a change that came before she was asked.
      cleared = await Server.roster.clear_hours(Seen.of(asked))
      toasts.show("Cleared {cleared.with_noun("card", "cards")}.", kind: :success)
    }
  }

  <button on.click={await clear()}>"Clear carried hours"</button>
}

view Newcomers(people: List<Newcomer>, on.choose: Text) {
  <ul class="list">
    for person in people {
      <li>
        <div>{person.name}<small>{person.email}</small></div>
        <button aria-label="Add {person.name} to the roster" on.click={on.choose(person.id)}>
          "Add to the roster"
        </button>
      </li>
    }
  </ul>
}

view MemberTable(members: List<Member>, today: Date, on.choose: Text) {
  live columns = [
    data_table.column("name", "Member"),
    data_table.column("card.seniority", "Seniority"),
    data_table.column("card.hours", "Carried hours"),
    data_table.column("total", "Total hours"),
    data_table.column(
      "tickets",
      "Certificates",
      cell_class: "wrap",
      also_shows: ["certificates"],
      has_data: false,
    ),
    data_table.actions_column("Card", width: 88),
  ]
  live table =
    data_table.table(members, member => member.id, @columns, default_sort: "card.seniority")

  <DataTable
    table={@table}
    label="Members"
    empty="Nobody is on the roster yet. Members can create their own accounts, or you can invite them."
  >
    view cell(member, field) {
      match field {
        "name" => <span>
          <strong>{member.name}</strong>
          if not member.can_sign_in { " " <span class="badge warning">"Can't sign in"</span> }
        </span>
        "card.hours" if member.may_change => <HoursForm member={member}/>
        "total" => <a
          href="/roster/{member.id}"
          aria-label="{member.name}'s statement: {locale.number(member.total)} hours"
        >
          {locale.number(member.total, decimals: 2)}
        </a>
        "tickets" => <Tickets tickets={member.card.tickets} today={today}/>
        "actions" => if member.may_change {
          <button class="small" aria-label="Edit {member.name}" on.click={on.choose(member.id)}>
            "Edit"
          </button>
        }
        else => "{@table.cell_text(member, field)}"
      }
    }
  </DataTable>
}

view HoursForm(member: Member) {
  var draft = Draft.of(member.card.hours)

  <form
    class="hours-form"
    edits={edit @draft}
    key={member.id}
    on.submit={
      await Server.roster.set_hours(member.id, form)
      toasts.show("Saved {member.name}'s hours.", kind: :success)
    }
  >
    if @draft.value() != member.card.hours {
      <button class="primary small" aria-label="Save hours for {member.name}">"Save"</button>
    }
    <input aria-label="Hours for {member.name}" inputmode="decimal" value={edit @draft}/>
  </form>
}

view PeriodForm(period: Period) {
  var draft = Draft.of(period)

  <form
    class="card form-bar"
    edits={edit @draft}
    key="period"
    on.submit={
      await Server.roster.set_period(form)
      toasts.show("Saved the period.", kind: :success)
    }
  >
    <hgroup>
      <h2>"The period"</h2>
      <p>
        "Work counts for this many days before a call. It can be changed while no call is open."
      </p>
    </hgroup>
    <Field label="Days" inputmode="numeric" value={edit @draft} required/>
    <button>"Save the period"</button>
  </form>
}
