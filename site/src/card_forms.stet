// The dialogs in which a dispatcher records a member's card.
import calls
import editing { Draft }
import widgets/dialog
import ../../src/card { Card, Certificate, Ticket }
import ../../src/certificates
import ../../src/roster { Member, Newcomer }
import ./layout { Field }

pub view NewCard(person: Newcomer, seniority: Int, on.close) {
  var draft =
    Draft<Card>.blank().preset((edit card) => editing.enter(edit card.seniority, "{seniority}"))

  <dialog.Dialog aria-label="New card" on.close={on.close()}>
    <form
      edits={edit @draft}
      key={person.id}
      on.submit={
        await Server.roster.add(person.id, form)
        await on.close()
      }
    >
      <h2>"Add {person.name} to the roster"</h2>
      <CardFields card={edit @draft}/>
      <footer>
        <button type="button" on.click={on.close()}>"Cancel"</button>
        <button class="primary">"Save card"</button>
      </footer>
    </form>
  </dialog.Dialog>
}

pub view CardEditor(member: Member, on.close) {
  live decision = calls.deciding_on(member.card)
  var draft = Draft.of(member.card)

  fn remove() {
    detail = "The card is deleted. The account stays, and so do past calls and their credits."
    question = "Take {member.name} off the roster?"
    if await dialog.confirm(question, detail: detail, accept: "Take off", is_destructive: true) {
      await Server.roster.remove(member.id, @decision.seen)
      await on.close()
    }
  }

  <dialog.Dialog aria-label="Edit card" on.close={on.close()}>
    <form
      edits={edit @draft}
      key={member.id}
      on.submit={
        await Server.roster.update(member.id, form)
        await on.close()
      }
    >
      <h2>"{member.name}'s card"</h2>
      <CardFields card={edit @draft}/>
      <footer>
        <button type="button" class="ghost apart" on.click={await remove()}>
          "Take off the roster"
        </button>
        <button type="button" on.click={on.close()}>"Cancel"</button>
        <button class="primary">"Save card"</button>
      </footer>
    </form>
  </dialog.Dialog>
}

view CardFields(edit card: Draft<Card>) {
  live certificates = Server.certificates.list()

  <div class="field-pair">
    <Field
      label="Seniority number"
      hint="Lower is more senior."
      inputmode="numeric"
      value={edit @card.seniority}
      required
    />
    <Field
      label="Carried hours"
      hint="For outside work, or a starting figure."
      inputmode="decimal"
      value={edit @card.hours}
      required
    />
  </div>
  <fieldset class="ticket-fields">
    <legend>"Certificates, with an expiry date for any that has one"</legend>
    for listed in @certificates else [] {
      <TicketField certificate={listed.name} tickets={edit @card.tickets}/>
    }
    if @certificates?.is_empty() == true {
      <p class="muted">
        "The hall has no certificates yet. " <a href="/certificates">"Add them"</a>
      </p>
    }
  </fieldset>
}

view TicketField(certificate: Certificate, edit tickets: Draft<List<Ticket>>) {
  live position = @tickets.find_where(ticket => ticket.certificate.value() == certificate)

  // What the form last had for it, which a tick brings back. Another dispatcher's save can untick
  // it too, so this follows the draft and not the clicks.
  var last_held = Draft.of(Ticket { certificate })

  task remember {
    restart on @tickets

    if @position is some(at) { @last_held = @tickets[at] }
  }

  fn set_held(is_held: Bool) {
    @tickets.retain(ticket => ticket.certificate.value() != certificate)
    if is_held { @tickets.push(@last_held) }
  }

  <div>
    <label>
      <input type="checkbox" checked={@position is not none} on.change={set_held(checked)}/>
      {certificate}
    </label>
    if @position is some(at) {
      <div>
        <input type="date" aria-label="{certificate} expires" value={edit @tickets[at].expires}/>
      </div>
    }
  </div>
}
