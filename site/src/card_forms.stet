// The dialogs in which a dispatcher records a member's card.
import calls
import editing { Draft }
import widgets/dialog
import ../../src/card { Card }
import ../../src/roster { Member, Newcomer }
import ./layout { Field }

pub view NewCard(person: Newcomer, seniority: Int, on.close) {
  var draft =
    Draft<Card>.blank().preset((edit card) => editing.enter(edit card.seniority, "{seniority}"))

  <dialog.Dialog aria-label="New card" on.close={on.close()}>
    <form
      edits={edit @draft}
      key={person.id}
      on.submit={
        await Server.roster.add(person.id, form)
        await on.close()
      }
    >
      <h2>"Add {person.name} to the roster"</h2>
      <CardFields card={edit @draft}/>
      <footer>
        <button type="button" on.click={on.close()}>"Cancel"</button>
        <button class="primary">"Save card"</button>
      </footer>
    </form>
  </dialog.Dialog>
}

pub view CardEditor(member: Member, on.close) {
  live decision = calls.deciding_on(member.card)
  var draft = Draft.of(member.card)

  fn remove() {
    detail = "The card is deleted. The account stays, and so do past calls."
    question = "Take {member.name} off the roster?"
    if await dialog.confirm(question, detail: detail, accept: "Take off", is_destructive: true) {
      await Server.roster.remove(member.id, @decision.seen)
      await on.close()
    }
  }

  <dialog.Dialog aria-label="Edit card" on.close={on.close()}>
    <form
      edits={edit @draft}
      key={member.id}
      on.submit={
        await Server.roster.update(member.id, form)
        await on.close()
      }
    >
      <h2>"{member.name}'s card"</h2>
      <CardFields card={edit @draft}/>
      <footer>
        <button type="button" class="ghost apart" on.click={await remove()}>
          "Take off the roster"
        </button>
        <button type="button" on.click={on.close()}>"Cancel"</button>
        <button class="primary">"Save card"</button>
      </footer>
    </form>
  </dialog.Dialog>
}

view CardFields(edit card: Draft<Card>) {
  <div class="field-pair">
    <Field
      label="Seniority number"
      hint="Lower is more senior."
      inputmode="numeric"
      value={edit @card.seniority}
      required
    />
    <Field
      label="Recent hours"
      hint="The fewest go first."
      inputmode="decimal"
      value={edit @card.hours}
      required
    />
  </div>
}
