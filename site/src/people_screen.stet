// The dispatchers' list of accounts. For anyone else the query is refused, and they get the error
// page.
import widgets/toasts
import ../../src/account
import ../../src/people { Person }
import ../../src/roles { Role }
import ./layout { Field, Shell }

view PeopleScreen() at "/people" in Shell {
  live everyone = await Server.people.list()
  live me = await Server.account.me()

  <title>"People"</title>
  <header>
    <hgroup>
      <h1>"People"</h1>
      <p>"Everyone who has an account. A member also needs a card on the roster to join a call."</p>
    </hgroup>
  </header>
  <InviteForm is_admin={@me.is_admin}/>
  <ul class="list">
    for person in @everyone { <PersonRow person={person} is_admin={@me.is_admin}/> }
  </ul>
  if @me.is_admin {
    <p class="muted">"An admin can demote or disable any other admin, including you."</p>
  }
}

view InviteForm(is_admin: Bool) {
  <form
    class="card form-bar"
    on.submit={
      await Server.people.invite(form)
      form.reset()
    }
  >
    <hgroup><h2>"Invite someone"</h2><p>"They get a link by email."</p></hgroup>
    <Field label="Their name" name="name" required autocomplete="off"/>
    <Field label="Their email" name="email" type="email" required autocomplete="off"/>
    <label>
      "Their role"
      <select name="role">
        for role in Role.all.filter(it => is_admin or it is :member) key role {
          <option value={role}>{role.name}</option>
        }
      </select>
    </label>
    <button class="primary">"Invite"</button>
  </form>
}

// This stays until it's dismissed, since she may have roles to give again.
fn report_dropped(count: Int) {
  if count == 0 { return }
  dropped = count.with_noun("invitation", "invitations")
  toasts.show("{dropped} dropped to a member's role. You can give roles again here.", duration: 0s)
}

view PersonRow(person: Person, is_admin: Bool) {
  <li tabindex="-1">
    <div>
      <strong>{person.name}</strong>
      <small>
        "{person.email} · {person.role.name}"
        if person.is_invited { ", invited" }
        if person.is_disabled { ", disabled" }
      </small>
    </div>
    if person.may_change {
      for role in Role.all.filter(it => is_admin and it != person.role) key role {
        <button
          class="ghost small"
          aria-label="Make {person.email} {role.name}"
          on.click={report_dropped(await Server.people.set_role(person.id, role))}
        >
          "Make {role.name}"
        </button>
      }
      verb = if person.is_disabled { "Enable" } else { "Disable" }
      <button
        class="ghost small"
        aria-label="{verb} {person.email}"
        on.click={report_dropped(
          await Server.people.set_disabled(person.id, not person.is_disabled)
        )}
      >
        {verb}
      </button>
      if person.is_invited {
        <button
          class="ghost small"
          aria-label="Delete {person.email}"
          on.click={await Server.people.withdraw(person.id)}
        >
          "Delete"
        </button>
      }
    }
  </li>
}
