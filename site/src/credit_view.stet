// The credit for a job: its corrections, and the dialog in which a dispatcher makes one.
import calls
import locale
import time { Date }
import widgets/dialog
import widgets/toasts
import ../../src/corrections { ShownCorrection }
import ../../src/state { Credit }
import ./layout { Field }

pub view Corrections(corrections: List<ShownCorrection>) {
  for index, correction in corrections key index {
    <p class="correction">
      <span>
        "Credit corrected from {locale.number(correction.was)} to {locale.number(correction.now)} h by {correction.made_by}"
      </span>
      if correction.reason is some(reason) { <q>{reason}</q> }
      <small>"{locale.date(correction.date)}, {locale.time(correction.time)}"</small>
    </p>
  }
}

pub view CorrectButton(member_id: Text, name: Text, date: Date, credit: Credit) {
  var is_open = false

  <button
    class="small"
    aria-label="Correct {name}'s credit for {locale.date(date)}"
    on.click={@is_open = true}
  >
    "Correct"
  </button>
  if @is_open {
    <CorrectionForm
      member_id={member_id}
      name={name}
      date={date}
      credit={credit}
      on.close={@is_open = false}
    />
  }
}

view CorrectionForm(member_id: Text, name: Text, date: Date, credit: Credit, on.close) {
  // This begins when the dialog opens, so an earlier correction doesn't stop hers.
  live decision = calls.deciding_on(credit)

  <dialog.Dialog aria-label="Correct a credit" on.close={on.close()}>
    <form
      on.submit={
        is_kept = await Server.corrections.add(member_id, date, @decision.seen, form)
        if not is_kept {
          toasts.show("That was already the credit, so nothing was kept.")
        }
        await on.close()
      }
    >
      <h2>"Correct {name}'s credit"</h2>
      <p>"It's now {locale.number(credit)} h, for {locale.date(date, :full)}."</p>
      <Field label="Hours to credit" name="credit" inputmode="decimal" required autofocus/>
      <Field
        label="Reason"
        hint="It's kept for good. Only this member and the dispatchers see it."
        name="reason"
        autocomplete="off"
        required
      />
      <footer>
        <button type="button" on.click={on.close()}>"Cancel"</button>
        <button class="primary">"Save correction"</button>
      </footer>
    </form>
  </dialog.Dialog>
}
