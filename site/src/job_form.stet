import time { Date }
import widgets/dialog
import ../../src/certificates
import ../../src/dispatch { Headcount }
import ../../src/job { Job }
import ./layout { Field }

// Warns her first if it costs her turn, and returns false if she then backs out.
pub fn post_jobs(date: Date, costs_turn: Bool, job: Job, count: Headcount) -> Bool {
  if costs_turn
      and not await dialog.confirm(
        "Post {count.with_noun("job", "jobs")}?",
        detail: "This costs you your own turn. Someone has passed, so once you post a job, you can't join this call's line.",
        accept: "Yes, post",
        is_destructive: true,
      ) {
    return false
  }

  await Server.dispatch.post(date, job, count, gives_up_turn: costs_turn)
  true
}

pub view JobForm(date: Date, costs_turn: Bool, on.close) {
  live certificates = Server.certificates.list()

  <dialog.Dialog aria-label="Post jobs" on.close={on.close()}>
    <form on.submit={if await post_jobs(date, costs_turn, form) { await on.close() }}>
      <h2>"Post jobs"</h2>
      <Field label="Job" name="title" placeholder="Lasher" required autofocus/>
      <Field label="Ship or berth" name="place" placeholder="Maren Star, Berth 4"/>
      <label>
        "Certificate needed"
        <select name="needs">
          <option value="">"None: anyone can do it"</option>
          for listed in @certificates else [] { <option value={listed.name}>{listed.name}</option> }
        </select>
      </label>
      <div class="field-pair">
        <Field label="Starts" name="starts" type="time" value="08:00" required/>
        <Field label="Length in hours" name="length" inputmode="decimal" value="8" required/>
      </div>
      <Field label="How many" name="count" type="number" value="1" required/>
      <footer>
        <button type="button" on.click={on.close()}>"Cancel"</button>
        <button class="primary">"Post"</button>
      </footer>
    </form>
  </dialog.Dialog>
}
