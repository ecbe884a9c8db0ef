import time { Date }
import ../../src/dispatch
import ./layout { Field }

pub view OpenCallForm(date: Date, has_past_call: Bool) {
  // allow(unchecked-edit): the date is only a suggestion, and the form replaces nothing.
  <form class="card form-bar" on.submit={await Server.dispatch.open(form)}>
    <hgroup>
      <h2>"Open the next call"</h2>
      <p>"Members can check in while you post the jobs."</p>
    </hgroup>
    <label hidden={not has_past_call}>
      <input type="checkbox" name="repeats_jobs"/>"Start with the last call's jobs"
    </label>
    <Field label="Date" name="date" type="date" value={date} required/>
    <button class="primary">"Open the call"</button>
  </form>
}
