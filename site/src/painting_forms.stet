// The forms for what an apprentice has painted.
import time
import widgets/toasts
import ../../src/batches
import ./layout { Field }

pub view LogForm(set_id: Text, today: time.Date) {
  <form
    class="card"
    aria-label="Log a batch"
    on.submit={
      number = await Server.batches.log(set_id, form)
      form.reset()
      toasts.show("Batch {number} is logged. Mark that number on its tray.", kind: :success)
    }
  >
    <div class="side-by-side">
      <Field label="Tiles painted" name="tiles" inputmode="numeric" autocomplete="off" required/>
      <Field label="Painted on" name="day" type="date" value={today} max={today} required/>
    </div>
    <Field label="Note (optional)" name="note" autocomplete="off"/>
    <button class="primary">"Log batch"</button>
  </form>
}
