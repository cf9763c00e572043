// The forms for what an apprentice has painted.
import editing { Draft }
import time
import widgets/toasts
import ../../src/batches { ShownBatch }
import ../../src/progress { SetSummary }
import ./layout { Field }
import ./wording { tray_mark }

pub view LogForm(set: SetSummary, today: time.Date) {
  // allow(unchecked-edit): this form only adds, and today's date is just a suggestion.
  <form
    class="card"
    aria-label="Log a batch"
    on.submit={
      number = await Server.batches.log(set.id, form)
      form.reset()
      mark = tray_mark(set.apprentice, set.number, number)
      toasts.show("Batch {number} is logged. Mark its tray “{mark}”.", kind: :success)
    }
  >
    <div class="side-by-side">
      <Field label="Tiles painted" name="tiles" inputmode="numeric" autocomplete="off" required/>
      <Field label="Painted on" name="day" type="date" value={today} max={today} required/>
    </div>
    <Field label="Note (optional)" name="note" autocomplete="off"/>
    <button class="primary">"Log batch"</button>
  </form>
}

pub view AmendForm(batch: ShownBatch, on.close) {
  live reference = batch.reference
  live is_loaded = batch.loaded_on is not none
  var draft = Draft.of(batch.painting)

  <form
    edits={edit @draft}
    key={@reference.number}
    on.submit={
      await Server.batches.amend(@reference.set_id, @reference.number, form)
      on.close()
    }
  >
    <div class="side-by-side">
      <Field label="Tiles in the batch" inputmode="numeric" value={edit @draft.tiles} required/>
      <Field
        label="Day it was painted"
        type="date"
        value={edit @draft.day}
        required
        disabled={@is_loaded}
      />
    </div>
    <Field label="Note" value={edit @draft.note} autocomplete="off" disabled={@is_loaded}/>
    <footer>
      <button type="button" on.click={on.close()}>"Cancel"</button>
      <button class="primary">"Save"</button>
    </footer>
  </form>
}
