// Marking a firing as an accident, and what a master sees of that.
import calls
import editing { Draft }
import locale
import widgets/dialog
import ../../share/calendar { workshop_day, workshop_time }
import ../../src/accidents
import ../../src/firings { FiringSummary, ShownAccident }
import ./layout { Field }

pub view AccidentNotice(accident: ShownAccident, on.change_reason) {
  live decision = calls.deciding_on(accident.mark)
  live at = accident.mark.at

  fn unmark() {
    detail = "Its losses will count toward the kiln's usual loss again."
    if await dialog.confirm("Remove the accident mark?", detail, accept: "Remove") {
      await Server.accidents.unmark(@decision.seen)
    }
  }

  <div class="card stack accident">
    <p><span class="badge danger">"Kiln accident"</span> " {accident.mark.reason}"</p>
    <p class="muted">
      "Marked by {accident.by} on {locale.date(workshop_day(@at))}, at {locale.time(workshop_time(@at))}. "
      "It's left out of the kiln's usual loss."
    </p>
    <div class="row">
      <button on.click={on.change_reason()}>"Change reason"</button>
      <button on.click={await unmark()}>"Remove mark"</button>
    </div>
  </div>
}

pub view MarkDialog(firing: FiringSummary, on.close) {
  var draft = Draft<Text>.of(firing.accident?.mark.reason else "")

  <dialog.Dialog aria-label="Kiln accident" on.close={on.close()}>
    <h2>"What went wrong in firing {firing.number}?"</h2>
    <form
      edits={edit @draft}
      key={firing.number}
      on.submit={
        await Server.accidents.mark(firing.number, form)
        on.close()
      }
    >
      <p class="muted">
        "An accident is left out of the kiln's usual loss. Each painter in it will see this reason."
      </p>
      <Field label="Reason" value={edit @draft} required autocomplete="off"/>
      <footer>
        <button type="button" on.click={on.close()}>"Cancel"</button>
        <button class="primary">"Save"</button>
      </footer>
    </form>
  </dialog.Dialog>
}
