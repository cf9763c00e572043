// The forms in which a master divides a batch into its three outcomes, and records its late cracks.
import calls
import editing { Draft }
import widgets/toasts
import ../../share/batch { Verdict }
import ../../src/batches { ShownBatch }
import ../../src/sorting
import ./layout { Field }
import ./wording { outcomes, tiles }

// `name` tells this batch from the others on the screen.
pub view SortForm(batch: ShownBatch, name: Text, on.done, children: view()) {
  live decision = calls.deciding_on(batch.reference)
  var draft = Draft<Verdict>.blank()

  <form
    aria-label="Sort {name}"
    edits={edit @draft}
    key={batch.reference.id()}
    on.submit={
      await Server.sorting.sort(@decision.seen, form)
      toasts.show("Sorted {name}.", kind: :success)
      on.done()
    }
  >
    <VerdictFields draft={edit @draft} painted={batch.painting.tiles}>
      children()
      <button class="primary">"Save outcomes"</button>
    </VerdictFields>
  </form>
}

pub view CorrectionForm(batch: ShownBatch, verdict: Verdict, on.close) {
  live reference = batch.reference
  var draft = Draft.of(verdict)

  <form
    edits={edit @draft}
    key={@reference.number}
    on.submit={
      await Server.sorting.correct(@reference.set_id, @reference.number, form)
      on.close()
    }
  >
    <VerdictFields draft={edit @draft} painted={batch.painting.tiles}>
      <button type="button" on.click={on.close()}>"Cancel"</button>
      <button class="primary">"Save correction"</button>
    </VerdictFields>
  </form>
}

pub view CracksForm(batch: ShownBatch, verdict: Verdict, on.close) {
  live reference = batch.reference
  var draft = Draft<Int>.of(batch.fired?.late_cracks else 0)

  <form
    edits={edit @draft}
    key={@reference.id()}
    on.submit={
      await Server.sorting.record_cracks(@reference.set_id, @reference.number, form)
      on.close()
    }
  >
    <p class="muted">
      "It was sorted into {outcomes(verdict.tally())}. Accepted tiles that have cracked since become "
      "kiln losses, and don't lower the success rate. Enter how many in all, or 0 to remove them."
    </p>
    <Field
      label="Tiles that cracked later"
      inputmode="numeric"
      value={edit @draft}
      required
      autocomplete="off"
    />
    <footer>
      <button type="button" on.click={on.close()}>"Cancel"</button>
      <button class="primary">"Save"</button>
    </footer>
  </form>
}

view VerdictFields(edit draft: Draft<Verdict>, painted: Int, children: view()) {
  live placed = (@draft.accepted.value() else 0)
    + (@draft.faults.value() else 0)
    + (@draft.kiln_losses.value() else 0)

  <div class="side-by-side">
    <Field label="Accepted" inputmode="numeric" value={edit @draft.accepted} required/>
    <Field label="Painting faults" inputmode="numeric" value={edit @draft.faults} required/>
    <Field label="Kiln losses" inputmode="numeric" value={edit @draft.kiln_losses} required/>
  </div>
  <Field label="Remark for the painter (optional)" value={edit @draft.remark} autocomplete="off"/>
  <div class="row">
    <output class="status" class.success={@placed == painted} class.danger={@placed > painted}>
      if @placed < painted {
        "{tiles(painted - @placed)} left to place"
      } else if @placed > painted {
        "{tiles(@placed - painted)} too many"
      } else {
        "Adds up to {painted}"
      }
    </output>
    <div class="row end">children()</div>
  </div>
}
