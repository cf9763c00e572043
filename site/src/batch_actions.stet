// What can be done to a batch from its row in a table, or its card at the kiln.
import calls
import widgets/dialog
import widgets/menus
import ../../src/state { Action }
import ../../src/batches { ShownBatch }
import ../../src/loading
import ../../src/sorting
import ./layout { MoreMenu }
import ./painting_forms { AmendForm }
import ./verdict_forms { CorrectionForm, CracksForm, SortForm }
import ./wording { tiles }

pub type BatchForm = amend | sort | correct | record_cracks | remove_cracks_first

// `name` tells this batch from the others on the screen.
pub view BatchMenu(batch: ShownBatch, name: Text, allowed: List<Action>, on.open: BatchForm) {
  live decision = calls.deciding_on(batch.reference)
  live is_waiting = batch.verdict is none and not batch.is_withdrawn
  live has_cracks = batch.fired is some(fired) and fired.late_cracks > 0

  fn withdraw() {
    detail = "It will no longer count as awaiting firing. This can't be undone, but it can be logged again."
    if await dialog.confirm("Withdraw {name}?", detail, accept: "Withdraw", is_destructive: true) {
      await Server.batches.withdraw(@decision.seen)
    }
  }

  fn correct() {
    on.open(if @has_cracks { :remove_cracks_first } else { :correct })
  }

  fn take_back() {
    if @has_cracks {
      on.open(:remove_cracks_first)
      return
    }

    detail = if batch.loaded_on is none {
      "The batch will await firing again, so that it can be recounted or withdrawn."
    } else {
      "The batch will stay in its firing, so that it can be recounted, taken out or sorted again."
    }

    if await dialog.confirm("Take back the outcomes of {name}?", detail, accept: "Take back") {
      await Server.sorting.take_back(@decision.seen)
    }
  }

  fn take_out() {
    detail = "It will wait to be loaded again, and its painter can change it if it has never been sorted. A firing that's left empty disappears."
    if await dialog.confirm("Take {name} out of its firing?", detail, accept: "Take out") {
      await Server.loading.take_out(@decision.seen)
    }
  }

  if @is_waiting
      and allowed.has(if batch.loaded_on is none { :amend_batch } else { :change_loaded }) {
    <MoreMenu name={name}>
      if allowed.has(:sort_batch) {
        <menus.MenuItem on.click={on.open(:sort)}>"Enter outcomes"</menus.MenuItem>
      }
      if batch.loaded_on is none {
        <menus.MenuItem on.click={on.open(:amend)}>"Edit batch"</menus.MenuItem>
        <menus.MenuItem on.click={await withdraw()}>"Withdraw batch"</menus.MenuItem>
      } else {
        <menus.MenuItem on.click={on.open(:amend)}>"Recount batch"</menus.MenuItem>
        <menus.MenuItem on.click={await take_out()}>"Take out of the firing"</menus.MenuItem>
      }
    </MoreMenu>
  } else if batch.verdict is not none and allowed.has(:sort_batch) {
    <MoreMenu name={name}>
      <menus.MenuItem on.click={on.open(:record_cracks)}>"Record late cracks"</menus.MenuItem>
      <menus.MenuItem on.click={correct()}>"Correct outcomes"</menus.MenuItem>
      <menus.MenuItem on.click={await take_back()}>"Take outcomes back"</menus.MenuItem>
    </MoreMenu>
  }
}

pub view BatchDialog(batch: ShownBatch, name: Text, kind: BatchForm, on.close) {
  <dialog.Dialog aria-label="Change {name}" on.close={on.close()}>
    <h2>"Batch {batch.reference.number}, {tiles(batch.painting.tiles)}"</h2>
    match (kind, batch.verdict) {
      (:amend, _) => <AmendForm batch={batch} on.close={on.close()}/>
      (:sort, _) => <SortForm batch={batch} name={name} on.done={on.close()}>
        <button type="button" on.click={on.close()}>"Cancel"</button>
      </SortForm>
      (:correct, some(verdict)) => <CorrectionForm
        batch={batch}
        verdict={verdict}
        on.close={on.close()}
      />
      (:record_cracks | :remove_cracks_first, some(verdict)) => {
        if kind is :remove_cracks_first {
          <p class="alert warning">
            "Remove this batch's late cracks first, and then you can change its outcomes."
          </p>
        }
        <CracksForm batch={batch} verdict={verdict} on.close={on.close()}/>
      }
      (_, none) => {
        <p>"Someone has just taken this batch's outcomes back."</p>
        <button on.click={on.close()}>"Close"</button>
      }
    }
  </dialog.Dialog>
}
