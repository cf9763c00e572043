// What can be done to a batch from its row in the table.
import calls
import widgets/dialog
import widgets/menus
import ../../src/state { Action }
import ../../src/batches { ShownBatch }
import ../../src/sorting
import ./layout { MoreMenu }
import ./painting_forms { AmendForm }
import ./verdict_forms { CorrectionForm, SortForm }
import ./wording { tiles }

pub type BatchForm = amend | sort | correct

pub view BatchMenu(batch: ShownBatch, allowed: List<Action>, on.open: BatchForm) {
  live number = batch.reference.number
  live decision = calls.deciding_on(batch.reference)
  live is_waiting = batch.verdict is none and not batch.is_withdrawn

  fn withdraw() {
    detail = "It will no longer count as awaiting firing. This can't be undone, but it can be logged again."
    if await dialog.confirm(
      "Withdraw batch {@number}?",
      detail,
      accept: "Withdraw",
      is_destructive: true,
    ) {
      await Server.batches.withdraw(@decision.seen)
    }
  }

  fn take_back() {
    detail = "The batch will await firing again, so that it can be recounted or withdrawn."
    if await dialog.confirm("Take back batch {@number}'s outcomes?", detail, accept: "Take back") {
      await Server.sorting.take_back(@decision.seen)
    }
  }

  if @is_waiting and allowed.has(:amend_batch) {
    <MoreMenu name="batch {@number}">
      if allowed.has(:sort_batch) {
        <menus.MenuItem on.click={on.open(:sort)}>"Enter outcomes"</menus.MenuItem>
      }
      <menus.MenuItem on.click={on.open(:amend)}>"Edit batch"</menus.MenuItem>
      <menus.MenuItem on.click={await withdraw()}>"Withdraw batch"</menus.MenuItem>
    </MoreMenu>
  } else if batch.verdict is not none and allowed.has(:sort_batch) {
    <MoreMenu name="batch {@number}">
      <menus.MenuItem on.click={on.open(:correct)}>"Correct outcomes"</menus.MenuItem>
      <menus.MenuItem on.click={await take_back()}>"Take outcomes back"</menus.MenuItem>
    </MoreMenu>
  }
}

pub view BatchDialog(batch: ShownBatch, kind: BatchForm, on.close) {
  live name = "batch {batch.reference.number}"

  <dialog.Dialog aria-label="Change {@name}" on.close={on.close()}>
    <h2>"Batch {batch.reference.number}, {tiles(batch.painting.tiles)}"</h2>
    match (kind, batch.verdict) {
      (:amend, _) => <AmendForm batch={batch} on.close={on.close()}/>
      (:sort, _) => <SortForm batch={batch} name={@name} on.done={on.close()}>
        <button type="button" on.click={on.close()}>"Cancel"</button>
      </SortForm>
      (:correct, some(verdict)) => <CorrectionForm
        batch={batch}
        verdict={verdict}
        on.close={on.close()}
      />
      (:correct, none) => {
        <p>"Someone has just taken this batch's outcomes back."</p>
        <button on.click={on.close()}>"Close"</button>
      }
    }
  </dialog.Dialog>
}
