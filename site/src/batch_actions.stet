// What can be done to a batch from its row in a table, or its card at the kiln.
import calls
import widgets/dialog
import widgets/menus
import ../../src/state { BatchAction }
import ../../src/batches { ShownBatch }
import ../../src/firings { Tray }
import ../../src/loading
import ../../src/sorting
import ./layout { MoreMenu }
import ./painting_forms { AmendForm }
import ./verdict_forms { CorrectionForm, CracksForm, SortForm }
import ./wording { tiles, tray_name }

// `name` tells this batch from the others on the screen.
pub data NamedBatch { batch: ShownBatch, name: Text }

pub fn named_in_set(batch: ShownBatch) -> NamedBatch {
  NamedBatch { batch, name: "batch {batch.reference.number}" }
}

pub fn named_by_tray(tray: Tray) -> NamedBatch {
  NamedBatch { batch: tray.batch, name: tray_name(tray) }
}

// The form for late cracks also opens when they're in the way of a change to the outcomes.
type BatchForm = amend | sort | correct | record_cracks(are_in_the_way: Bool)

// Joins the BatchMenus of these batches to their one BatchDialog. A table draws that outside its
// rows, so that it stays open if its row moves to another page.
pub helper batch_forms(batches: List<NamedBatch>) {
  var chosen: (Text, BatchForm)? = none

  // The form that's open, and its batch as it is now.
  pub live current: (NamedBatch, BatchForm)? = if @chosen is some((id, kind))
      and batches.first_where(it => it.batch.reference.id() == id) is some(named) {
    (copy named, kind)
  } else {
    none
  }

  pub fn open(batch: ShownBatch, kind: BatchForm) { @chosen = (batch.reference.id(), kind) }

  pub fn close() { @chosen = none }
}

// Loading isn't among these, since it has a dialog of its own.
pub table MenuItem | needs: BatchAction | label: Str {
  sort             | :sort              | "Enter outcomes"
  edit             | :edit              | "Edit batch"
  withdraw         | :withdraw          | "Withdraw batch"
  recount          | :recount           | "Recount batch"
  take_out         | :take_out          | "Take out of the firing"
  record_cracks    | :record_cracks     | "Record late cracks"
  correct          | :correct           | "Correct outcomes"
  take_back        | :take_back         | "Take outcomes back"
}

// Offers those of `items` that the server allows.
pub view BatchMenu(named: NamedBatch, forms: batch_forms, items: List<MenuItem> = MenuItem.all) {
  live (batch, name) = (named.batch, named.name)
  live offered = items.filter(it => @batch.allowed.has(it.needs))
  live decision = calls.deciding_on(@batch.reference)
  live has_cracks = @batch.fired is some(fired) and fired.late_cracks > 0

  fn withdraw() {
    detail = "It will no longer count as awaiting firing. This can't be undone, but it can be logged again."
    if await dialog.confirm("Withdraw {@name}?", detail, accept: "Withdraw", is_destructive: true) {
      await Server.batches.withdraw(@decision.seen)
    }
  }

  fn take_back() {
    detail = if @batch.loaded_on is none {
      "The batch will await firing again, so that it can be recounted or withdrawn."
    } else {
      "The batch will stay in its firing, so that it can be recounted, taken out or sorted again."
    }

    if await dialog.confirm("Take back the outcomes of {@name}?", detail, accept: "Take back") {
      await Server.sorting.take_back(@decision.seen)
    }
  }

  fn take_out() {
    detail = "It will wait to be loaded again, and its painter can change it if it has never been sorted. A firing that's left empty disappears."
    if await dialog.confirm("Take {@name} out of its firing?", detail, accept: "Take out") {
      await Server.loading.take_out(@decision.seen)
    }
  }

  fn choose(item: MenuItem) {
    match item {
      :correct | :take_back if @has_cracks =>
        forms.open(@batch, :record_cracks(are_in_the_way: true))
      :edit | :recount => forms.open(@batch, :amend)
      :sort => forms.open(@batch, :sort)
      :correct => forms.open(@batch, :correct)
      :record_cracks => forms.open(@batch, :record_cracks(are_in_the_way: false))
      :withdraw => await withdraw()
      :take_out => await take_out()
      :take_back => await take_back()
    }
  }

  if not @offered.is_empty() {
    // The key shuts an open menu if the batch is sorted or taken back, which changes all its items.
    <MoreMenu name={@name} key={@batch.verdict is none}>
      for item in @offered key item {
        <menus.MenuItem on.click={await choose(item)}>{item.label}</menus.MenuItem>
      }
    </MoreMenu>
  }
}

pub view BatchDialog(forms: batch_forms) {
  if forms.current is some((named, kind)) {
    <FormDialog batch={named.batch} name={named.name} kind={kind} on.close={forms.close()}/>
  }
}

view FormDialog(batch: ShownBatch, name: Text, kind: BatchForm, on.close) {
  <dialog.Dialog aria-label="Change {name}" on.close={on.close()}>
    <h2>"Batch {batch.reference.number}, {tiles(batch.painting.tiles)}"</h2>
    match (kind, batch.verdict) {
      (:amend, _) => <AmendForm batch={batch} on.close={on.close()}/>
      (:sort, _) => <SortForm batch={batch} name={name} on.done={on.close()}>
        <button type="button" on.click={on.close()}>"Cancel"</button>
      </SortForm>
      (:correct, some(verdict)) => <CorrectionForm
        batch={batch}
        verdict={verdict}
        on.close={on.close()}
      />
      (:record_cracks(are_in_the_way), some(verdict)) => {
        if are_in_the_way {
          <p class="alert warning">
            "Remove this batch's late cracks first, and then you can change its outcomes."
          </p>
        }
        <CracksForm batch={batch} verdict={verdict} on.close={on.close()}/>
      }
      (_, none) => {
        <p>"Someone has just taken this batch's outcomes back."</p>
        <button on.click={on.close()}>"Close"</button>
      }
    }
  </dialog.Dialog>
}
