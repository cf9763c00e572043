// What a master can do to a whole set.
import calls
import router
import widgets/dialog
import widgets/menus
import ../../src/sets { SetDetail, SetRef }
import ./layout { MoreMenu }
import ./terms_forms { TermsDialog }

pub view SetActions(detail: SetDetail) {
  live set = detail.summary
  live decision =
    calls.deciding_on(SetRef { id: @set.id, terms: @set.terms, is_closed: detail.is_closed })
  var is_editing = false

  fn close() {
    detail_text = "{@set.apprentice} can then log no more batches for it. Those that await firing can still be sorted."
    if await dialog.confirm("Close this set?", detail_text, accept: "Close it") {
      await Server.sets.set_closed(@decision.seen, true)
    }
  }

  fn delete() {
    if await dialog.confirm("Delete this set?", accept: "Delete", is_destructive: true) {
      await Server.sets.delete(@decision.seen)
      router.replace("/")
    }
  }

  <div class="row">
    <button on.click={@is_editing = true}>"Edit set"</button>
    <MoreMenu name="set">
      if detail.is_closed {
        <menus.MenuItem on.click={await Server.sets.set_closed(@decision.seen, false)}>
          "Reopen set"
        </menus.MenuItem>
      } else {
        <menus.MenuItem on.click={await close()}>"Close set"</menus.MenuItem>
      }
      if detail.batches.is_empty() {
        <menus.MenuItem on.click={await delete()}>"Delete set"</menus.MenuItem>
      }
    </MoreMenu>
  </div>
  if @is_editing {
    <TermsDialog set_id={@set.id} terms={@set.terms} on.close={@is_editing = false}/>
  }
}
