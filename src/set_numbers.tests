// Each tray can be told from the others by its painter, its set's number and its batch's.
import test_tabs { css }
import server/scenarios
import ./account { joined, signed_in }
import ./batches { log_batch }
import ./main { play }
import ./sets { assign_set }

with scenarios, test_tabs

test "two of an apprentice's sets in one motif are told apart at the kiln" {
  play(() => {
    (master, elif, can) = (signed_in("admin"), joined("Elif"), joined("Can"))
    first = assign_set(master, elif, 48)
    _ = assign_set(master, can, 10)
    second = assign_set(master, elif, 20)
    _ = (log_batch(elif, first, 12), log_batch(elif, second, 12))

    tab = master.open_tab("/kiln")
    expect tab.texts(css("article h2")) == ["Elif, 12 tiles", "Elif, 12 tiles"]
    expect tab.texts(css("article .heading p"))
      == ["Lale · Set 1 · Batch 1 · Painted Mar 1", "Lale · Set 2 · Batch 1 · Painted Mar 1"]
  })
}
