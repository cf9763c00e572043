// Each tray can be told from the others by its painter, its set's number and its batch's.
import tasks
import test_tabs { css }
import server/scenarios { kill, start }
import ./helpers/accounts { joined, signed_in }
import ./helpers/work { assign_set, log_batch, look_at_set, summary_of }
import ./main { play }
import ./sets

with scenarios, test_tabs

test "two of an apprentice's sets in one motif are told apart at the kiln" {
  play(() => {
    (master, elif, can) = (signed_in("admin"), joined("Elif"), joined("Can"))
    first = assign_set(master, elif, 48)
    _ = assign_set(master, can, 10)
    second = assign_set(master, elif, 20)
    _ = (log_batch(elif, first, 12), log_batch(elif, second, 12))

    tab = master.open_tab("/kiln")
    expect tab.texts(css("article h2")) == ["Elif, 12 tiles", "Elif, 12 tiles"]
    expect tab.texts(css("article .heading p"))
      == ["Lale · Set 1 · Batch 1 · Painted Mar 1", "Lale · Set 2 · Batch 1 · Painted Mar 1"]

    card: Text = "article:nth-child(2)"
    for i, count in [9, 2, 1] {
      tab.type(css("{card} .side-by-side > :nth-child({i + 1}) input"), "{count}")
    }

    tab.click(css("{card} button"))
    expect tab.is_visible("Sorted Elif's batch 1 of Lale, Set 2.")
    (one, two) = (summary_of(elif, first), summary_of(elif, second))
    expect (one.number, one.fired.still_good, one.terms.target, one.waiting) == (1, 0, 48, 12)
    expect (two.number, two.fired.still_good, two.terms.target, two.waiting) == (2, 9, 20, 0)
    expect two.fired.success_rate() == 82
    expect can.send(Server.sets.list()).map(it => it.number) == [1]
  })
}

test "a set's screen has its number, and tells the painter how to mark the tray" {
  play(() => {
    (master, elif) = (signed_in("admin"), joined("Elif"))
    (_, second) = (assign_set(master, elif, 48), assign_set(master, elif, 20))
    _ = (log_batch(elif, second, 5), log_batch(elif, second, 5))

    tab = elif.open_tab("/")
    tab.click("Lale, Set 2")
    expect tab.texts(css("h1")) == ["Lale Set 2 Underway"] and tab.title() == "Lale, Set 2"
    tab.type("Tiles painted", "12")
    tab.click("Log batch")
    expect tab.is_visible("Batch 3 is logged. Mark its tray “Elif, Set 2, Batch 3”.")
  })
}

test "sets that are assigned at the same time get different numbers" {
  play(() => {
    (master, elif) = (signed_in("admin"), joined("Elif"))
    simulate(only: [], () => {
      _ = tasks.map_index(3, _ => assign_set(master, elif, 24))
      expect elif.send(Server.sets.list()).map(it => it.number) == [1, 2, 3]
    })
  })
}

// The Bool is whether it's Can's, and a u8 picks one of the sets that are left.
type Step = assign(Bool) | log(u8) | delete(u8) | close(u8) | restart
type Steps = List<Step> where it.size <= 15

data PlainSet { id: Text, painter: Int, number: Int, batches: Int = 0, is_closed: Bool = false }

test "each card at the kiln names its own tray, whatever has been done to the sets" (steps: Steps) {
  set_time_limit(2m)
  play(() => {
    (master, names) = (signed_in("admin"), ["Elif", "Can"])
    painters = names.map(name => joined(name))
    var model = List<PlainSet>()
    for step in [Step.assign(false), Step.assign(false), Step.assign(true)] + steps {
      match step {
        :assign(is_cans) => {
          painter = if is_cans { 1 } else { 0 }
          highest = model.filter(it => it.painter == painter).map(it => it.number).max() else 0
          id = assign_set(master, painters[painter], 24)
          model.push(PlainSet { id, painter, number: highest + 1 })
        }
        :restart => {
          kill()
          start([])
        }
        _ if model.is_empty() => {}
        :log(pick) => {
          edit set = model[pick % model.size]
          if set.is_closed { continue }
          _ = log_batch(painters[set.painter], set.id, 12)
          set.batches += 1
        }
        :delete(pick) => {
          if model[pick % model.size].batches > 0 { continue }
          master.send(Server.sets.delete(look_at_set(master, model.remove(pick % model.size).id)))
        }
        :close(pick) => {
          edit set = model[pick % model.size]
          set.is_closed = not set.is_closed
          master.send(Server.sets.set_closed(look_at_set(master, set.id), set.is_closed))
        }
      }
    }

    var trays = List<(Text, Text)>()
    for edit set in model {
      if not set.is_closed {
        _ = log_batch(painters[set.painter], set.id, 12)
        set.batches += 1
      }

      for batch in 1..=set.batches {
        trays.push(
          (
            "{names[set.painter]}, 12 tiles",
            "Lale · Set {set.number} · Batch {batch} · Painted Mar 1",
          )
        )
      }
    }

    tab = master.open_tab("/kiln")
    (headings, lines) = (tab.texts(css("article h2")), tab.texts(css("article .heading p")))
    cards = List.filled_by(headings.size, i => (copy headings[i], copy lines[i]))
    expect Set.of(cards).size == cards.size
    expect cards == trays
  })
}
