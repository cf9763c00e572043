// The longest names and motifs have to leave the figures in view. These tests run in Chromium.
import test_tabs { BrowserTab, css }
import unicode
import server/scenarios { wait }
import ../share/batch { Verdict }
import ../share/terms { Terms }
import ./accidents { fire_together, mark_accident }
import ./account { signed_in }
import ./batches { log_batch, look_at }
import ./kiln { type_verdict }
import ./late_cracks { record_cracks }
import ./loading { load_kiln, part }
import ./main { play }
import ./people { invited }
import ./sets { look_at_set, march, tulips }
import ./sorting { fire, verdict_of }

with scenarios, test_tabs

fn shows_every_column(tab: BrowserTab, width: Int) -> Bool {
  tab.bounding_boxes(css("th, td")).all(cell => cell.x + cell.width <= F64(width))
    and not tab.overflows_horizontally(css("html, div:has(> table)"))
}

test "a name of 100 letters and a motif of 60 don't push anything out of the window" {
  set_time_limit(2m)
  play(() => {
    (master, (painter, id)) = (signed_in("admin"), invited("wide", name: "W".repeat(100)))
    terms = Terms { ..tulips(24), motif: "M".repeat(60), due: march(26) }
    set = master.send(Server.sets.assign(id, terms))
    _ = log_batch(painter, set, 12)

    tab = master.open_tab("/")
    expect tab.is_visible("To start") and shows_every_column(tab, 1_280)
    tab.click("Apprentices")
    expect shows_every_column(tab, 1_280)

    addresses: List<Text> = ["/sets/{set}", "/kiln", "/people"]
    for width in [1_280, 390] {
      tab.resize(width, 800)
      for address in addresses {
        tab.visit(address)
        expect not tab.overflows_horizontally(css("html"))
      }
    }
  })
}

// A cell that holds a row's menu is left out, since on a phone its button always juts out a little.
const containers = """
  html, header, main, dialog, form, li, h1, h2, h3, p, .card, [data-kind], div:has(> table),
  td:not(:has(button))
  """

// Nothing spills out of the box that it's in, and no box is outside the window.
fn fits(tab: BrowserTab, width: Int) -> Bool {
  boxes = css(containers)
  not tab.overflows_horizontally(boxes)
    and tab.bounding_boxes(boxes).all(box => box.x >= -1.0 and box.x + box.width <= F64(width))
}

// Add each new screen or dialog that shows a name or a motif.
test "everyone's longest names and motifs fit on every screen" {
  set_time_limit(5m)
  (word, width) = (each("W", "Şahinoğlu "), each(1_280, 390))
  text = word.repeat(99)
  longest = unicode.first_graphemes(text, 99)
  play(() => {
    (master, _) = invited("usta", :master, name: "{longest}A")
    (painter, id) = invited("elif", name: "{longest}B")
    motif = unicode.first_graphemes(longest, 60)
    terms = Terms { ..tulips(2_000), motif, due: march(1) }
    set = master.send(Server.sets.assign(id, terms))
    closed = master.send(Server.sets.assign(id, Terms { ..terms, target: 10 }))
    master.send(Server.sets.set_closed(look_at_set(master, closed), true))
    fire(master, painter, set, Verdict { ..verdict_of(1_000, 0, 0), remark: "Good" })
    _ = log_batch(painter, set, 12)
    _ = load_kiln(master, [part(master, set, 2, 6)])
    mark_accident(
      master,
      fire_together(master, painter, set, [verdict_of(0, 0, 1_000)]),
      "W".repeat(500),
    )
    mark_accident(master, 1, longest)
    cracked = master.send(Server.sets.assign(id, Terms { ..terms, due: none }))
    _ = fire_together(master, painter, cracked, [verdict_of(1_000, 0, 0)])
    record_cracks(master, cracked, 0, 1_000)
    wait(24h)
    (loaded, rest) =
      ("{longest}B's batch 2 of {motif}, Set 1", "{longest}B's batch 3 of {motif}, Set 1")

    // Each is an address, and what to click there in turn.
    tour: List<(Text, List<Text>)> = [
      ("/", ["Apprentices", "Earlier sets", "Assign a set"]),
      ("/apprentices/{id}", []),
      ("/sets/{set}", ["History", "Change set", "Close set"]),
      ("/sets/{closed}", ["Edit set"]),
      ("/sets/{cracked}", ["Change batch 1", "Correct outcomes"]),
      ("/sets/{cracked}", ["History"]),
      ("/people", ["Change elif@example.com", "Change name"]),
      ("/account", []),
      ("/kiln/firings", []),
      ("/kiln/firings/1", ["Change {loaded}", "Take out of the firing"]),
      ("/kiln/firings/2", ["Change reason"]),
      ("/kiln/firings/3", []),
      ("/kiln", ["Load a new firing", "Load {rest}"]),
    ]
    tab = master.open_tab("/")
    tab.resize(width, 800)
    for (address, clicks) in tour {
      tab.visit(address)
      expect fits(tab, width)
      for target in clicks {
        tab.click(target)
        expect fits(tab, width)
      }
    }

    // Splitting, sorting and logging each bring up a message that has the name.
    tab.type("Tiles to load from {rest}", "2")
    tab.click("Load")
    expect tab.has_text(css("dialog"), "Mark the new tray") and fits(tab, width)

    for (number, tiles) in [(3, 2), (5, 4)] {
      master.send(Server.sorting.sort(look_at(master, set, number), verdict_of(tiles, 0, 0)))
    }

    tab.visit("/kiln")
    type_verdict(tab, 6, 0, 0)
    tab.click("Save outcomes")
    expect tab.has_text(css("body"), "Sorted ") and fits(tab, width)

    hers = painter.open_tab("/")
    hers.resize(width, 800)
    for address in ["/", "/account", "/sets/{cracked}", "/sets/{set}"] {
      hers.visit(address)
      expect fits(hers, width)
    }

    hers.type("Tiles painted", "12")
    hers.click("Log batch")
    expect hers.has_text(css("body"), "Mark its tray") and fits(hers, width)
  })
}
