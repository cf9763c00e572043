// The longest names and motifs have to leave the figures in view. These tests run in Chromium.
import test_tabs { BrowserTab, css, open_blank_tab }
import unicode
import server/scenarios { TestClient, wait }
import ../share/batch { Painting }
import ../share/terms { Terms }
import ./batches
import ./helpers/accounts { invited, signed_in }
import ./helpers/screens { sign_in_by_form, type_verdict }
import ./helpers/work {
  fire_together, load_kiln, log_and_sort, log_batch, look_at_set, march, mark_accident, part,
  record_cracks, sort_batch, tulips, verdict_of,
}
import ./main { play }
import ./people
import ./sets

with scenarios, test_tabs

fn shows_every_column(tab: BrowserTab, width: Int) -> Bool {
  tab.bounding_boxes(css("th, td")).all(cell => cell.x + cell.width <= F64(width))
    and not tab.overflows_horizontally(css("html, div:has(> table)"))
}

test "a name of 100 letters and a motif of 60 don't push anything out of the window" {
  set_time_limit(2m)
  play(() => {
    (master, (painter, id)) = (signed_in("admin"), invited("wide", name: "W".repeat(100)))
    terms = Terms { ..tulips(24), motif: "M".repeat(60), due: march(26) }
    set = master.send(Server.sets.assign(id, terms))
    _ = log_batch(painter, set, 12)

    tab = master.open_tab("/")
    expect tab.is_visible("To start") and shows_every_column(tab, 1_280)
    tab.click("Apprentices")
    expect shows_every_column(tab, 1_280)

    addresses: List<Text> = ["/sets/{set}", "/kiln", "/people"]
    for width in [1_280, 390] {
      tab.resize(width, 800)
      for address in addresses {
        tab.visit(address)
        expect not tab.overflows_horizontally(css("html"))
      }
    }
  })
}

// A cell that holds a row's menu is left out, since on a phone its button always juts out a little.
const containers = """
  html, header, nav, main, dialog, form, li, h1, h2, h3, p, .card, [data-kind], [role=tablist],
  [role=menu], div:has(> table), td:not(:has(button))
  """

// Nothing spills out of the box that it's in, and no box is outside the window.
fn fits(tab: BrowserTab, width: Int) -> Bool {
  boxes = tab.bounding_boxes(css("{containers}, a, button"))
  not tab.overflows_horizontally(css(containers))
    and boxes.all(box => box.x >= -1.0 and box.x + box.width <= F64(width))
    and fits_top_bar(tab)
}

fn fits_top_bar(tab: BrowserTab) -> Bool {
  if tab.count(css(".shell")) == 0 { return true }  // A visitor has none.
  bar = tab.bounding_box(css(".shell > header"))
  tab.bounding_boxes(css(".shell > header > :not(nav)"))
    .all(box => box.y >= bar.y and box.y + box.height <= bar.y + bar.height)
}

// A layout is tightest just as it takes over from a narrower one. So besides common screens, these
// have each width at which the look or one of the style sheets changes the layout.
const widths = [360, 600, 768, 769, 800, 820, 832, 844, 860, 932, 960, 1_024, 1_168, 1_280]

// Returns the widths at which the screen doesn't fit.
fn misfits(tab: BrowserTab) -> List<Int> {
  widths.filter(width => {
    tab.resize(width, 800)
    not fits(tab, width)
  })
}

// The tabs of a screen, apart from the one that's open.
fn other_tabs(tab: BrowserTab) -> List<Text> { tab.texts(css("[role=tab][aria-selected=false]")) }

data Crowded {
  master: TestClient,
  painter: TestClient,
  id: Text,
  set: Text,
  closed: Text,
  cracked: Text,
}

// Its names start with `longest`, and its figures are the largest.
fn crowded_workshop(longest: Str) -> Crowded {
  (master, _) = invited("usta", :master, name: "{longest}A")
  (painter, id) = invited("elif", name: "{longest}B")
  motif = unicode.first_graphemes(longest, 60)
  terms = Terms { ..tulips(2_000), motif, due: march(1) }
  set = master.send(Server.sets.assign(id, terms))
  closed = master.send(Server.sets.assign(id, Terms { ..terms, target: 10 }))
  master.send(Server.sets.set_closed(look_at_set(master, closed), true))
  log_and_sort(master, painter, set, verdict_of(1_000, 0, 0, remark: "Good"))
  _ = log_batch(painter, set, 12)
  _ = load_kiln(master, [part(master, set, 2, 6)])
  mark_accident(
    master,
    fire_together(master, painter, set, [verdict_of(0, 0, 1_000)]),
    "W".repeat(500),
  )
  mark_accident(master, 1, longest)
  cracked = master.send(Server.sets.assign(id, Terms { ..terms, due: none }))
  _ = fire_together(master, painter, cracked, [verdict_of(1_000, 0, 0)])
  record_cracks(master, cracked, 0, 1_000)
  wait(24h)
  Crowded { master, painter, id, set, closed, cracked }
}

// Add each new screen or table.
test "every screen fits at every width from a phone's to a laptop's" {
  set_time_limit(10m)
  (word, has_touch_screen) = each(("W", true), ("Şahinoğlu ", false))
  text = word.repeat(99)
  longest = unicode.first_graphemes(text, 99)
  play(() => {
    Crowded { painter, id, set, cracked, .. } = crowded_workshop(longest)

    // These give the table of batches a second page, and a longer date.
    day = march(1).plus_days(-1) else never
    for _ in 0..25 {
      _ = painter.send(Server.batches.log(cracked, Painting { tiles: 1_000, day, note: longest }))
    }

    for_both: List<Text> = ["/", "/account", "/sets/{set}", "/sets/{cracked}"]
    for_masters: List<Text> = [
      "/apprentices/{id}",
      "/people",
      "/kiln",
      "/kiln/firings",
      "/kiln/firings/1",
      "/kiln/firings/3",
    ]
    for (login, addresses) in [("usta", for_both + for_masters), ("elif", for_both)] {
      tab = open_blank_tab(browser: login)
      if has_touch_screen { tab.add_touch_screen() }
      tab.visit("/")
      expect misfits(tab) == []
      sign_in_by_form(tab, login, "a-password")
      for address in addresses {
        tab.visit(address)
        expect misfits(tab) == []
        for other in other_tabs(tab) {
          tab.click(other)
          expect misfits(tab) == []
        }
      }
    }
  })
}

// Add each new screen or dialog that shows a name or a motif.
test "everyone's longest names and motifs fit on every screen" {
  set_time_limit(5m)
  (word, width) = (each("W", "Şahinoğlu "), each(1_280, 769, 390, 360))
  text = word.repeat(99)
  longest = unicode.first_graphemes(text, 99)
  play(() => {
    Crowded { master, painter, id, set, closed, cracked } = crowded_workshop(longest)
    motif = unicode.first_graphemes(longest, 60)
    (loaded, rest) =
      ("{longest}B's batch 2 of {motif}, Set 1", "{longest}B's batch 3 of {motif}, Set 1")

    // Each is an address, and what to click there in turn.
    tour: List<(Text, List<Text>)> = [
      ("/", ["Apprentices", "Earlier sets", "Assign a set"]),
      ("/apprentices/{id}", []),
      ("/sets/{set}", ["History", "Change set", "Close set"]),
      ("/sets/{closed}", ["Edit set"]),
      ("/sets/{cracked}", ["Change batch 1", "Correct outcomes"]),
      ("/sets/{cracked}", ["History"]),
      ("/people", ["Change elif@example.com", "Change name"]),
      ("/account", []),
      ("/kiln/firings", []),
      ("/kiln/firings/1", ["Change {loaded}", "Take out of the firing"]),
      ("/kiln/firings/2", ["Change reason"]),
      ("/kiln/firings/3", []),
      ("/kiln", ["Load a new firing", "Load {rest}"]),
    ]
    tab = master.open_tab("/")
    tab.resize(width, 800)
    for (address, clicks) in tour {
      tab.visit(address)
      expect fits(tab, width)
      for target in clicks {
        tab.click(target)
        expect fits(tab, width)
      }
    }

    // Splitting, sorting, inviting and logging each bring up a message that has the name.
    tab.type("Tiles to load from {rest}", "2")
    tab.click("Load")
    expect tab.has_text(css("dialog"), "Mark the new tray") and fits(tab, width)

    for (number, tiles) in [(3, 2), (5, 4)] {
      sort_batch(master, set, number, verdict_of(tiles, 0, 0))
    }

    tab.visit("/kiln")
    type_verdict(tab, 6, 0, 0)
    tab.click("Save outcomes")
    expect tab.has_text(css("body"), "Sorted ") and fits(tab, width)

    master.send(Server.people.invite("Zeynep", "{"w".repeat(64)}@example.com", :apprentice))
    tab.visit("/people")
    tab.type("Their name", "Emre")
    tab.type("Their email", "elif@example.com")
    tab.click("Invite")
    expect tab.has_text(css("form"), "That address belongs to") and fits(tab, width)

    hers = painter.open_tab("/")
    hers.resize(width, 800)
    for address in ["/", "/account", "/sets/{cracked}", "/sets/{set}"] {
      hers.visit(address)
      expect fits(hers, width)
    }

    hers.type("Tiles painted", "12")
    hers.click("Log batch")
    expect hers.has_text(css("body"), "Mark its tray") and fits(hers, width)
  })
}
