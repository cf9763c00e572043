// Every screen has to fit a phone, a tablet and a laptop, even with the longest names and motifs.
// These tests run in Chromium.
import calls { Edit, Seen }
import test_tabs { BrowserTab, css, open_blank_tab }
import unicode
import server/scenarios { TestClient, wait }
import ../share/batch { Painting }
import ../share/terms { Terms }
import ./batches
import ./helpers/accounts { invited }
import ./helpers/samples { busy_workshop }
import ./helpers/screens { sign_in_by_form, type_verdict }
import ./helpers/work {
  assign_terms, fire_together, load_kiln, log_and_sort, log_batch, look_at_set, march,
  mark_accident, part, tulips, verdict_of, whole,
}
import ./kiln
import ./main { play }
import ./people
import ./sets
import ./sorting

with scenarios, test_tabs

// ## What's tried

type Viewer = visitor | painter | master

data Screen {
  viewer: Viewer,
  address: Text,
  shows: List<Text> = [],    // what has to be there at every width
  columns: List<Text> = [],  // headings that have to be there on a laptop
  clicks: List<Text> = [],   // what opens its menus and dialogs, one after another
}

// Add each new screen, menu or dialog here. A screen's tabs are found without being listed.
fn screens(workshop: Crowded) -> List<Screen> {
  Crowded { painter_id, set, closed, cracked, tulips, .. } = workshop
  menus = css("td button")
  [
    Screen { viewer: :visitor, address: "/" },
    Screen { viewer: :painter, address: "/" },
    Screen { viewer: :painter, address: "/account" },
    Screen { viewer: :painter, address: "/sets/{set}" },
    Screen { viewer: :painter, address: "/sets/{cracked}" },
    Screen {
      viewer: :master,
      address: "/",
      shows: [css("td", showing: "Mar 26, 2027")],
      columns: ["To start"],
      clicks: ["Assign a set"],
    },
    Screen { viewer: :master, address: "/account" },
    Screen { viewer: :master, address: "/apprentices/{painter_id}" },
    Screen { viewer: :master, address: "/sets/{set}", clicks: ["Change set", "Close set"] },
    Screen { viewer: :master, address: "/sets/{closed}", clicks: ["Edit set"] },
    Screen {
      viewer: :master,
      address: "/sets/{cracked}",
      clicks: ["Change batch 26", "Correct outcomes"],
    },
    Screen { viewer: :master, address: "/sets/{tulips}", shows: [css(".outcome p"), menus] },
    Screen {
      viewer: :master,
      address: "/people",
      clicks: ["Change painter@example.com", "Change name"],
    },
    Screen {
      viewer: :master,
      address: "/kiln",
      clicks: ["Load a new firing", "Load {workshop.tray(3)}"],
    },
    Screen { viewer: :master, address: "/kiln/firings" },
    Screen {
      viewer: :master,
      address: "/kiln/firings/1",
      clicks: ["Change {workshop.tray(2)}", "Take out of the firing"],
    },
    Screen { viewer: :master, address: "/kiln/firings/2", clicks: ["Change reason"] },
    Screen { viewer: :master, address: "/kiln/firings/3" },
    Screen { viewer: :master, address: "/kiln/firings/4", shows: [menus] },
  ]
}

// A layout is tightest just as it takes over from a narrower one. So besides common screens, these
// have each width at which the look or one of the style sheets changes the layout.
const widths = [360, 390, 600, 768, 769, 800, 820, 832, 844, 860, 932, 960, 1_024, 1_168, 1_280]

// A menu or a dialog is opened afresh at each width, so it gets fewer.
const dialog_widths = [360, 390, 769, 1_280]

// ## What it means to fit

// A cell that holds a row's menu is left out, since on a phone its button always juts out a little.
const containers = """
  html, header, nav, main, dialog, form, li, h1, h2, h3, p, .brand, .card, [data-kind],
  [role=tablist], [role=menu], div:has(> table), td:not(:has(button))
  """

// Nothing spills out of the box that it's in, and no box is outside the window.
fn fits(tab: BrowserTab, width: Int, shows: [Text] = []) -> Bool {
  targets = [css("{containers}, a, button, th, td")] + shows
  boxes = targets.flat_map(target => tab.bounding_boxes(target))
  not tab.overflows_horizontally(css(containers))
    and boxes.all(box => box.x >= 0.0 and box.x + box.width <= F64(width))
    and fits_top_bar(tab)
}

fn fits_top_bar(tab: BrowserTab) -> Bool {
  if tab.count(css(".shell")) == 0 { return true }  // A visitor has none.
  bar = tab.bounding_box(css(".shell > header"))
  tab.is_visible(css(".shell > header button", text: "Sign out"))
    and tab.bounding_boxes(css(".shell > header > :not(nav)"))
      .all(box => box.y >= bar.y and box.y + box.height <= bar.y + bar.height)
}

// Returns those of the widths at which it doesn't fit.
fn misfits(tab: BrowserTab, tried: [Int], shows: [Text] = []) -> List<Int> {
  tried.filter(width => {
    tab.resize(width, 800)
    not fits(tab, width, shows)
  })
}

// ## The workshop

data Names { master: Text, painter: Text, motif: Text }

fn longest_names(word: Str) -> Names {
  text = word.repeat(99)
  stem = unicode.first_graphemes(text, 99)
  Names { master: "{stem}A", painter: "{stem}B", motif: unicode.first_graphemes(text, 60) }
}

data Crowded {
  names: Names,
  master: TestClient,
  painter_id: Text,
  set: Text,
  closed: Text,
  cracked: Text,
  tulips: Text,
}

// What the kiln calls a batch of `set`.
fn Crowded.tray(self, number: Int) -> Text {
  "{@names.painter}'s batch {number} of {@names.motif}, Set 1"
}

// The sample workshop, and two more people who have these names and the largest figures.
fn crowded_workshop(names: Names) -> Crowded {
  sample = busy_workshop()
  (master, _) = invited("master", :master, name: names.master)
  (painter, painter_id) = invited("painter", name: names.painter)
  terms = Terms { ..tulips(2_000), motif: names.motif, due: march(5) }
  set = assign_terms(master, painter, terms)
  closed = assign_terms(master, painter, Terms { ..terms, target: 10 })
  master.send(Server.sets.set_closed(look_at_set(master, closed), true))
  log_and_sort(master, painter, set, verdict_of(1_000, 0, 0, remark: "Good"))
  _ = log_batch(painter, set, 12)
  mark_accident(master, load_kiln(master, [part(master, set, 2, 6)]), names.painter)
  mark_accident(
    master,
    fire_together(master, painter, set, [verdict_of(0, 0, 1_000)]),
    "W".repeat(500),
  )

  // These give the table of batches a second page, and a longer date.
  cracked = assign_terms(master, painter, Terms { ..terms, due: none })
  day = march(1).plus_days(-1) else never
  for _ in 0..25 {
    _ = painter.send(Server.batches.log(cracked, Painting {
      tiles: 1_000,
      day,
      note: names.painter,
    }))
  }

  _ = fire_together(master, painter, cracked, [verdict_of(1_000, 0, 0)])
  _ = master.send(Server.sorting.record_cracks(cracked, 26, Edit.of(0, 1_000)))
  _ = load_kiln(master, [whole(master, sample.tulips, 3)])
  wait(24h)
  Crowded { names, master, painter_id, set, closed, cracked, tulips: sample.tulips }
}

// ## The tests

fn open_as(viewer: Viewer, has_touch_screen: Bool = false) -> BrowserTab {
  tab = open_blank_tab(browser: viewer.name)
  if has_touch_screen { tab.add_touch_screen() }
  tab.visit("/")
  if viewer is not :visitor { sign_in_by_form(tab, viewer.name, "a-password") }
  tab
}

// Tries a screen, and then each of its other tabs.
fn try_screen(tab: BrowserTab, screen: Screen, tried: [Int]) {
  tab.visit(screen.address)
  expect misfits(tab, tried, screen.shows) == []
  if tried.last() == 1_280 { expect screen.columns.all(it => tab.is_visible(it)) }
  for other in tab.texts(css("[role=tab][aria-selected=false]")) {
    tab.click(other)
    expect misfits(tab, tried) == []
  }
}

fn try_every_width(names: Names, has_touch_screen: Bool = false) {
  play(() => {
    all = screens(crowded_workshop(names))
    for viewer in Viewer.all {
      tab = open_as(viewer, has_touch_screen)
      for screen in all.filter(it => it.viewer == viewer) { try_screen(tab, screen, widths) }
    }
  })
}

test "every screen fits at every width, on a touch screen and with names that have no spaces" {
  set_time_limit(10m)
  try_every_width(longest_names("W"), has_touch_screen: true)
}

test "every screen fits at every width, with names of many words" {
  set_time_limit(10m)
  try_every_width(longest_names("Şahinoğlu "))
}

test "every screen fits at every width, with a real master's long name in the top bar" {
  set_time_limit(10m)
  try_every_width(Names {
    master: "Abdurrahman Karaosmanoğlu",
    painter: "W".repeat(100),
    motif: "M".repeat(60),
  })
}

test "every menu, dialog and message fits, with the longest names" {
  set_time_limit(10m)
  (names, width) = (longest_names(each("W", "Şahinoğlu ")), each(dialog_widths))
  play(() => {
    workshop = crowded_workshop(names)
    for viewer in Viewer.all {
      tab = open_as(viewer)
      for screen in screens(workshop).filter(it => it.viewer == viewer) {
        try_screen(tab, screen, [width])
        if not screen.clicks.is_empty() { tab.visit(screen.address) }
        for target in screen.clicks {
          tab.click(target)
          expect fits(tab, width)
        }
      }

      if viewer is :painter { try_painters_message(tab, workshop, width) }
      if viewer is :master { try_masters_messages(tab, workshop, width) }
    }
  })
}

// Logging brings up a message that has the painter's name.
fn try_painters_message(tab: BrowserTab, workshop: Crowded, width: Int) {
  tab.visit("/sets/{workshop.set}")
  tab.type("Tiles painted", "12")
  tab.click("Log batch")
  expect tab.has_text(css("body"), "Mark its tray") and fits(tab, width)
}

// So do splitting, sorting and inviting.
fn try_masters_messages(tab: BrowserTab, workshop: Crowded, width: Int) {
  master = workshop.master
  tab.visit("/kiln")
  tab.click("Load a new firing")
  tab.click("Load {workshop.tray(3)}")
  tab.type("Tiles to load from {workshop.tray(3)}", "2")
  tab.click("Load")
  expect tab.has_text(css("dialog"), "Mark the new tray") and fits(tab, width)

  // This leaves just the first firing's batch to sort on the page.
  overview = master.send(Server.kiln.overview())
  for tray in overview.unsorted[1..].flat_map(it => it.trays) + overview.unloaded {
    verdict = verdict_of(tray.batch.painting.tiles, 0, 0)
    master.send(Server.sorting.sort(Seen.of(tray.batch.reference), verdict))
  }

  tab.visit("/kiln")
  type_verdict(tab, 6, 0, 0)
  tab.click("Save outcomes")
  expect tab.has_text(css("body"), "Sorted ") and fits(tab, width)

  master.send(Server.people.invite("Zeynep", "{"w".repeat(64)}@example.com", :apprentice))
  tab.visit("/people")
  tab.type("Their name", "Emre")
  tab.type("Their email", "painter@example.com")
  tab.click("Invite")
  expect tab.has_text(css("form"), "That address belongs to") and fits(tab, width)
}
