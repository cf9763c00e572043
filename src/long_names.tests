// The longest names and motifs have to leave the figures in view. These tests run in Chromium.
import test_tabs { BrowserTab, css }
import server/scenarios
import ../share/terms { Terms }
import ./account { signed_in }
import ./batches { log_batch }
import ./main { play }
import ./people { invited }
import ./sets { march, tulips }

with scenarios, test_tabs

fn shows_every_column(tab: BrowserTab, width: Int) -> Bool {
  tab.bounding_boxes(css("th, td")).all(cell => cell.x + cell.width <= F64(width))
    and not tab.overflows_horizontally(css("html, div:has(> table)"))
}

test "a name of 100 letters and a motif of 60 don't push anything out of the window" {
  set_time_limit(2m)
  play(() => {
    (master, (painter, id)) = (signed_in("admin"), invited("wide", name: "W".repeat(100)))
    terms = Terms { ..tulips(24), motif: "M".repeat(60), due: march(26) }
    set = master.send(Server.sets.assign(id, terms))
    _ = log_batch(painter, set, 12)

    tab = master.open_tab("/")
    expect tab.is_visible("To start") and shows_every_column(tab, 1_280)
    tab.click("Apprentices")
    expect shows_every_column(tab, 1_280)

    addresses: List<Text> = ["/sets/{set}", "/kiln", "/people"]
    for width in [1_280, 390] {
      tab.resize(width, 800)
      for address in addresses {
        tab.visit(address)
        expect not tab.overflows_horizontally(css("html"))
      }
    }
  })
}
