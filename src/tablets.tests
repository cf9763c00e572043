// The screens have to fit a phone, a tablet and a laptop. These tests run in Chromium.
import test_tabs { BrowserTab, css }
import server/scenarios
import ./helpers/accounts { invited }
import ./helpers/samples { busy_workshop }
import ./helpers/work { load_kiln, whole }
import ./main { play }

with scenarios, test_tabs

fn is_in_window(tab: BrowserTab, target: Str, width: Int) -> Bool {
  tab.bounding_boxes(target).all(box => box.x >= 0.0 and box.x + box.width <= F64(width))
}

test "a master with a long name sees the top bar, the due date, the remarks and each menu" {
  set_time_limit(3m)
  play(() => {
    workshop = busy_workshop()
    (master, _) = invited("usta", :master, name: "Abdurrahman Karaosmanoğlu")
    _ = load_kiln(master, [whole(master, workshop.tulips, 3)])
    menus = css("td button")

    // Each is an address, and what has to be in view there.
    screens: List<(Text, List<Text>)> = [
      ("/", [css("td", showing: "Mar 26, 2027")]),
      ("/sets/{workshop.tulips}", [css(".outcome p"), menus]),
      ("/kiln", []),
      ("/kiln/firings", []),
      ("/kiln/firings/1", [menus]),
      ("/people", []),
      ("/account", []),
    ]
    tab = master.open_tab("/")
    for (address, targets) in screens {
      tab.visit(address)
      for width in [360, 768, 800, 820, 844, 860, 932, 1_024, 1_280] {
        tab.resize(width, 800)
        expect not tab.overflows_horizontally(css("html, .brand, div:has(> table)"))
        expect is_in_window(tab, "Sign out", width)
        for target in targets { expect is_in_window(tab, target, width) }
      }
    }
  })
}
