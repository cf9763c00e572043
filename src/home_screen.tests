import test_tabs { css }
import server/scenarios
import ./helpers/accounts { joined }
import ./helpers/samples { busy_workshop }
import ./main { play }

with scenarios, test_tabs

test "an apprentice sees each set's next step, and their figures across all sets" {
  play(() => {
    tab = busy_workshop().elif.open_tab("/")
    expect tab.texts(css("h3")) == ["Lale border Set 2", "Karanfil Set 3", "Çintemani Set 1"]
    expect tab.texts(css(".counts span")) == [
      "24 of 48 accepted", "75% success", "0 of 20 accepted", "13 of 12 accepted", "72% success",
    ]

    // 24 ÷ (75% × 87%) is 36.8, and 12 are waiting. The new set goes by her other sets, so it's
    // 20 ÷ (74% × 87%), which is 31.1.
    expect tab.texts(css(".next strong")) == ["Start 25 more tiles", "Start 32 tiles"]
    expect tab.texts(css(".figure")) == ["74%", "13", "10", "12"]
    expect tab.is_visible("37 of 50 that survived the kiln") and tab.is_visible("Finished")
    expect not tab.is_visible("People")
  })
}

test "a set that's past its day says so, and one with enough on the way says to wait" {
  play(() => {
    tab = busy_workshop().can.open_tab("/")
    expect tab.is_visible("Overdue") and tab.is_visible("Was due Mar 4, 2027")
    expect tab.texts(css(".next strong")) == ["Wait for the kiln"]
  })
}

test "a newcomer is told that they have no sets yet" {
  play(() => {
    expect joined("deniz").open_tab("/").has_text(css(".empty"), "You have no sets yet.")
  })
}
