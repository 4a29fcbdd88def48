import test_tabs { BrowserTab, css, open_tab }

with test_tabs

// The first version's own code wrote this register, in this order:
// - Peggy says yes to Tom (Q-001), moves away and back, and then says yes to Rick (Q-002).
// - Elena says yes to Marta (Q-003) and then no (Q-004), and no to Victor (Q-005) and then yes
//   (Q-006).
const first_version: [u8] = embed "desk_v1.json"

fn slips(tab: BrowserTab) -> List<Text> {
  List.filled_by(6, i => {
    tab.visit("/inquiries/{i + 1}")
    slip = tab.texts(css(".slip")).join("")
    if slip.contains("they are at") {
      "located"
    } else if slip.contains("is safe") {
      "safe"
    } else {
      "no news"
    }
  })
}

test "an old save opens with the consents that still stand, and without those that had ended" {
  tab = open_tab("/")
  tab.store(:local, "desk", first_version.utf8())
  expected: List<Text> = ["safe", "located", "no news", "no news", "no news", "located"]
  expect slips(tab) == expected

  // A change saves it as the new version.
  tab.click("Mark as handed over")
  expect slips(tab) == expected
  tab.visit("/inquiries/3")
  expect tab.texts(css(".history li > span"))[..2]
    == ["Answer withdrawn, because of Q-004", "Agreed to share their location"]
}
