// What the page shows when it opens a save that an older version wrote.
import test_tabs { BrowserTab, css, open_tab }
import ../desk_work {
  confirm, correct, has_no_news, history, is_warned, listed_pairs, names_the_library, pick, refuse,
  remove_inquiry, slip, stage, undo,
}
import ./samples { before_duplicates, before_warnings, first_version, just_merged, second_version }

with test_tabs

fn slips(tab: BrowserTab) -> List<Text> {
  List.filled_by(6, i => {
    words = slip(tab, i + 1)
    if words.contains("they are at") {
      "located"
    } else if words.contains("is safe") {
      "safe"
    } else {
      "no news"
    }
  })
}

test "an old save opens with the consents that still stand, and without those that had ended" {
  tab = open_tab("/")
  tab.store(:local, "desk", first_version.utf8())
  expected: List<Text> = ["safe", "located", "no news", "no news", "no news", "located"]
  expect slips(tab) == expected

  // A change saves it as the new version.
  tab.click("Mark as handed over")
  expect slips(tab) == expected
  tab.visit("/inquiries/3")
  expect history(tab)[..2]
    == ["Answer withdrawn, because of Q-004", "Agreed to share their location"]
}

test "an old save's History keeps the names that it opened with" {
  tab = open_tab("/inquiries/1")
  tab.store(:local, "desk", first_version.utf8())
  correct(open_tab("/arrivals/101"), "Given name", "PEGGY")
  expect tab.is_visible("Matched to PEGGY") and tab.is_visible("Confirmed Peggy")
}

test "an old save opens with a refused inquirer's other answer on hold" {
  set_time_limit(120s)
  tab = open_tab("/")
  tab.store(:local, "desk", second_version.utf8())
  tab.visit("/inquiries/13")
  expect stage(tab) == "With supervisor" and has_no_news(tab)
  expect tab.is_visible("A supervisor refused this inquirer on Q-012.")
  expect tab.has_text(css(".answer"), "This answer is on hold")
  tab.click("Withdraw answer")
  tab.reload()
  expect stage(tab) == "With supervisor" and not tab.is_visible("Withdraw answer")
  tab.visit("/inquiries/5")
  expect names_the_library(tab)
}

test "a refusal in a save from before `refused_earlier` outlasts its match too" {
  tab = open_tab("/inquiries/11")
  pick(tab, "A-119")
  confirm(tab)
  refuse(tab)
  saved = tab.stored(:local, "desk") else panic("the refusal was saved")
  older = saved.replace(`"refused_earlier":[],`, "")
  expect older != saved and not older.contains("refused_earlier")
  tab.store(:local, "desk", older)
  tab.reload()
  undo(tab)
  remove_inquiry(tab)
  expect tab.address() == "/inquiries/11"
}

test "in an old save of the practice cases, only Tom's slip has the warning" {
  tab = open_tab("/inquiries/7")
  tab.click("Withdraw answer")
  tab.store(:local, "desk", before_warnings.utf8())
  expect not tab.screen().contains("can't be read")
  for number in 1..=11 { expect is_warned(tab, number) == (number == 7) }
}

test "in an old save of a merge, the warning is no longer held back" {
  tab = open_tab("/")
  tab.store(:local, "desk", just_merged.utf8())
  expect not tab.screen().contains("can't be read")
  for number in 1..=11 { expect is_warned(tab, number) == (number is 5 | 7) }
}

test "an old save's pair is listed" {
  tab = open_tab("/")
  tab.store(:local, "desk", before_duplicates.utf8())
  expect listed_pairs(tab) == ["Elena Kowalska (A-107) and Helena Kowalska (A-120)"]
}
