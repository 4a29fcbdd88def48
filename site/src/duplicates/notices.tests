import json
import test_tabs { BrowserTab, css, open_tab, wait }
import ../desk_work { compare, listed_pairs, register_arrival, register_helena }
import ../rules/fixtures { aged, arrive }
import ../rules/register { Register }

with test_tabs

const elena_and_helena = "Elena Kowalska (A-107) and Helena Kowalska (A-120)"

fn notices(tab: BrowserTab, screen: Str) -> List<Text> {
  tab.visit(screen)
  tab.texts(css(".duplicate"))
}

test "a second record is pointed out on both records and their cases, until it's dismissed" {
  set_time_limit(120s)
  tab = open_tab("/inquiries/5")
  slip = tab.texts(css(".slip"))
  expect listed_pairs(tab).is_empty() and not tab.is_visible("Possible duplicates")

  register_helena(tab)
  expect notices(tab, "/arrivals/120") == ["May be the same person as A-107"]
  for screen in ["/arrivals/107", "/inquiries/6", "/inquiries/5"] {
    expect notices(tab, screen) == ["May be the same person as A-120"]
  }

  expect tab.texts(css(".slip")) == slip
  register_arrival(tab, "Elena", "Kowalska", "60")
  register_arrival(tab, "Elena", "", "36")
  expect listed_pairs(tab) == [elena_and_helena] and tab.is_visible("Possible duplicates")
  expect listed_pairs(tab, screen: "/supervisor").is_empty()

  tab.visit("/arrivals")
  tab.click(elena_and_helena)
  tab.click("Different people")
  expect tab.address() == "/arrivals" and not tab.is_visible("Possible duplicates")
  tab.reload()
  expect listed_pairs(tab).is_empty()
  for screen in ["/arrivals/120", "/arrivals/107", "/inquiries/5", "/inquiries/6"] {
    expect notices(tab, screen).is_empty()
  }

  compare(tab, 120, 107)
  expect tab.is_visible("These have been marked as different people.")
}

test "a long list of pairs scrolls to its last, and isn't drawn all at once" {
  set_time_limit(120s)
  var register = Register()
  for _ in 0..40 { _ = arrive(edit register, aged("Ann", "Lee", 30)) }
  tab = open_tab("/arrivals")
  saved = `{"stet_version":3,"has_practice_cases":false,"register":` + json.encode(register) + "}"
  tab.store(:local, "desk", saved)
  tab.scroll_by(css(".duplicates ul"), 0, 100_000)
  wait(1s)
  expect tab.texts(css(".duplicates a")).last() == "Ann Lee (A-139) and Ann Lee (A-140)"
  expect tab.count(css(".duplicates a")) < 100
}
