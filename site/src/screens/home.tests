import test_tabs { BrowserTab, css, open_tab }
import ../desk_work { approve, confirm, record, start_over, undo, yes }

with test_tabs

test "the desk counts its cases, and queues them by stage and then by age" {
  tab = open_tab("/")
  expect tab.texts(css(".figures dd")) == ["19", "5", "6"]
  expect tab.texts(css(".case-row a")) == [
    "Grace Okafo", "Peggy Doyle", "Daniel Reyes", "Helena Kovalska", "Matteo García López",
    "Yusuf Hadad", "Ameena Nasser", "Wei Chen", "Henrik Lindqvist", "Layla Haddad",
  ]
  expect tab.texts(css(".case-row .next small")) == [
    "Hand it over",
    "Moved, so ask again",
    "Ask what we may say",
    "Ask what we may say",
    "Waiting for approval",
    "1 suggestion",
    "1 suggestion",
    "2 suggestions",
    "Nobody fits yet",
    "Nobody fits yet",
  ]
}

test "an empty desk says how to begin, and has no exercises" {
  tab = open_tab("/")
  expect tab.is_visible("Practice shift")
  start_over(tab, "Start with an empty register")
  expect tab.texts(css(".figures dd")) == ["0", "0", "0"]
  expect tab.has_text(css(".queue"), "Nobody has asked yet.")
    and not tab.is_visible("Practice shift")
}

// Does one exercise, and checks that it alone gets ticked.
fn practice(tab: BrowserTab, title: Str, steps: fn()) {
  before = tab.texts(css(".done a"))
  tab.click(title)
  steps()
  tab.click("Back to the practice shift")
  expect tab.texts(css(".done a")) == before + [title]
}

test "the practice shift can be worked through as it's written" {
  set_time_limit(120s)
  tab = open_tab("/")
  expect tab.is_visible("0 of 7 done")
  practice(tab, "See past a spelling", () => {
    confirm(tab)
    record(tab, yes)
    tab.click("Mark as handed over")
  })

  practice(tab, "Follow the family", () => {
    confirm(tab)
    approve(tab)
  })

  practice(tab, "Tell two Weis apart", () => confirm(tab))
  practice(tab, "Take no for an answer", () => record(tab, "Say nothing"))
  practice(tab, "Ask again after a move", () => record(tab, "Say only that I'm safe"))
  practice(tab, "Undo a wrong match", () => {
    undo(tab)
    confirm(tab)
  })

  practice(tab, "Register a late arrival", () => {
    // By the links, as the exercise says, and so with no reload.
    tab.click("Arrivals")
    tab.click("Register an arrival")
    tab.type("Given name", "Henrick")
    tab.type("Family name", "Lindquist")
    tab.type("Shelter", "Northgate Arena")
    tab.click("Register")
    tab.click("Henrik Lindqvist")
    confirm(tab)
  })

  expect tab.is_visible("7 of 7 done")
}
