import test_tabs { css, open_tab }
import ../desk_work {
  changed_meanwhile, compare, correct, for_a_supervisor, listed_pairs, register_arrival,
  register_helena,
}

with test_tabs

test "a notice leads to the two records side by side, with the lower number first" {
  tab = open_tab("/")
  register_arrival(tab, "Wei", "Chen", "68")
  tab.click("May be the same person as A-104")
  expect tab.texts(css(".sides p")) == ["A-104 Chen Wei", "A-120 Wei Chen"]
  expect tab.texts(css(".pair .value")) == [
    "Chen",
    "Chen",
    "Wei",
    "Wei",
    "67",
    "68",
    "Male",
    "Not known",
    "Not known",
    "Not known",
    "Mei Lin",
    "Not known",
    "Retired teacher. Uses a walking stick.",
    "Not known",
    "Northgate Arena, from Feb 27, 2027, 4:00 PM",
    "Upland Library, from Mar 1, 2027, 9:00 AM",
  ]
  expect tab.texts(css(".knot"))[..4] == ["Agrees", "Agrees", "Close", "Not counted"]
}

test "any two records can be compared, and a wrong number says so" {
  tab = open_tab("/")
  compare(tab, 110, 109)
  expect tab.texts(css("h1")) == ["Compare A-109 and A-110"]
  tab.visit("/arrivals/110/compare/999")
  expect tab.is_visible("Nobody on the register has this number")
}

test "a pair with a child in it is the supervisor's to dismiss" {
  set_time_limit(120s)
  tab = open_tab("/")
  register_helena(tab)
  register_arrival(tab, "Matteo", "Garcia", "9")
  pair = "Mateo García (A-111) and Matteo Garcia (A-121)"
  expect listed_pairs(tab, screen: "/supervisor") == [pair]
  tab.click(pair)
  tab.click("Different people")
  expect tab.is_visible(for_a_supervisor) and listed_pairs(tab).size == 2

  tab.click(pair)
  tab.type("Working as", "Supervisor")
  tab.click("Different people")
  expect listed_pairs(tab).size == 1 and listed_pairs(tab, screen: "/supervisor").is_empty()
}

test "a pair isn't dismissed on details that another tab has corrected unheard" {
  set_time_limit(120s)
  (tab, elsewhere) = (open_tab("/"), open_tab("/", browser: "elsewhere"))
  for it in [tab, elsewhere] { register_helena(it) }
  correct(elsewhere, "Description", "Red scarf")
  tab.click("May be the same person as A-107")
  tab.store(:local, "desk", elsewhere.stored(:local, "desk"), is_heard: false)
  tab.click("Different people")
  expect tab.is_visible(changed_meanwhile) and listed_pairs(tab).size == 1
}

test "a volunteer is told when a pair is the supervisor's, and a supervisor isn't" {
  notice = "A child or a refusal is involved, so a supervisor decides about this pair."
  tab = open_tab("/")
  compare(tab, 109, 111)
  expect tab.is_visible(notice)
  tab.type("Working as", "Supervisor")
  expect not tab.is_visible(notice)
}
