import test_tabs { BrowserTab, css, open_tab }
import ../desk_work { transfer }

with test_tabs

fn dots(tab: BrowserTab, kind: Str) -> List<Int> {
  ["school", "hall", "arena", "library", "clinic"].map(
    name => Int(tab.count(css("[data-shelter={name}] {kind}")))
  )
}

fn moved(tab: BrowserTab, from: Str, to: Str) -> List<Text> {
  tab.texts(css(".route[data-from={from}][data-to={to}] text"))
}

test "the map, the rosters and the table agree, before and after a transfer" {
  tab = open_tab("/shelters")
  expect dots(tab, ".resident") == [6, 3, 4, 3, 3] and dots(tab, ".young") == [2, 0, 1, 0, 1]
  expect tab.texts(css(".roster p")) == ["6 people", "3 people", "4 people", "3 people", "3 people"]
  expect tab.count(css(".route")) == 3
  expect moved(tab, "hall", "clinic") == ["2"] and moved(tab, "arena", "hall") == ["1"]
  expect tab.texts(css("tbody .row-link"))
    == ["Margaret Doyle", "Emeka Okafor", "Noor", "Ada Okafor"]

  transfer(tab, 113, "St Brendan's Hall")
  tab.click("Shelters")
  expect tab.texts(css(".site text")) == [
    "Hillcrest School · 6",
    "St Brendan's Hall · 4",
    "Northgate Arena · 4",
    "Upland Library · 3",
    "Ridge Field Clinic · 2",
  ]
  expect moved(tab, "hall", "clinic") == ["2"] and moved(tab, "clinic", "hall") == ["1"]
  expect tab.texts(css("tbody td"))[..3]
    == ["Emeka Okafor", "Ridge Field Clinic", "St Brendan's Hall"]
  expect tab.texts(css(".roster:nth-child(2) a"))
    == ["Daniel Reyes", "Grace Okafor", "Emeka Okafor", "Ada Okafor"]
}

test "an arrow starts at the shelter that people left" {
  tab = open_tab("/shelters")
  path = tab.attribute(css(".route[data-from=hall][data-to=clinic] path"), "d")
    else panic("a path has a shape")
  start = path[1..].cut(' ').0.to_float() else panic("a path starts at a point")

  // The hall is at x = 290, and the arrow leaves its rim on the clinic's side.
  expect 290.0 < start < 340.0
}
