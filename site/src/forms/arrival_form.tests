import test_tabs { BrowserTab, css, open_tab }
import ../desk_work { names_the_library, stage }

with test_tabs

const question = "Is A-107 still the same person?"
const yes = "Yes, the same person"
const no = "No, go back"

fn history(tab: BrowserTab) -> List<Text> { tab.texts(css(".history li > span")) }

fn rename(tab: BrowserTab, given_name: Str, family_name: Str) {
  tab.click("Correct")
  tab.type("Given name", given_name)
  tab.type("Family name", family_name)
  tab.click("Save")
}

test "a matched person's new name takes a yes, which keeps their cases and goes in each History" {
  set_time_limit(120s)
  tab = open_tab("/arrivals/107")
  rename(tab, "Nadia", "Petrov")
  expect tab.is_visible(question)
  expect tab.screen().contains(
    "This changes the name from Elena Kowalska to Nadia Petrov, on a record that's matched to Q-005 and Q-006."
  )
  tab.click(no)
  expect tab.value("Given name") == "Nadia" and tab.value("Family name") == "Petrov"
  expect tab.stored(:local, "desk") is none

  tab.type("Given name", "Helena")
  tab.type("Family name", "Kowalska")
  tab.click("Save")
  tab.click(yes)
  expect tab.texts(css("h1")) == ["Helena Kowalska"] and not tab.is_visible("Save")
  tab.visit("/inquiries/5")
  expect names_the_library(tab) and stage(tab) == "Answered"
  expect history(tab)[0] == "Name corrected from Elena Kowalska to Helena Kowalska"
  tab.visit("/inquiries/6")
  expect stage(tab) == "Needs consent"
  expect history(tab) == [
    "Name corrected from Elena Kowalska to Helena Kowalska",
    "Confirmed Elena Kowalska",
    "Inquiry taken",
  ]
}

test "other corrections ask nothing, and change no History" {
  case = open_tab("/inquiries/5")
  noted = history(case)
  tab = open_tab("/arrivals/107")
  tab.click("Correct")
  tab.type("Family name", "KOWALSKA")
  tab.type("Description", "Red scarf")
  tab.click("Save")
  expect tab.texts(css("h1")) == ["Elena KOWALSKA"] and tab.is_visible("Red scarf")
  tab.visit("/arrivals/106")
  rename(tab, "Wen", "Zhao")
  expect tab.texts(css("h1")) == ["Wen Zhao"]
  expect history(case) == noted
}
