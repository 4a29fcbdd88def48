import test_tabs { css, open_tab }
import ../desk_work { link }

with test_tabs

test "split families come first, and can be brought together" {
  tab = open_tab("/families")
  expect tab.texts(css(".family > header")) == [
    "Wei and Lin family In 2 shelters",
    "Okafor family In 2 shelters",
    "Haddad family Together",
    "Raman family Together",
  ]

  tab.click("Transfer the Okafor family")
  tab.type("Moving to", "St Brendan's Hall")
  tab.click("Record transfer")
  expect tab.is_visible("Moved 1 person to St Brendan's Hall.")
  expect tab.texts(css(".family > header")).has("Okafor family Together")
}

test "a transfer takes the family along, apart from whoever is unticked" {
  tab = open_tab("/arrivals/101")
  tab.click("Transfer")
  tab.click("Record transfer")
  expect tab.is_visible("Choose a shelter.")
  tab.type("Moving to", "Hillcrest School")
  expect tab.is_visible("Nobody would move. Tick someone, or choose another shelter.")

  tab.type("Moving to", "Upland Library")
  tab.click("Amina Haddad, now at Hillcrest School")
  tab.click("Record transfer")
  expect tab.texts(css(".stays li")).map(text => "{text.cut_text(" From").0}")
    == ["Upland Library", "Hillcrest School"]
  expect tab.texts(css(".relatives small")) == ["Hillcrest School", "Upland Library"]
}

test "relatives are linked, registered and unlinked from a record" {
  tab = open_tab("/arrivals/110")
  expect tab.is_visible("No relatives are linked.")
  link(tab, "priya")
  expect tab.texts(css(".relatives a")) == ["Priya Raman", "Arun Raman"]
  tab.click("Unlink Priya Raman")

  tab.click("Register a relative")
  tab.type("Given name", "Sofia")
  tab.click("Register")
  expect tab.texts(css("h1")) == ["Sofia Reyes"]
  expect tab.texts(css(".relatives a")) == ["Danny Reyes", "Arun Raman"]
}
