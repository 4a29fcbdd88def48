import test_tabs { BrowserTab, css, open_tab }

with test_tabs

const help = "Give the age in whole years, from 0 to 120. For a baby, put 0."

test "a new arrival's bad age is explained, and stays in the form" {
  tab = open_tab("/arrivals")
  tab.click("Register an arrival")
  tab.type("Given name", "Ines")
  tab.type("Shelter", "Upland Library")
  for age in ["6 months", "about 40", "150"] {
    tab.type("Age", age)
    tab.click("Register")
    expect tab.is_visible(help)
    expect tab.value("Age") == age and tab.value("Given name") == "Ines"
    expect tab.stored(:local, "desk") is none
  }
}
