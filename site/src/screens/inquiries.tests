import test_tabs { css, open_tab }
import ../desk_work { correct, remove_inquiry, stage }

with test_tabs

test "the table gives each inquiry's status, newest first" {
  tab = open_tab("/inquiries")
  names = tab.texts(css("tbody .row-link"))
  stages = tab.texts(css("tbody .stage"))
  expect List.filled_by(names.size, i => "{names[i]}: {stages[i]}") == [
    "Grace Okafo: Slip ready",
    "Helena Kovalska: Needs consent",
    "Wei Chen: Match to review",
    "Ameena Nasser: Match to review",
    "Matteo García López: With supervisor",
    "Yusuf Hadad: Match to review",
    "Layla Haddad: Still searching",
    "Henrik Lindqvist: Still searching",
    "Daniel Reyes: Needs consent",
    "Elena Kowalska: Answered",
    "Peggy Doyle: Needs consent",
  ]
}

test "an inquiry needs both names, and even a perfect fit is only a suggestion" {
  tab = open_tab("/inquiries")
  tab.click("Take an inquiry")
  tab.click("Look for matches")
  expect tab.is_visible("Give the inquirer's name, since consent is for a named person.")
  tab.type("Inquirer's name", "Dev Raman")
  expect tab.is_visible("Give at least one name for the person they're looking for.")

  tab.type("Given name", "Priya")
  tab.type("Family name", "Raman")
  tab.type("Age", "33")
  tab.click("Look for matches")
  expect tab.texts(css("main hgroup"))
    == ["Inquiry Q-012 Match to review Looking for Priya Raman Asked by Dev Raman"]
}

test "the same inquirer can ask for someone else, and an inquiry can be corrected and removed" {
  tab = open_tab("/inquiries/11")
  tab.click("Ask for someone else")
  expect tab.value("Inquirer's name") == "Astrid Lindqvist" and tab.value("Given name") == ""
  tab.type("Given name", "Nils")
  tab.click("Look for matches")
  expect stage(tab) == "Still searching"

  correct(tab, "Given name", "Nour")
  expect stage(tab) == "Match to review"

  remove_inquiry(tab)
  expect tab.count(css("tbody .row-link")) == 11
}
