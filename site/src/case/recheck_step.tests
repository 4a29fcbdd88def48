import test_tabs { css, open_tab }
import ../desk_work { confirm, record, stage, undo, yes }

with test_tabs

test "confirming the father turns up his daughter, and strengthens the lead to his wife" {
  tab = open_tab("/inquiries/1")
  confirm(tab)

  // Her brother gave her maiden name, so she scores 43 before this and 68 after.
  expect tab.texts(css(".recheck li > div")) == [
    "Amina Haddad Karim Nasser is looking for Ameena Nasser Faint → Possible",
    "Lulu Haddad Child Samira Haddad is looking for Layla Haddad New lead",
  ]

  tab.click("Samira Haddad is looking for Layla Haddad")
  expect tab.texts(css(".family-tie"))
    == ["In the same family group as Youssef Haddad, who is confirmed"]
  expect stage(tab) == "Match to review"

  tab.back()
  undo(tab)
  tab.visit("/inquiries/2")
  expect tab.is_visible("Nobody on the register fits yet")
}

test "a recheck says when there's nothing to find" {
  tab = open_tab("/inquiries/10")
  expect tab.texts(css(".recheck li > div"))
    == ["Emeka Okafor No open inquiry fits them.", "Ada Okafor No open inquiry fits them."]
  tab.visit("/inquiries/5")
  expect tab.is_visible("They have no family group on the register, so there's nobody to recheck.")
}

test "a relative who is already confirmed is no longer a lead, and gets no consent from it" {
  tab = open_tab("/inquiries/3")
  confirm(tab)
  tab.visit("/inquiries/1")
  confirm(tab)
  record(tab, yes)
  expect tab.texts(css(".recheck li > div"))[0]
    == "Amina Haddad Karim Nasser is looking for Ameena Nasser Already confirmed"

  tab.click("Karim Nasser is looking for Ameena Nasser")
  expect stage(tab) == "Needs consent"
  expect tab.texts(css(".slip .headline"))
    == ["We have no news of Ameena Nasser that we can pass on."]
}
