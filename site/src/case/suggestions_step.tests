import test_tabs { css, open_tab, wait }
import ../desk_work {
  confirm, offers, pick, register_arrival, remove_record, stage, take_inquiry, undo,
}

with test_tabs

test "swapped names are laid out crosswise, and a gap isn't counted" {
  tab = open_tab("/inquiries/4")
  expect offers(tab) == ["Chen Wei Strong", "Wei Chan Faint"]
  expect tab.texts(css(".pair"))[..6] == [
    "Given name Wei Agrees Entered as family name Wei",
    "Family name Chen Agrees Entered as given name Chen",
    "Age about 70 Close 3 years apart, which an estimate allows Age 67",
    "Gender Male Agrees Gender Male",
    "Home district Old Wharf Not counted A gap isn't a conflict Home district Not known",
    "Companions Not known Not counted A gap isn't a conflict Companions Mei Lin",
  ]
  expect tab.texts(css(".tally")) == ["4 details fit, none conflict"]

  tab.click(css("[role=tab]", showing: "Wei Chan"))
  expect tab.texts(css(".pair[data-verdict=conflicts]"))
    == ["Age about 70 Conflicts 41 years apart Age 29"]
  expect tab.texts(css(".tally")) == ["4 details fit, 1 conflicts"]
}

test "either part of Li Wei finds Li Wei Zhang, and another short name doesn't" {
  set_time_limit(120s)
  tab = open_tab("/")
  register_arrival(tab, "Li Wei", "Zhang", "30")
  for given_name in ["Wei", "Li"] {
    take_inquiry(tab, "Mei Zhang", given_name, "Zhang", "30")
    expect offers(tab).first() == "Li Wei Zhang Possible"
    expect tab.texts(css(".pair"))[0]
      == "Given name {given_name} Close One is part of the other Given name Li Wei"
  }

  take_inquiry(tab, "Mei Zhang", "Bo", "Zhang", "30")
  expect tab.is_visible("Nobody on the register fits yet")
}

test "a match takes a yes, and undoing it reopens the inquiry" {
  tab = open_tab("/inquiries/1")
  tab.click("Confirm match")
  tab.click("Cancel")
  expect stage(tab) == "Match to review"

  tab.click("Confirm match")
  tab.click("Yes, it's them")
  expect tab.texts(css(".match h2")) == ["Matched to Youssef Haddad"]
  expect stage(tab) == "Needs consent"

  undo(tab)
  expect stage(tab) == "Match to review"
  expect offers(tab) == ["Youssef Haddad Strong"]
}

test "the dialog names the person who is then matched, whichever was picked" {
  tab = open_tab("/inquiries/4")
  for (name, reference) in [("Wei Chan", "A-106"), ("Chen Wei", "A-104")] {
    tab.click(css("[role=tab]", showing: name))
    tab.click("Confirm match")
    expect tab.is_visible("Is {name} ({reference}) the person Jun Chen is looking for?")
    tab.click("Yes, it's them")
    tab.click("Undo match")
    tab.click("Cancel")
    expect tab.texts(css(".match h2")) == ["Matched to {name}"]
    expect tab.has_text(css(".match header"), reference)
    undo(tab)
  }
}

test "a yes makes no match if the person's record was removed while the dialog was open" {
  tab = open_tab("/inquiries/4")
  tab.click("Confirm match")
  remove_record(open_tab("/arrivals/104"))
  tab.click("Yes, it's them")
  expect tab.is_visible("That record has been removed.")
  expect stage(tab) == "Match to review"
  expect offers(tab) == ["Wei Chan Faint"]
}

test "a double click rules out just one person, who can be reconsidered" {
  tab = open_tab("/inquiries/4")
  tab.double_click("Not this person")
  expect offers(tab) == ["Wei Chan Faint"]
  wait(1s)
  tab.click("Not this person")
  expect tab.is_visible("Nobody on the register fits yet")
  tab.click("Reconsider Chen Wei")
  expect offers(tab) == ["Chen Wei Strong"]
}

test "anyone on the register can be compared by hand" {
  tab = open_tab("/inquiries/11")
  pick(tab, "A-119")
  expect offers(tab) == ["Name not known Not suggested"]
  expect tab.texts(css(".tally")) == ["1 detail fits, none conflict"]
}

test "when two tabs confirm different people, the first stands" {
  first = open_tab("/inquiries/4")
  second = open_tab("/inquiries/4")
  second.click(css("[role=tab]", showing: "Wei Chan"))
  second.click("Confirm match")
  confirm(first)
  second.click("Yes, it's them")
  expect second.is_visible("This inquiry already has a confirmed match. Undo that first.")
  expect second.texts(css(".match h2")) == ["Matched to Chen Wei"]
}
