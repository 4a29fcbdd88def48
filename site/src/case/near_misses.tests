// People whom a relative asks for with a name or an age that's a little off.
import test_tabs { BrowserTab, css, open_tab }
import ../desk_work { correct, listed_pairs, offers, register_arrival, stage, take_inquiry }

with test_tabs

fn add_gender_and_home(tab: BrowserTab) {
  tab.click("Correct")
  tab.type("Gender", "Female")
  tab.type("Home district", "Millrace")
  tab.click("Save")
}

test "Ann finds Anne, Chris finds Christopher, and Jeff finds Geoff" {
  set_time_limit(120s)
  tab = open_tab("/")
  register_arrival(tab, "Anne", "Marsh", "40")
  add_gender_and_home(tab)
  take_inquiry(tab, "Jo Hale", "Ann", "Marsh", "40")
  add_gender_and_home(tab)
  expect offers(tab) == ["Anne Marsh Strong"] and tab.texts(css(".knot"))[0] == "Close"

  for (registered, asked, family) in [
    ("Christopher", "Chris", "Brown"), ("Geoff", "Jeff", "Tucker"),
  ] {
    register_arrival(tab, registered, family, "40")
    take_inquiry(tab, "Jo Hale", asked, family, "")
    expect offers(tab) == ["{registered} {family} Possible"]
  }

  register_arrival(tab, "Ann", "Marsh", "40")
  expect listed_pairs(tab) == ["Anne Marsh (A-120) and Ann Marsh (A-123)"]
}

test "one name finds someone whose age is up to five years out, and the conflict shows" {
  set_time_limit(120s)
  tab = open_tab("/")
  for (name, age, found) in [
    ("Mateo", "11", "Mateo García"), ("Mateo", "14", "Mateo García"),
    ("Peggy", "80", "Margaret Doyle"),
  ] {
    take_inquiry(tab, "Jo Hale", name, "", age)
    expect offers(tab) == ["{found} Faint"] and tab.texts(css(".knot"))[2] == "Conflicts"
  }

  take_inquiry(tab, "Jo Hale", "Mateo", "", "15")
  expect stage(tab) == "Still searching"
  for number in [2, 11] {
    tab.visit("/inquiries/{number}")
    expect stage(tab) == "Still searching"
  }
}

test "a different district isn't forgiven as a near age is" {
  set_time_limit(120s)
  tab = open_tab("/")
  take_inquiry(tab, "Jo Hale", "Peggy", "", "")
  correct(tab, "Home district", "Millrace")
  expect stage(tab) == "Still searching"
  correct(tab, "Home district", "Willow Bank")
  expect offers(tab) == ["Margaret Doyle Faint"]

  take_inquiry(tab, "Jo Hale", "Peggy", "Doyle", "")
  correct(tab, "Home district", "Millrace")
  expect offers(tab) == ["Margaret Doyle Possible"]
  expect tab.texts(css(".pair[data-verdict=conflicts]"))
    == ["Home district Millrace Conflicts Different districts Home district Willow Bank"]
}
