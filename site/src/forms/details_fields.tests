import test_tabs { BrowserTab, css, open_tab }

with test_tabs

const help = "Give the age in whole years, from 0 to 120. For a baby, put 0."

test "a new arrival's bad age is explained, and stays in the form" {
  tab = open_tab("/arrivals")
  tab.click("Register an arrival")
  tab.type("Given name", "Ines")
  tab.type("Shelter", "Upland Library")
  for age in ["6 months", "about 40", "150"] {
    tab.type("Age", age)
    tab.click("Register")
    expect tab.is_visible(help)
    expect tab.value("Age") == age and tab.value("Given name") == "Ines"
    expect tab.stored(:local, "desk") is none
  }
}

table Form        | address: Str    | opener: Str            | accept: Str {
  new_arrival     | "/arrivals"     | "Register an arrival"  | "Register"
  new_relative    | "/arrivals/107" | "Register a relative"  | "Register"
  correct_arrival | "/arrivals/106" | "Correct"              | "Save"
  new_inquiry     | "/inquiries"    | "Take an inquiry"      | "Look for matches"
  another_inquiry | "/inquiries/11" | "Ask for someone else" | "Look for matches"
  correct_inquiry | "/inquiries/11" | "Correct"              | "Save"
}

// Opens a form, and fills in all that it needs.
fn open_form(form: Form) -> BrowserTab {
  tab = open_tab(form.address)
  tab.click(form.opener)
  tab.type("Given name", "Zuzu")
  if form == :new_arrival { tab.type("Shelter", "Upland Library") }
  if form == :new_inquiry { tab.type("Inquirer's name", "Dev Raman") }
  tab
}

test "every form explains every kind of bad age, until it's put right" {
  form = Form.all[each(0..Form.all.size)]
  tab = open_form(form)
  for age in [
    "6 months", "about 40", "?", "121", "-1", "4.5", "4.0", "1,0", "4 0", "1e1",
    "99999999999999999999",
  ] {
    tab.type("Age", age)
    tab.click(form.accept)
    expect tab.is_visible(help) and tab.value("Age") == age and tab.is_focused("Age")
    expect tab.stored(:local, "desk") is none
  }

  tab.type("Age", "40")
  expect not tab.is_visible(help)
  tab.click(form.accept)
  expect tab.stored(:local, "desk") is not none
}

test "a blank or a whole number from 0 to 120 is taken, however it's written" {
  set_time_limit(120s)
  for (typed, saved) in [
    ("", "Not known"), (" ", "Not known"), ("0", "0"), ("120", "120"), (" 40 ", "40"),
    ("007", "7"), ("+5", "5"), ("٤٠", "40"), ("４０", "40"),
  ] {
    for form in [Form.new_arrival, :new_inquiry] {
      tab = open_form(form)
      tab.type("Age", typed)
      tab.click(form.accept)
      expect tab.texts(css(".facts dd"))[0] == saved
      tab.store(:local, "desk", none)
      tab.close()
    }
  }
}
