import test_tabs { css, open_tab }
import ../desk_work { correct, for_a_supervisor, register_arrival, remove_record }

with test_tabs

test "an arrival is registered with what's known, and is still there after a reload" {
  tab = open_tab("/arrivals")
  tab.click("Register an arrival")
  tab.type("Given name", " Ines ")
  tab.type("Age", "20")
  tab.click("The age is a guess")
  tab.type("Home district", "Old Wharf")
  tab.type("Last seen with", "Paulo, Rita")
  tab.type("Shelter", "Upland Library")
  tab.click("Register")
  tab.reload()
  expect tab.texts(css("hgroup")) == ["Arrival A-120 May be a child Ines"]
  expect tab.texts(css(".facts dd"))
    == ["about 20", "Not known", "Old Wharf", "Paulo, Rita", "Not known"]
}

test "a half-filled form says what it lacks, and keeps what was typed" {
  tab = open_tab("/arrivals")
  tab.click("Register an arrival")
  tab.type("Age", "30")
  tab.click("Register")
  expect tab.is_visible("Choose the shelter that they're at.")
  tab.type("Shelter", "Upland Library")
  expect tab.is_visible("Give a name or a description, so that someone can recognize them.")

  tab.type("Description", "Red scarf")
  tab.type("Age", "300")
  tab.click("Register")
  expect tab.address() == "/arrivals"
  tab.type("Age", "30")
  tab.click("Register")
  expect tab.texts(css("h1")) == ["Name not known"]
}

test "a volunteer can't correct a child into an adult, but a supervisor can" {
  tab = open_tab("/arrivals/111")
  correct(tab, "Age", "29")
  expect tab.is_visible(for_a_supervisor)
  tab.click("Cancel")
  expect tab.texts(css(".facts dd"))[0] == "9"

  tab.type("Working as", "Supervisor")
  correct(tab, "Age", "29")
  expect tab.texts(css(".facts dd"))[0] == "29"
}

test "a record can be removed, unless an inquiry is matched to it" {
  tab = open_tab("/arrivals/107")
  remove_record(tab)
  expect tab.is_visible("An inquiry is matched to this person. Undo that match first.")

  tab.visit("/arrivals/106")
  remove_record(tab)
  expect tab.count(css("tbody .row-link")) == 18
  tab.visit("/arrivals/106")
  expect tab.is_visible("Nobody on the register has this number")
}

test "a new arrival is checked against the open inquiries at once" {
  tab = open_tab("/")
  register_arrival(tab, "Henrick", "Lindquist", "")
  expect tab.texts(css(".case-row"))
    == ["Henrik Lindqvist Asked by Astrid Lindqvist (niece) Match to review 1 suggestion"]
}
