import test_tabs { BrowserTab, css, open_tab }
import ../desk_work {
  approve, ask_for_ivy, confirm, correct, for_a_supervisor, has_no_news, history, pick, record,
  refuse, register_arrival, remove_inquiry, stage, undo,
}

with test_tabs

// Nobody knows the age of A-119, so matching him to Q-011 makes it a child's case.
fn match_the_unnamed_man(tab: BrowserTab) {
  tab.visit("/inquiries/11")
  pick(tab, "A-119")
  confirm(tab)
}

// Leaves a volunteer at the reopened inquiry.
fn refuse_and_undo(tab: BrowserTab) {
  match_the_unnamed_man(tab)
  refuse(tab)
  undo(tab)
}

test "a refused match that's made again goes back to a supervisor, even with an adult's age" {
  tab = open_tab("/")
  refuse_and_undo(tab)
  tab.visit("/arrivals/119")
  tab.type("Working as", "Supervisor")
  correct(tab, "Age", "30")
  match_the_unnamed_man(tab)
  expect stage(tab) == "With supervisor"
  expect tab.is_visible("A supervisor refused this match before it was undone.")
  expect not tab.is_visible("Record their answer")

  approve(tab)
  record(tab, "Say only that I'm safe")
  expect tab.is_visible("Henrik Lindqvist is safe.")
}

test "only a supervisor removes an inquiry whose refused match was undone" {
  tab = open_tab("/")
  refuse_and_undo(tab)
  remove_inquiry(tab)
  expect tab.address() == "/inquiries/11"
  expect tab.is_visible("A supervisor refused a match here, so only a supervisor can remove it.")

  tab.type("Working as", "Supervisor")
  remove_inquiry(tab)
  expect tab.address() == "/inquiries"
}

test "a refusal about the wrong person doesn't hold up the right one" {
  tab = open_tab("/")
  refuse_and_undo(tab)
  pick(tab, "A-109")
  confirm(tab)
  expect stage(tab) == "Needs consent"
}

test "only a supervisor takes a case from the supervisor by filling in an age" {
  set_time_limit(120s)
  tab = open_tab("/")
  register_arrival(tab, "Ivy", "Marsh", "")
  ask_for_ivy(tab, "Carl Moss")
  for (role, expected) in [("Volunteer", "With supervisor"), ("Supervisor", "Needs consent")] {
    tab.visit("/arrivals/120")
    tab.type("Working as", role)
    correct(tab, "Age", "30")
    expect tab.is_visible(for_a_supervisor) == (role == "Volunteer")
    tab.visit("/inquiries/12")
    expect stage(tab) == expected
  }
}

test "with no age and no match, a volunteer can fill in anything but an adult's age" {
  tab = open_tab("/arrivals/119")
  correct(tab, "Age", "18")
  expect tab.is_visible(for_a_supervisor)
  tab.type("Age", "22")
  tab.click("The age is a guess")
  tab.click("Save")
  expect tab.stored(:local, "desk") is none
  tab.click("Cancel")

  correct(tab, "Description", "Red scarf")
  expect tab.texts(css(".facts dd")) == ["Not known", "Male", "Not known", "Not known", "Red scarf"]
  tab.click("Correct")
  tab.type("Age", "21")
  tab.click("The age is a guess")
  tab.click("Save")
  expect tab.texts(css(".facts dd"))[0] == "about 21"
}

test "a refusal still shows once the person turns out to be an adult" {
  tab = open_tab("/")
  match_the_unnamed_man(tab)
  expect tab.is_visible("The register has no age for them, so they may be a child.")
  refuse(tab)
  tab.visit("/arrivals/119")
  tab.type("Working as", "Supervisor")
  correct(tab, "Age", "30")
  tab.visit("/inquiries/11")
  expect tab.texts(css(".review :is(h2, p)"))
    == ["A supervisor refused to share anything", "It was a child's case when it was reviewed."]
  expect stage(tab) == "Slip ready" and has_no_news(tab)
}

test "an approved case stays with the supervisor, who asks the child with an adult there" {
  tab = open_tab("/inquiries/9")
  approve(tab)
  expect history(tab)[0] == "Approved by a supervisor"
  tab.type("Working as", "Supervisor")
  expect tab.has_text(
    css(".consent"),
    "Speak to them out of the inquirer's hearing, with the adult who is looking after them.",
  )
  tab.visit("/")
  expect tab.texts(css(".case-row", showing: "Matteo García López")) == [
    "Matteo García López Child's case Asked by Rosa García López (mother) With supervisor Approved, and needs consent",
  ]
}
