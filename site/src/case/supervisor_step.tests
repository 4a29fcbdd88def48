import test_tabs { BrowserTab, css, open_tab }

with test_tabs

// Nobody knows the age of A-119, so matching him to Q-011 makes it a child's case.
fn match_the_unnamed_man(tab: BrowserTab) {
  tab.visit("/inquiries/11")
  tab.type("Compare with anyone else on the register", "A-119")
  tab.press("enter")
  tab.click("Confirm match")
  tab.click("Yes, it's them")
}

// Leaves a volunteer at the reopened inquiry.
fn refuse_and_undo(tab: BrowserTab) {
  match_the_unnamed_man(tab)
  tab.type("Working as", "Supervisor")
  tab.click("Refuse, and share nothing")
  tab.type("Working as", "Volunteer")
  tab.click("Undo match")
  tab.click("Undo and reopen")
}

test "a refused match that's made again goes back to a supervisor, even with an adult's age" {
  tab = open_tab("/")
  refuse_and_undo(tab)
  tab.visit("/arrivals/119")
  tab.click("Correct")
  tab.type("Age", "30")
  tab.click("Save")
  match_the_unnamed_man(tab)
  expect tab.texts(css("main .stage")) == ["With supervisor"]
  expect tab.is_visible("A supervisor refused this match before it was undone.")
  expect not tab.is_visible("Record their answer")

  tab.type("Working as", "Supervisor")
  tab.click("I have checked who the inquirer is, and that contact is safe for the child")
  tab.click("Approve")
  tab.type("Working as", "Volunteer")
  tab.click("Say only that I'm safe")
  tab.click("Record their answer")
  expect tab.is_visible("Henrik Lindqvist is safe.")
}

test "only a supervisor removes an inquiry whose refused match was undone" {
  tab = open_tab("/")
  refuse_and_undo(tab)
  tab.click("Remove")
  tab.click("Remove the inquiry")
  expect tab.address() == "/inquiries/11"
  expect tab.is_visible("A supervisor refused a match here, so only a supervisor can remove it.")

  tab.type("Working as", "Supervisor")
  tab.click("Remove")
  tab.click("Remove the inquiry")
  expect tab.address() == "/inquiries"
}

test "a refusal in a save from before `refused_earlier` outlasts its match too" {
  tab = open_tab("/")
  match_the_unnamed_man(tab)
  tab.type("Working as", "Supervisor")
  tab.click("Refuse, and share nothing")
  saved = tab.stored(:local, "desk") else panic("the refusal was saved")
  older = saved.replace(`"refused_earlier":[],`, "")
  expect older != saved and not older.contains("refused_earlier")
  tab.store(:local, "desk", older)
  tab.reload()
  tab.click("Undo match")
  tab.click("Undo and reopen")
  tab.click("Remove")
  tab.click("Remove the inquiry")
  expect tab.address() == "/inquiries/11"
}

test "a refusal about the wrong person doesn't hold up the right one" {
  tab = open_tab("/")
  refuse_and_undo(tab)
  tab.type("Compare with anyone else on the register", "A-109")
  tab.press("enter")
  tab.click("Confirm match")
  tab.click("Yes, it's them")
  expect tab.texts(css("main .stage")) == ["Needs consent"]
}
