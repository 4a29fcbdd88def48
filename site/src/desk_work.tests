// One helper for each step that the page's tests take at the desk, and for reading a case back. A
// test clicks through a step by hand only if those clicks are what it's about.
import test_tabs { BrowserTab, css }

pub const for_a_supervisor = "This is a child's case, so only a supervisor can do that."
pub const changed_meanwhile = "That record has changed since you began. Please look at it again."
pub const warning = "Don't rely on the address on your earlier slip."
pub const yes = "Say that I'm safe, and where"

// The first arrival after the practice cases is A-120.
pub fn register_arrival(
  tab: BrowserTab,
  given_name: Str,
  family_name: Str,
  age: Str,
  shelter: Str = "Upland Library",
) {
  tab.visit("/arrivals")
  tab.click("Register an arrival")
  tab.type("Given name", given_name)
  tab.type("Family name", family_name)
  tab.type("Age", age)
  tab.type("Shelter", shelter)
  tab.click("Register")
}

// The first inquiry after the practice cases is Q-012. This leaves a volunteer at its screen.
pub fn take_inquiry(
  tab: BrowserTab,
  inquirer: Str,
  given_name: Str,
  family_name: Str,
  age: Str,
  contact: Str = "",
) {
  tab.visit("/inquiries")
  tab.click("Take an inquiry")
  tab.type("Inquirer's name", inquirer)
  if not contact.is_empty() { tab.type("How to reach them", contact) }
  tab.type("Given name", given_name)
  tab.type("Family name", family_name)
  tab.type("Age", age)
  tab.click("Look for matches")
}

pub fn ask_for_ivy(tab: BrowserTab, inquirer: Str, age: Str = "") {
  take_inquiry(tab, inquirer, "Ivy", "Marsh", age)
  confirm(tab)
}

// Compares the inquiry on the screen with someone who needn't have been suggested.
pub fn pick(tab: BrowserTab, name_or_number: Str) {
  tab.type("Compare with anyone else on the register", name_or_number)
  tab.press("enter")
}

pub fn confirm(tab: BrowserTab) {
  tab.click("Confirm match")
  tab.click("Yes, it's them")
}

pub fn undo(tab: BrowserTab) {
  tab.click("Undo match")
  tab.click("Undo and reopen")
}

// A supervisor does each of these two, and then leaves a volunteer at the desk.
pub fn approve(tab: BrowserTab) {
  tab.type("Working as", "Supervisor")
  tab.click("I have checked who the inquirer is, and that contact is safe for the child")
  tab.click("Approve")
  tab.type("Working as", "Volunteer")
}

pub fn refuse(tab: BrowserTab) {
  tab.type("Working as", "Supervisor")
  tab.click("Refuse, and share nothing")
  tab.type("Working as", "Volunteer")
}

pub fn correct(tab: BrowserTab, field: Str, text: Str) {
  tab.click("Correct")
  tab.type(field, text)
  tab.click("Save")
}

pub fn remove_record(tab: BrowserTab) {
  tab.click("Remove")
  tab.click("Remove the record")
}

pub fn remove_inquiry(tab: BrowserTab) {
  tab.click("Remove")
  tab.click("Remove the inquiry")
}

pub fn link(tab: BrowserTab, name: Str) {
  tab.type("Link someone already registered", name)
  tab.press("enter")
}

pub fn start_over(tab: BrowserTab, choice: Str) {
  tab.click("Start over")
  tab.click(choice)
  tab.click("Erase and start over")
}

pub fn record(tab: BrowserTab, answer: Str) {
  tab.click(answer)
  tab.click("Record their answer")
}

pub fn transfer(tab: BrowserTab, number: Int, shelter: Str) {
  tab.visit("/arrivals/{number}")
  tab.click("Transfer")
  tab.type("Moving to", shelter)
  tab.click("Record transfer")
}

// Each of these three reads the case on the screen, or first goes to the one with this number.
pub fn slip(tab: BrowserTab, number: Int? = none) -> Text {
  read_case(tab, number, ".slip").join("")
}

pub fn history(tab: BrowserTab, number: Int? = none) -> List<Text> {
  read_case(tab, number, ".history li > span")
}

pub fn offers(tab: BrowserTab, number: Int? = none) -> List<Text> {
  read_case(tab, number, "[role=tab]")
}

fn read_case(tab: BrowserTab, number: Int?, selector: Str) -> List<Text> {
  if number is some(it) { tab.visit("/inquiries/{it}") }
  tab.texts(css(selector))
}

pub fn stage(tab: BrowserTab) -> Text { tab.texts(css("main .stage")).join("") }

pub fn has_no_news(tab: BrowserTab) -> Bool { tab.has_text(css(".slip"), "We have no news") }

// Reads the screen, and checks that the copied text agrees.
pub fn is_warned(tab: BrowserTab, number: Int) -> Bool {
  is_shown = slip(tab, number).contains(warning)
  tab.click("Copy")
  expect tab.copied()?.contains(warning) == is_shown
  is_shown
}

pub fn names_the_library(tab: BrowserTab) -> Bool { tab.has_text(css(".slip"), "Upland Library") }

// She is A-120, and may be Elena Kowalska (A-107).
pub fn register_helena(tab: BrowserTab) {
  register_arrival(tab, "Helena", "Kowalska", "36", shelter: "Northgate Arena")
}

pub fn listed_pairs(tab: BrowserTab, screen: Str = "/arrivals") -> List<Text> {
  tab.visit(screen)
  tab.texts(css(".duplicates a"))
}

// Picks the pair by hand, from the first one's record.
pub fn compare(tab: BrowserTab, number: Int, other: Int) {
  tab.visit("/arrivals/{number}")
  tab.type("Compare with another record", "A-{other}")
  tab.press("enter")
}
