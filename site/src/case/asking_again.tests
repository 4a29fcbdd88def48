// What a supervisor's refusal does to the same inquirer's other matches with that arrival.
import test_tabs { BrowserTab, css, open_tab }
import ../desk_work {
  approve, ask_for_ivy, changed_meanwhile, correct, for_a_supervisor, has_no_news, history,
  names_the_library, record, refuse, register_arrival, remove_inquiry, remove_record, stage,
  take_inquiry, undo, yes,
}

with test_tabs

fn open_with_ivy() -> BrowserTab {
  tab = open_tab("/")
  register_arrival(tab, "Ivy", "Marsh", "23")
  tab
}

fn refuse_carl(tab: BrowserTab) {
  ask_for_ivy(tab, "Carl Moss", age: "17")
  refuse(tab)
}

const refused_on_12 = "A supervisor refused this inquirer on Q-012."

test "a refused inquirer who asks again needs a supervisor, to approve and to hear the answer" {
  set_time_limit(120s)
  tab = open_with_ivy()
  refuse_carl(tab)
  take_inquiry(tab, "carl MOSS", "Ivy", "Marsh", "")
  tab.click("Confirm match")
  expect tab.has_text(css("dialog"), "This is a child's case, so it goes to a supervisor next.")
  tab.click("Yes, it's them")
  expect stage(tab) == "With supervisor" and has_no_news(tab) and tab.is_visible("Child's case")
  expect tab.texts(css(".review p:not(.muted)")) == [refused_on_12]
  tab.visit("/supervisor")
  expect tab.has_text(css(".deciding"), "Asked by carl MOSS")

  tab.visit("/inquiries/13")
  approve(tab)
  expect not tab.is_visible("Record their answer")
  tab.type("Working as", "Supervisor")
  record(tab, yes)
  expect names_the_library(tab)
  tab.visit("/inquiries/12")
  expect tab.is_visible("A supervisor refused to share anything") and has_no_news(tab)
  expect not tab.is_visible(refused_on_12)

  // The approval counts only where it was given, and the refusal is named besides the age.
  ask_for_ivy(tab, "Carl Moss", age: "16")
  expect tab.is_visible("This case goes to a supervisor")
  expect tab.texts(css(".review p:not(.muted)"))
    == ["The inquirer gave their age as 16.", refused_on_12]
}

test "a refusal spreads to that inquirer's earlier match, and nobody else's" {
  set_time_limit(120s)
  tab = open_with_ivy()
  ask_for_ivy(tab, "Carl Moss")
  record(tab, yes)
  refuse_carl(tab)
  tab.visit("/inquiries/12")
  expect stage(tab) == "With supervisor" and has_no_news(tab)
  expect tab.is_visible("A supervisor refused this inquirer on Q-013.")
  expect not tab.is_visible("Record their answer")

  ask_for_ivy(tab, "Jo Marsh")
  expect stage(tab) == "Needs consent" and not tab.is_visible("Child's case")
}

test "a refusal outlasts an undo, and a match that it has spread to outlasts the refusal" {
  set_time_limit(120s)
  tab = open_with_ivy()
  refuse_carl(tab)
  undo(tab)
  correct(tab, "How to reach them", "555-0101")
  correct(tab, "Inquirer's name", "Carl Ross")
  expect tab.is_visible(
    "A supervisor refused a match here, so only a supervisor can change who is asking."
  )
  tab.click("Cancel")
  expect tab.is_visible("Asked by Carl Moss · 555-0101")
  correct(tab, "Inquirer's name", "Carl MOSS")
  expect tab.is_visible("Asked by Carl MOSS · 555-0101")

  ask_for_ivy(tab, "Carl Moss")
  expect stage(tab) == "With supervisor"
  tab.visit("/inquiries/12")
  tab.type("Working as", "Supervisor")
  remove_inquiry(tab)
  tab.visit("/inquiries/13")
  tab.reload()
  expect stage(tab) == "With supervisor" and tab.is_visible(refused_on_12)
  ask_for_ivy(tab, "Carl Moss")
  expect stage(tab) == "Needs consent"
}

test "a refusal goes with the name that a supervisor corrects it to" {
  set_time_limit(120s)
  tab = open_with_ivy()
  refuse_carl(tab)
  undo(tab)
  ask_for_ivy(tab, "Carl Ross")
  record(tab, yes)
  tab.visit("/inquiries/12")
  tab.type("Working as", "Supervisor")
  correct(tab, "Inquirer's name", "Carl Ross")
  tab.visit("/inquiries/13")
  expect stage(tab) == "With supervisor" and has_no_news(tab) and tab.is_visible(refused_on_12)
}

test "a volunteer's answer is turned away if another tab has refused that inquirer unheard" {
  set_time_limit(120s)
  elsewhere = open_tab("/", browser: "elsewhere")
  register_arrival(elsewhere, "Ivy", "Marsh", "23")
  ask_for_ivy(elsewhere, "Carl Moss")
  tab = open_tab("/inquiries/12")
  tab.store(:local, "desk", elsewhere.stored(:local, "desk"))
  refuse_carl(elsewhere)
  tab.store(:local, "desk", elsewhere.stored(:local, "desk"), is_heard: false)
  record(tab, yes)
  expect tab.is_visible(for_a_supervisor) and has_no_news(tab)
}

const for_a_refusal =
  "A supervisor refused a match with this person, so only a supervisor can remove them."

test "only a supervisor removes someone about whom a refusal stands, and is told that it ends" {
  set_time_limit(120s)
  tab = open_with_ivy()
  refuse_carl(tab)
  undo(tab)
  tab.visit("/arrivals/120")
  remove_record(tab)
  expect tab.address() == "/arrivals/120" and tab.is_visible(for_a_refusal)
  tab.reload()
  expect tab.texts(css("h1")) == ["Ivy Marsh"]

  tab.visit("/arrivals/118")
  tab.click("Remove")
  expect not tab.has_text(css("dialog"), "refus")
  tab.click("Remove the record")
  expect tab.address() == "/arrivals"

  tab.visit("/arrivals/120")
  tab.type("Working as", "Supervisor")
  tab.click("Remove")
  expect tab.has_text(
    css("dialog"),
    "A supervisor refused a match with them on Q-012, and that refusal ends with the record.",
  )
  tab.click("Remove the record")
  tab.visit("/arrivals/120")
  expect tab.is_visible("Nobody on the register has this number")
}

test "a removal is turned away if a refusal has come since its dialog opened" {
  set_time_limit(120s)
  tab = open_with_ivy()
  tab.type("Working as", "Supervisor")
  tab.click("Remove")
  other = open_tab("/")
  refuse_carl(other)
  undo(other)
  tab.click("Remove the record")
  expect tab.address() == "/arrivals/120" and tab.is_visible(changed_meanwhile)
  remove_record(tab)
  expect tab.address() == "/arrivals"
}

test "the dialog names each refusal that ends with a record, and the History then names nobody" {
  set_time_limit(120s)
  tab = open_with_ivy()
  for inquirer in ["Carl Moss", "Jo Hale"] {
    ask_for_ivy(tab, inquirer, age: "17")
    refuse(tab)
    undo(tab)
  }

  tab.visit("/arrivals/120")
  tab.type("Working as", "Supervisor")
  tab.click("Remove")
  sentences = ["Q-012", "Q-013"].map(
    it => "A supervisor refused a match with them on {it}, and that refusal ends with the record."
  )
  expect tab.has_text(css("dialog"), sentences.join(" "))
  tab.click("Remove the record")
  expect history(tab, 12) == [
    "Undid the match with a record that was later removed",
    "Refused by a supervisor",
    "Confirmed a record that was later removed",
    "Inquiry taken",
  ]
}
