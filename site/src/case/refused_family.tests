// What a supervisor's refusal does to that inquirer's search for the rest of the family.
import test_tabs { BrowserTab, css, open_tab }
import ../desk_work {
  approve, confirm, link, offers, pick, record, refuse, remove_inquiry, stage, take_inquiry, undo,
  yes,
}

with test_tabs

const about_arun = "A supervisor refused this inquirer on Q-012, about Arun Raman. Speak to a supervisor before sharing anything."

fn ask_for_arun(tab: BrowserTab, inquirer: Str) {
  take_inquiry(tab, inquirer, "Arun", "Raman", "2")
  confirm(tab)
}

fn ask_for_priya(tab: BrowserTab, inquirer: Str) {
  take_inquiry(tab, inquirer, "Priya", "Raman", "33")
  confirm(tab)
}

// This leaves a volunteer at Q-012.
fn open_with_carl_refused() -> BrowserTab {
  tab = open_tab("/")
  ask_for_arun(tab, "Carl Moss")
  refuse(tab)
  tab
}

test "the parent's case tells staff of the refusal about the child, and her slip doesn't" {
  set_time_limit(120s)
  tab = open_with_carl_refused()
  ask_for_priya(tab, "Carl Moss")
  expect stage(tab) == "Needs consent" and tab.is_visible(about_arun)
  expect tab.screen().contains("{about_arun}\nAsk Priya Raman for consent")
  expect tab.texts(css(".finding")) == ["Carl Moss is looking for Arun Raman Refused"]

  record(tab, yes)
  expect stage(tab) == "Slip ready" and tab.is_visible(about_arun)
  news: List<Text> = [
    "Priya Raman is safe.",
    "They have agreed to our telling you that they are at Hillcrest School, 14 Beacon Road, by the gym entrance.",
  ]
  paper = ["Family Reunification Desk Q-013", "For Carl Moss"]
    + news
    + ["Practice slip. The people and places are invented."]
  expect tab.texts(css(".slip > *")) == paper
  tab.click("Copy")
  expect tab.copied() == "For Carl Moss (Q-013)\n{news.join("\n")}"
  tab.set_printing(true)
  expect tab.screen().lines().map(line => "{line}") == ["at /inquiries/13"] + paper
  tab.set_printing(false)

  tab.visit("/inquiries/12")
  undo(tab)
  tab.visit("/inquiries/13")
  expect tab.is_visible(about_arun)
  ask_for_priya(tab, "Jo Hale")
  expect not tab.is_visible(about_arun)

  tab.visit("/inquiries/12")
  tab.type("Working as", "Supervisor")
  remove_inquiry(tab)
  tab.visit("/inquiries/13")
  expect stage(tab) == "Slip ready" and not tab.is_visible(about_arun)
}

// What may come after a refusal, whether it stands then, and what a recheck says beside each of
// that inquirer's inquiries for the person.
table Sequel          | stands: Bool | findings: List<Text> {
  nothing             | true         | ["Refused"]
  undone              | true         | ["Refused"]
  remade              | true         | ["Refused"]
  asked_again         | true         | ["Refused", "Refused"]
  approved_elsewhere  | true         | ["Refused", "Already confirmed"]
  approved            | false        | ["Already confirmed"]
  remade_and_approved | false        | ["Already confirmed"]
  removed             | false        | []
}

fn refusal_notices(tab: BrowserTab) -> List<Text> { tab.texts(css(".family-refusal")) }

test "staff are told of a refusal in the family for just as long as it stands" {
  set_time_limit(120s)
  sequel = Sequel.all[each(0..Sequel.all.size)]
  tab = open_with_carl_refused()
  if sequel is :undone | :remade | :remade_and_approved | :removed { undo(tab) }
  if sequel is :remade | :remade_and_approved { confirm(tab) }
  if sequel is :asked_again | :approved_elsewhere { ask_for_arun(tab, "Carl Moss") }
  if sequel is :approved_elsewhere | :approved | :remade_and_approved { approve(tab) }
  if sequel == :removed {
    tab.type("Working as", "Supervisor")
    remove_inquiry(tab)
  }

  // The refusal is about Arun, so his own cases leave it to the supervisor's step.
  expect refusal_notices(tab).is_empty()
  for (inquirer, is_carl) in [("carl MOSS", true), ("Carl Ross", false)] {
    ask_for_priya(tab, inquirer)
    expect refusal_notices(tab) == if sequel.stands and is_carl { [about_arun] } else { [] }
    expect tab.texts(css(".finding .badge")) == sequel.findings and stage(tab) == "Needs consent"
  }
}

test "each refusal shows on every match in the family, however old, and on none outside it" {
  set_time_limit(120s)
  tab = open_with_carl_refused()
  undo(tab)
  pick(tab, "Priya")
  confirm(tab)
  expect refusal_notices(tab) == [about_arun]

  take_inquiry(tab, "Carl Moss", "Mateo", "García", "9")
  confirm(tab)
  refuse(tab)
  expect refusal_notices(tab).is_empty()
  tab.visit("/inquiries/12")
  expect refusal_notices(tab) == [about_arun]

  tab.visit("/arrivals/111")
  link(tab, "Priya")
  tab.visit("/inquiries/13")
  expect refusal_notices(tab) == [about_arun]
  tab.visit("/inquiries/12")
  expect refusal_notices(tab) == [
    "A supervisor refused this inquirer on Q-013, about Mateo García. Speak to a supervisor before sharing anything.",
    about_arun,
  ]
}

test "a refused match that's made again is no lead to the parent, until a supervisor approves it" {
  set_time_limit(120s)
  tab = open_with_carl_refused()
  take_inquiry(tab, "Carl Moss", "Meera", "Raman", "33")
  expect stage(tab) == "Still searching"
  number = each(12, 14)
  if number == 12 {
    tab.visit("/inquiries/12")
    undo(tab)
    confirm(tab)
  } else {
    ask_for_arun(tab, "Carl Moss")
  }

  expect tab.texts(css(".finding")) == ["No open inquiry fits them."]
  expect offers(tab, 13).is_empty() and stage(tab) == "Still searching"

  tab.visit("/inquiries/{number}")
  approve(tab)
  expect tab.texts(css(".finding")) == ["Carl Moss is looking for Meera Raman New lead"]
  expect offers(tab, 13) == ["Priya Raman Faint"] and stage(tab) == "Match to review"
}

test "unlinking the child takes the notice away, though not the refusal, and linking brings it back" {
  set_time_limit(120s)
  tab = open_with_carl_refused()
  ask_for_priya(tab, "Carl Moss")
  expect refusal_notices(tab) == [about_arun]
  tab.visit("/arrivals/115")
  tab.click("Unlink Arun Raman")
  tab.visit("/inquiries/13")
  expect stage(tab) == "Needs consent" and not tab.screen().contains("refused")
  tab.visit("/inquiries/12")
  expect tab.is_visible("A supervisor refused to share anything")

  tab.visit("/arrivals/115")
  link(tab, "Arun")
  tab.visit("/inquiries/13")
  expect refusal_notices(tab) == [about_arun] and tab.texts(css(".finding .badge")) == ["Refused"]
}
