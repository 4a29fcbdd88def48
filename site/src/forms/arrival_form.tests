import test_tabs { BrowserTab, css, open_tab }
import ../desk_work {
  changed_meanwhile, confirm, correct, for_a_supervisor, history, names_the_library, pick, stage,
  undo,
}

with test_tabs

const question = "Is A-107 still the same person?"
const same_person = "Yes, the same person"
const go_back = "No, go back"

fn rename(tab: BrowserTab, given_name: Str, family_name: Str) {
  tab.click("Correct")
  tab.type("Given name", given_name)
  tab.type("Family name", family_name)
  tab.click("Save")
}

test "a matched person's new name takes a yes, which keeps their cases and goes in each History" {
  set_time_limit(120s)
  tab = open_tab("/arrivals/107")
  rename(tab, "Nadia", "Petrov")
  expect tab.is_visible(question)
  expect tab.screen().contains(
    "This changes the name from Elena Kowalska to Nadia Petrov, on a record that's matched to Q-005 and Q-006."
  )
  tab.click(go_back)
  expect tab.value("Given name") == "Nadia" and tab.value("Family name") == "Petrov"
  expect tab.stored(:local, "desk") is none

  tab.type("Given name", "Helena")
  tab.type("Family name", "Kowalska")
  tab.click("Save")
  tab.click(same_person)
  expect tab.texts(css("h1")) == ["Helena Kowalska"] and not tab.is_visible("Save")
  tab.visit("/inquiries/5")
  expect names_the_library(tab) and stage(tab) == "Answered"
  expect history(tab)[0] == "Name corrected from Elena Kowalska to Helena Kowalska"
  tab.visit("/inquiries/6")
  expect stage(tab) == "Needs consent"
  expect history(tab) == [
    "Name corrected from Elena Kowalska to Helena Kowalska",
    "Confirmed Elena Kowalska",
    "Inquiry taken",
  ]
}

test "other corrections ask nothing, and change no History" {
  case = open_tab("/inquiries/5")
  noted = history(case)
  tab = open_tab("/arrivals/107")
  tab.click("Correct")
  tab.type("Family name", "KOWALSKA")
  tab.type("Description", "Red scarf")
  tab.click("Save")
  expect tab.texts(css("h1")) == ["Elena KOWALSKA"] and tab.is_visible("Red scarf")
  tab.visit("/arrivals/106")
  rename(tab, "Wen", "Zhao")
  expect tab.texts(css("h1")) == ["Wen Zhao"]
  expect history(case) == noted
}

test "a correction that's going to be turned away asks nothing" {
  tab = open_tab("/arrivals/111")
  tab.click("Correct")
  tab.type("Given name", "Marco")
  tab.type("Age", "30")
  tab.click("Save")
  expect tab.is_visible(for_a_supervisor) and not tab.is_visible(same_person)
  expect tab.stored(:local, "desk") is none
}

test "Escape is a no, which leaves the form as it was typed" {
  tab = open_tab("/arrivals/107")
  rename(tab, "Nadia", "Petrov")
  tab.press("escape")
  expect not tab.is_visible(question) and tab.value("Given name") == "Nadia"
  expect tab.stored(:local, "desk") is none
}

test "a yes doesn't overwrite what another tab has corrected since the question" {
  tab = open_tab("/arrivals/107")
  rename(tab, "Nadia", "Petrov")
  correct(open_tab("/arrivals/107"), "Age", "16")
  tab.click(same_person)
  expect tab.is_visible(changed_meanwhile)
  tab.click("Cancel")
  expect tab.texts(css("h1")) == ["Elena Kowalska"]
}

test "a match that another tab has made unheard has to be asked about too" {
  set_time_limit(120s)
  (number, matched) = each((106, "Q-011"), (107, "Q-005 and Q-006 and Q-011"))
  elsewhere = open_tab("/inquiries/11", browser: "elsewhere")
  pick(elsewhere, "A-{number}")
  confirm(elsewhere)

  tab = open_tab("/arrivals/{number}")
  tab.store(:local, "desk", elsewhere.stored(:local, "desk"), is_heard: false)
  rename(tab, "Nadia", "Petrov")
  if number == 107 { tab.click(same_person) }
  expect tab.is_visible(changed_meanwhile)
  expect tab.stored(:local, "desk") == elsewhere.stored(:local, "desk")
  tab.click("Save")
  expect tab.screen().contains("matched to {matched}.")
}

// Each kind of edit to one of a person's two names, and whether it makes another name.
table Edit    | is_another: Bool {
  capitals    | false
  accent      | false
  punctuation | false
  letter      | true
  blank       | true
}

fn Edit.applied_to(self, name: Str) -> Text {
  match self {
    :capitals => name.upper_ascii()
    :accent => name.replace("a", "á")
    :punctuation => name.replace("l", "l'- ")
    :letter => name + "h"
    :blank => ""
  }
}

test "just a matched person's different name asks and is noted, and no entry is ever rewritten" {
  set_time_limit(5m)
  change = Edit.all[each(0..Edit.all.size)]
  (given_name, family_name) =
    each((change.applied_to("Elena"), "Kowalska"), ("Elena", change.applied_to("Kowalska")))

  // Q-005 stays matched to her, and Q-006 no longer is.
  (matched, undone) = (open_tab("/inquiries/5"), open_tab("/inquiries/6"))
  undo(undone)
  undone.click("Not this person")
  var noted = history(matched)
  noted_on_undone = history(undone)

  // Changing it back fills in a name that was blanked.
  tab = open_tab("/arrivals/107")
  for (given, family) in [(given_name, family_name), ("Elena", "Kowalska")] {
    (was, now) = (tab.texts(css("h1"))[0], "{given} {family}".trim())
    rename(tab, given, family)
    expect tab.is_visible(question) == change.is_another
    if change.is_another {
      tab.click(same_person)
      noted.insert(0, "Name corrected from {was} to {now}")
    }

    expect tab.texts(css("h1")) == [now]
    expect history(matched) == noted and history(undone) == noted_on_undone
  }
}
