import test_tabs { css, open_tab }
import ./desk_work {
  changed_meanwhile, confirm, correct, for_a_supervisor, has_no_news, history, stage, start_over,
  undo, yes,
}

with test_tabs

// Lulu (A-103) is about 6, and Layla (Q-002) is 7.
test "removing a child's record or inquiry goes by this tab's latest choice of role" {
  for (address, accept, list) in [
    ("/arrivals/103", "Remove the record", "/arrivals"),
    ("/inquiries/2", "Remove the inquiry", "/inquiries"),
  ] {
    (tab, other) = (open_tab(address), open_tab(address))
    tab.type("Working as", "Supervisor")
    other.type("Working as", "Supervisor")
    tab.type("Working as", "Volunteer")
    tab.click("Remove")
    tab.click(accept)
    expect tab.is_visible(for_a_supervisor) and tab.address() == address

    other.click("Remove")
    other.click(accept)
    expect not other.is_visible(for_a_supervisor) and other.address() == list
    expect not tab.is_visible("Remove")
  }
}

test "only a supervisor corrects the child out of an inquiry, and the History says who did" {
  tab = open_tab("/inquiries/2")
  for role in ["Volunteer", "Supervisor"] {
    tab.type("Working as", role)
    correct(tab, "Age", "27")
    if role == "Volunteer" {
      expect tab.is_visible(for_a_supervisor)
      tab.click("Cancel")
    }
  }

  expect history(tab) == ["Details corrected", "Inquiry taken"]
  expect tab.texts(css(".history small"))[0].starts_with("Supervisor")
}

test "starting over leaves a volunteer at the desk" {
  tab = open_tab("/")
  for choice in ["Start with an empty register", "Restart the practice cases"] {
    tab.type("Working as", "Supervisor")
    start_over(tab, choice)
    expect tab.value("Working as") == "volunteer"
  }
}

test "a volunteer's answer is turned away if another tab has made it a child's case unheard" {
  elsewhere = open_tab("/arrivals/107", browser: "elsewhere")
  correct(elsewhere, "Age", "16")

  tab = open_tab("/inquiries/6")
  tab.click(yes)
  tab.store(:local, "desk", elsewhere.stored(:local, "desk"), is_heard: false)
  tab.click("Record their answer")
  expect tab.is_visible(for_a_supervisor)
  expect has_no_news(tab)
}

test "a form that was left open doesn't put back the age that another tab has corrected" {
  tab = open_tab("/arrivals/107")
  tab.type("Working as", "Supervisor")
  tab.click("Correct")
  tab.type("Description", "Red scarf")
  correct(open_tab("/arrivals/107"), "Age", "16")
  tab.click("Save")
  expect open_tab("/arrivals/107").texts(css(".facts dd"))[0] == "16"
  expect has_no_news(open_tab("/inquiries/5"))
  expect tab.is_visible(changed_meanwhile) and tab.value("Description") == "Red scarf"
}

test "a yes about Jun's father makes no match once the inquiry is Victor's" {
  tab = open_tab("/inquiries/4")
  tab.click("Confirm match")
  correct(open_tab("/inquiries/4"), "Inquirer's name", "Victor Brandt")
  tab.click("Yes, it's them")
  expect stage(tab) == "Match to review"
  expect tab.is_visible(changed_meanwhile)
}

// Every dialog that acts on what it showed of Chen Wei (A-104), or of the inquiry about him
// (Q-004).
table Asking      | address: Str    | opener: Str     | accept: Str          | shows: List<Text> {
  correct_arrival | "/arrivals/104" | "Correct"       | "Save"               | ["/arrivals/104"]
  remove_arrival  | "/arrivals/104" | "Remove"        | "Remove the record"  | ["/arrivals/104"]
  correct_inquiry | "/inquiries/4"  | "Correct"       | "Save"               | ["/inquiries/4"]
  remove_inquiry  | "/inquiries/4"  | "Remove"        | "Remove the inquiry" | ["/inquiries/4"]
  confirm         | "/inquiries/4"  | "Confirm match" | "Yes, it's them"     | ["/arrivals/104", "/inquiries/4"]
}

test "a dialog goes ahead just when nobody has corrected what it showed" {
  asking = Asking.all[each(0..Asking.all.size)]
  (address, field) = each(
    ("/arrivals/104", "Given name"),
    ("/inquiries/4", "Description"),
    ("/inquiries/4", "Inquirer's name"),
  )
  tab = open_tab(asking.address)
  tab.click(asking.opener)
  if asking.accept == "Save" { tab.type("Age", "68") }
  correct(open_tab(address), field, "Olga")
  before = tab.stored(:local, "desk")
  tab.click(asking.accept)
  is_stale = asking.shows.has(address)
  expect (tab.stored(:local, "desk") == before) == is_stale
  expect tab.is_visible(changed_meanwhile) == is_stale
}

test "a yes makes no match with someone whom another tab has just ruled out" {
  tab = open_tab("/inquiries/4")
  tab.click("Confirm match")
  open_tab("/inquiries/4").click("Not this person")
  tab.click("Yes, it's them")
  expect stage(tab) == "Match to review"
}

// A tab that was asleep hears of the undo, the correction and the new match all at once.
test "a tick that was made for one inquirer is cleared when the case becomes another's" {
  (address, working_as, tick, accept) = each(
    ("/inquiries/6", "Volunteer", yes, "Record their answer"),
    (
      "/inquiries/9",
      "Supervisor",
      "I have checked who the inquirer is, and that contact is safe for the child",
      "Approve",
    ),
  )
  elsewhere = open_tab(address, browser: "elsewhere")
  undo(elsewhere)
  correct(elsewhere, "Inquirer's name", "Olga Novak")
  confirm(elsewhere)

  tab = open_tab(address)
  tab.type("Working as", working_as)
  tab.click(tick)
  expect not tab.is_disabled(accept)
  tab.store(:local, "desk", elsewhere.stored(:local, "desk"))
  expect tab.is_disabled(accept)
}
