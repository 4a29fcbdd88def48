import test_tabs { BrowserTab, css, open_tab }
import ../desk_work {
  approve, confirm, correct, has_no_news, history, offers, record, refuse, slip, stage,
  take_inquiry, transfer, undo, warning, yes,
}

with test_tabs

test "confirming opens the consent step, and the answer makes the slip" {
  tab = open_tab("/inquiries/1")
  confirm(tab)
  expect tab.is_disabled("Record their answer")
  expect tab.texts(css(".consent blockquote")) == [
    "“Samira Haddad, who says that they're your sister, is asking about you. What may we tell them? It's fine to say no.”",
  ]
  tab.click(yes)
  tab.click("I love you.")
  tab.click("I am well.")
  expect not tab.screen().contains("Hillcrest")

  tab.click("Record their answer")
  expect tab.texts(css(".slip .headline")) == ["Yusuf Hadad is safe."]
  expect slip(tab).contains("at Hillcrest School, 14 Beacon Road")
  expect tab.texts(css(".slip blockquote")) == ["“I am well. I love you.”"]

  tab.click("Withdraw answer")
  expect not tab.screen().contains("Hillcrest") and tab.is_disabled("Record their answer")
  record(tab, "Say only that I'm safe")
  expect slip(tab).contains("is safe.") and not tab.screen().contains("Hillcrest")
}

test "a no leaves the slip as it was, even if a message had been ticked" {
  tab = open_tab("/inquiries/6")
  before = slip(tab)
  tab.click("Show which shelter to call")
  expect tab.is_visible("Call Upland Library")
  tab.click("Say only that I'm safe")
  tab.click("I am well.")
  record(tab, "Say nothing")
  expect tab.is_visible("They asked that nothing be shared")
  expect slip(tab) == before

  tab.click("Mark as handed over")
  expect history(tab)[..2] == ["Slip handed over, with no news", "Asked that nothing be shared"]
}

test "after a transfer, the new shelter takes a new yes" {
  tab = open_tab("/inquiries/7")
  expect tab.is_visible("They have moved since they agreed")
  expect not tab.screen().contains("Ridge Field Clinic")
  record(tab, yes)
  expect slip(tab).contains("Ridge Field Clinic")
}

test "a transfer clears an answer that was ticked but not recorded" {
  tab = open_tab("/inquiries/6")
  tab.click(yes)
  transfer(open_tab("/"), 107, "Northgate Arena")
  expect tab.is_disabled("Record their answer")
}

test "in a child's case, a supervisor both approves and asks" {
  tab = open_tab("/inquiries/9")
  expect tab.is_visible("The register gives their age as 9.")
  expect not tab.is_visible("Approve") and not tab.is_visible("Record their answer")

  tab.type("Working as", "Supervisor")
  expect tab.is_disabled("Approve") and not tab.is_visible("Record their answer")
  tab.click("I have checked who the inquirer is, and that contact is safe for the child")
  tab.click("Approve")
  tab.type("Working as", "Volunteer")
  expect tab.is_visible("In a child's case, a supervisor asks for the consent too.")

  tab.type("Working as", "Supervisor")
  record(tab, yes)
  expect slip(tab).contains("Northgate Arena")

  expect tab.texts(css(".history small")).map(text => "{text.cut(' ').0}")
    == ["Supervisor", "Supervisor", "Volunteer", "Volunteer"]

  tab.click("Refuse, and share nothing")
  expect slip(tab).contains("We have no news") and not tab.is_visible("Record their answer")
}

test "a child who asks for an adult goes to a supervisor too" {
  tab = open_tab("/inquiries/4")
  tab.click("Correct")
  tab.click("The inquirer is under 18")
  tab.click("Save")
  confirm(tab)
  expect stage(tab) == "With supervisor"
  expect tab.is_visible("The inquirer is under 18.")
}

// Takes a new inquiry, with no relation and a new phone number, and confirms the first suggestion.
fn ask_again(tab: BrowserTab, inquirer: Str, given_name: Str, family_name: Str) {
  take_inquiry(tab, inquirer, given_name, family_name, "", contact: "555-0199")
  confirm(tab)
}

const no_news_of_elena = "We have no news of Elena Kowalska that we can pass on."

test "a later no stops the earlier slip, and undoing its match brings nothing back" {
  earlier = open_tab("/inquiries/5")
  later = open_tab("/")
  ask_again(later, "Marta Kowalska", "Elena", "Kowalska")
  record(later, "Say nothing")
  expect earlier.is_visible(no_news_of_elena)
  earlier.click("Copy")
  expect earlier.copied()?.lines().get(1) == no_news_of_elena
  expect stage(earlier) == "Needs consent"
  expect earlier.is_visible("The last slip that Marta Kowalska was given is out of date.")
  expect history(earlier)[0] == "Answer withdrawn, because of Q-012"

  undo(later)
  earlier.reload()
  expect earlier.is_visible(no_news_of_elena)
}

test "an answer that shares less withdraws a repeat's, and a new yes isn't passed on" {
  tab = open_tab("/")
  ask_again(tab, "marta  KOWALSKA", "Elena", "Kowalska")
  record(tab, "Say only that I'm safe")
  (said, noted) = (slip(tab), history(tab))
  expect said.contains("Elena Kowalska is safe.") and not said.contains("Upland Library")

  tab.visit("/inquiries/5")
  expect tab.is_visible(no_news_of_elena)
  record(tab, yes)
  expect slip(tab).contains("Upland Library")
  tab.visit("/inquiries/12")
  expect slip(tab) == said and history(tab) == noted
}

test "a repeat needs a yes of its own, and a withdrawal takes back both" {
  earlier = open_tab("/inquiries/5")
  later = open_tab("/")
  ask_again(later, "Marta Kowalska", "Elena", "Kowalska")
  expect later.is_visible(no_news_of_elena) and slip(earlier).contains("Upland Library")
  record(later, yes)
  for tab in [earlier, later] { expect slip(tab).contains("Upland Library") }

  earlier.click("Withdraw answer")
  for tab in [earlier, later] { expect tab.is_visible(no_news_of_elena) }
  expect history(earlier)[0] == "Answer withdrawn"
  expect history(later)[0] == "Answer withdrawn, because of Q-005"
}

test "a no to someone else, even with a like name, leaves a slip alone" {
  tab = open_tab("/inquiries/5")
  noted = history(tab)
  tab.visit("/inquiries/6")
  record(tab, "Say nothing")
  ask_again(tab, "Marta Kowalski", "Elena", "Kowalska")
  record(tab, "Say nothing")
  tab.visit("/inquiries/5")
  expect slip(tab).contains("Upland Library")
  expect stage(tab) == "Answered" and history(tab) == noted
}

test "refusing a repeat about a child sends the approved case back to the supervisor" {
  earlier = open_tab("/inquiries/9")
  approve(earlier)
  earlier.type("Working as", "Supervisor")
  record(earlier, yes)

  later = open_tab("/")
  ask_again(later, "Rosa Garcia Lopez", "Mateo", "García")
  refuse(later)
  expect earlier.is_visible("We have no news of Matteo García López that we can pass on.")
  expect earlier.is_visible("A supervisor approved this match")
  expect stage(earlier) == "With supervisor" and earlier.is_visible("Record their answer")
  earlier.type("Working as", "Volunteer")
  expect not earlier.is_visible("Record their answer")
}

const no_place = "They have agreed to our telling you this. We can't tell you where they are."

test "moving back to a shelter doesn't revive the yes that was given there" {
  tab = open_tab("/inquiries/7")
  transfer(open_tab("/"), 108, "St Brendan's Hall")
  expect tab.texts(css(".slip > *"))[2..6]
    == ["Peggy Doyle is safe.", no_place, warning, "“I am well. Please don't worry.”"]
  expect stage(tab) == "Needs consent" and not tab.is_visible("Ask again after a move: done.")

  record(tab, yes)
  expect slip(tab).contains("St Brendan's Hall")
  expect tab.is_visible("Ask again after a move: done.")
}

test "a quick move there and back takes a new yes too" {
  tab = open_tab("/inquiries/1")
  confirm(tab)
  record(tab, yes)
  other = open_tab("/")
  for shelter in ["Northgate Arena", "Hillcrest School"] { transfer(other, 101, shelter) }
  expect tab.is_visible("Yusuf Hadad is safe.") and tab.is_visible(no_place)
  record(tab, yes)
  expect slip(tab).contains("Hillcrest School")
}

test "an answer that was ticked is cleared by a move there and back that's heard of at once" {
  elsewhere = open_tab("/", browser: "elsewhere")
  for shelter in ["Northgate Arena", "Upland Library"] { transfer(elsewhere, 107, shelter) }
  tab = open_tab("/inquiries/6")
  tab.click(yes)
  tab.store(:local, "desk", elsewhere.stored(:local, "desk"))
  expect tab.is_disabled("Record their answer")
}

fn set_elenas_age(years: Str) {
  tab = open_tab("/arrivals/107")
  tab.type("Working as", "Supervisor")
  correct(tab, "Age", years)
  tab.close()
}

test "a yes can be taken back while it waits for a supervisor, and then stays withdrawn" {
  tab = open_tab("/inquiries/5")
  set_elenas_age("")
  expect stage(tab) == "With supervisor" and tab.is_visible(no_news_of_elena)
  expect tab.has_text(css(".answer"), "This answer is on hold")
  tab.click("Withdraw answer")
  set_elenas_age("36")
  expect stage(tab) == "Needs consent" and tab.is_visible(no_news_of_elena)
}

// What has happened to the person since they answered.
type Since = nothing | moved | age_blanked | found_to_be_a_child

test "whatever has happened since an answer, a volunteer can withdraw it" {
  choice = each(yes, "Say only that I'm safe", "Say nothing")
  since = Since.all[each(0..Since.all.size)]
  was_approved = each(false, true)
  tab = open_tab("/inquiries/6")
  if was_approved {
    set_elenas_age("")
    approve(tab)
    set_elenas_age("36")
  }

  record(tab, choice)
  match since {
    :nothing => {}
    :moved => transfer(open_tab("/"), 107, "Northgate Arena")
    :age_blanked => set_elenas_age("")
    :found_to_be_a_child => set_elenas_age("16")
  }

  tab.click("Withdraw answer")
  set_elenas_age("36")
  expect history(tab)[0] == "Answer withdrawn" and stage(tab) == "Needs consent"
  expect slip(tab).contains("We have no news")
}

test "a no reaches a repeat whose inquirer's name has another kind of apostrophe" {
  (earlier, later) = (open_tab("/"), open_tab("/"))
  ask_again(earlier, "\u{2bf}Ali Nasser", "Elena", "Kowalska")
  record(earlier, yes)
  ask_again(later, "'Ali Nasser", "Elena", "Kowalska")
  record(later, "Say nothing")
  expect earlier.is_visible(no_news_of_elena)
}

test "two inquirers called Unknown are the same for a no, but not for a lead" {
  set_time_limit(120s)
  tab = open_tab("/")
  take_inquiry(tab, "Unknown", "Priya", "Raman", "33")
  confirm(tab)
  record(tab, yes)
  take_inquiry(tab, "Unknown", "Leo", "Raman", "2")
  expect stage(tab) == "Still searching"

  take_inquiry(tab, "unknown", "Priya", "Raman", "33")
  confirm(tab)
  record(tab, "Say nothing")
  expect history(tab, 12)[0] == "Answer withdrawn, because of Q-014" and has_no_news(tab)

  take_inquiry(tab, "Jo Hale", "Priya", "Raman", "33")
  confirm(tab)
  take_inquiry(tab, "Jo Hale", "Leo", "Raman", "2")
  expect offers(tab) == ["Arun Raman Faint"]
}
