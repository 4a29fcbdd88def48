import test_tabs { BrowserTab, css, open_tab }
import ../desk_work {
  changed_meanwhile, compare, confirm, correct, for_a_supervisor, has_no_news, history, link,
  listed_pairs, names_the_library, pick, record, refuse, register_arrival, register_helena, slip,
  stage, take_inquiry, transfer, undo, warning, yes,
}
import ../old_saves/samples { before_duplicates }

with test_tabs

// Takes an inquiry for this name, and confirms the record with this number.
fn ask(tab: BrowserTab, inquirer: Str, name: Str, number: Int, age: Str = "") {
  (given, some(family)) = name.cut(' ') else panic("a name has two parts")
  take_inquiry(tab, inquirer, given, family, age)
  pick(tab, "A-{number}")
  confirm(tab)
}

fn begin(tab: BrowserTab, choices: [Str]) {
  for choice in choices { tab.click(choice) }
  tab.click("Merge")
}

fn merge(tab: BrowserTab, choices: [Str]) {
  begin(tab, choices)
  tab.click("Yes, merge them")
}

fn says_only_safe(tab: BrowserTab, number: Int) -> Bool {
  slip(tab, number).contains("We can't tell you where they are.")
}

test "a merged record has all that both had, and only a yes for the chosen shelter names it" {
  set_time_limit(120s)
  tab = open_tab("/")
  register_helena(tab)
  correct(tab, "Description", "Red scarf")
  link(tab, "Wei Chan")
  ask(tab, "Jo Marsh", "Helena Kowalska", 120)
  record(tab, yes)
  before = slip(tab, 12)
  tab.click("May be the same person as A-107")
  expect tab.texts(css(".merge legend")) == ["Name", "Present shelter"]
  merge(tab, ["Elena Kowalska", "Northgate Arena"])
  expect tab.address() == "/arrivals/107"

  tab.visit("/arrivals/120")
  expect tab.address() == "/arrivals/107"
  expect tab.texts(css("hgroup")) == ["Arrival A-107 Elena Kowalska Merged with A-120"]
  expect tab.texts(css(".facts dd")) == ["36", "Female", "Tannery Row", "Not known", "Red scarf"]
  expect tab.texts(css(".stays li")).map(it => it.cut_text(" From").0)
    == ["Northgate Arena", "Upland Library"]
  expect tab.texts(css(".relatives a")) == ["Wei Chan"]
  tab.visit("/shelters")
  expect tab.texts(css(".roster p"))[2..4] == ["5 people", "2 people"]
  expect tab.count(css("tbody .row-link")) == 4

  expect slip(tab, 12) == before and before.contains("Northgate Arena")
  expect says_only_safe(tab, 5) and stage(tab) == "Needs consent"
  merged = "Records A-107 and A-120 merged"
  expect history(tab, 5)[0] == merged and history(tab, 6)[0] == merged
  expect history(tab, 12) == [
    "Name corrected from Helena Kowalska to Elena Kowalska",
    merged,
    "Agreed to share their location",
    "Confirmed Helena Kowalska",
    "Inquiry taken",
  ]

  transfer(tab, 107, "Upland Library")
  expect says_only_safe(tab, 5) and says_only_safe(tab, 12)
  register_arrival(tab, "Ivy", "Marsh", "23")
  expect tab.address() == "/arrivals/121"
}

test "a merge doesn't bring back a yes from an earlier stay, or end one for the same shelter" {
  set_time_limit(120s)
  tab = open_tab("/")
  register_arrival(tab, "Peggy", "Doyle", "78", shelter: "St Brendan's Hall")
  compare(tab, 120, 108)
  merge(tab, ["Peggy Doyle", "St Brendan's Hall"])
  expect says_only_safe(tab, 7)

  register_arrival(tab, "Elena", "Kowalska", "36")
  compare(tab, 121, 107)
  expect tab.count(css(".merge legend")) == 0
  merge(tab, [])
  tab.visit("/inquiries/5")
  expect names_the_library(tab) and stage(tab) == "Answered"
}

test "a merge that takes the shelter off a slip adds the warning" {
  set_time_limit(120s)
  tab = open_tab("/")
  register_helena(tab)
  compare(tab, 120, 107)
  merge(tab, ["Elena Kowalska", "Northgate Arena"])
  tab.reload()
  expect says_only_safe(tab, 5) and tab.is_visible(warning)
  expect tab.is_visible("The last slip that Marta Kowalska was given is out of date.")
  is_asked = each(false, true)
  if is_asked { record(tab, yes) } else { transfer(tab, 107, "Hillcrest School") }
  expect slip(tab, 5).contains(warning) and slip(tab, 5).contains("Northgate Arena") == is_asked
}

test "a merge keeps a warning, even if it puts the person at the address on the last slip" {
  set_time_limit(120s)
  shelter = each("St Brendan's Hall", "Northgate Arena")
  tab = open_tab("/")
  register_arrival(tab, "Peggy", "Doyle", "78", shelter: shelter)
  compare(tab, 120, 108)
  merge(tab, ["Peggy Doyle", shelter])
  expect slip(tab, 7).contains(warning)
}

test "an earlier no or withdrawal reaches the inquiry that becomes its repeat" {
  set_time_limit(120s)
  is_withdrawal = each(false, true)
  tab = open_tab("/inquiries/6")
  record(tab, if is_withdrawal { yes } else { "Say nothing" })
  if is_withdrawal { tab.click("Withdraw answer") }
  register_helena(tab)
  ask(tab, "victor BRANDT", "Helena Kowalska", 120)
  record(tab, yes)
  compare(tab, 107, 120)
  merge(tab, ["Helena Kowalska", "Northgate Arena"])
  expect history(tab, 12)[0] == "Answer withdrawn, because of Q-006" and has_no_news(tab)
  tab.visit("/inquiries/6")
  expect tab.is_visible("They asked that nothing be shared") == not is_withdrawal
}

test "a refusal about one record takes a supervisor to merge, and then covers the other" {
  set_time_limit(120s)
  is_undone = each(false, true)
  tab = open_tab("/")
  register_arrival(tab, "Ivy", "Marsh", "23")
  register_arrival(tab, "Ivie", "Marsh", "23", shelter: "Northgate Arena")
  ask(tab, "Carl Moss", "Ivie Marsh", 121, age: "17")
  refuse(tab)
  if is_undone { undo(tab) }

  for inquirer in ["Carl Moss", "Jo Marsh"] {
    ask(tab, inquirer, "Ivy Marsh", 120)
    record(tab, yes)
  }

  pair = "Ivy Marsh (A-120) and Ivie Marsh (A-121)"
  for button in ["Merge", "Different people"] {
    expect listed_pairs(tab, screen: "/supervisor") == [pair]
    tab.click(pair)
    tab.click(button)
    expect tab.is_visible(for_a_supervisor) and not tab.is_visible("Yes, merge them")
  }

  tab.type("Working as", "Supervisor")
  merge(tab, ["Ivy Marsh", "Upland Library"])
  tab.visit("/inquiries/13")
  expect stage(tab) == "With supervisor"
    and has_no_news(tab)
    and not tab.is_visible("Withdraw answer")
  expect tab.is_visible("A supervisor refused this inquirer on Q-012.")
  expect slip(tab, 12).contains("We have no news") and slip(tab, 14).contains("Upland Library")
}

test "choosing an adult's age doesn't free an answer that was on hold" {
  set_time_limit(120s)
  tab = open_tab("/")
  register_arrival(tab, "Ivy", "Marsh", "23")
  ask(tab, "Jo Marsh", "Ivy Marsh", 120)
  record(tab, yes)
  tab.visit("/arrivals/120")
  correct(tab, "Age", "17")
  register_arrival(tab, "Ivy", "Marsh", "23")
  expect listed_pairs(tab).is_empty()

  compare(tab, 120, 121)
  begin(tab, ["23"])
  expect tab.is_visible(for_a_supervisor)
  tab.type("Working as", "Supervisor")
  merge(tab, [])
  expect history(tab, 12)[0] == "Answer withdrawn, because of the merge"
  expect stage(tab) == "Needs consent" and has_no_news(tab)
}

test "an inquiry rules out the merged person only if it had ruled out both" {
  set_time_limit(120s)
  ruled_out: List<Int> = each([104], [120], [104, 120])
  tab = open_tab("/")
  register_arrival(tab, "Wei", "Chen", "67", shelter: "Northgate Arena")
  expect listed_pairs(tab) == ["Chen Wei (A-104) and Wei Chen (A-120)"]
  for number in ruled_out {
    tab.visit("/inquiries/4")
    pick(tab, "A-{number}")
    tab.click("Not this person")
  }

  compare(tab, 104, 120)
  merge(tab, ["Chen Wei"])
  tab.visit("/inquiries/4")
  expect stage(tab) == "Match to review"
  expect tab.has_text(css("[role=tablist]"), "Chen Wei") == (ruled_out.size == 1)
  expect tab.texts(css(".ruled-out"))
    == if ruled_out.size == 1 { [] } else { ["Ruled out: Chen Wei (A-104) Reconsider"] }
}

test "a merge takes every choice and a yes, and is turned away after a transfer in another tab" {
  set_time_limit(120s)
  tab = open_tab("/")
  tab.store(:local, "desk", before_duplicates.utf8())
  compare(tab, 120, 107)
  begin(tab, ["Helena Kowalska"])
  expect tab.is_visible("Choose what to keep wherever the two records differ.")
  begin(tab, ["Northgate Arena"])
  expect tab.texts(css("dialog :is(h2, p)")) == [
    "Merge Elena Kowalska (A-107) and Helena Kowalska (A-120)?",
    "They become Helena Kowalska (A-107), at Northgate Arena. Matched inquiries: Q-005 from Marta Kowalska, Q-006 from Victor Brandt. This can't be undone.",
  ]
  tab.click("No, go back")
  expect tab.stored(:local, "desk") == before_duplicates.utf8()

  begin(tab, [])
  transfer(open_tab("/"), 120, "Hillcrest School")
  tab.click("Yes, merge them")
  expect tab.is_visible(changed_meanwhile) and not tab.is_checked("Hillcrest School")
  expect listed_pairs(tab).size == 1
}

test "when two tabs merge one pair at once, the later yes is turned away" {
  set_time_limit(120s)
  (tab, other) = (open_tab("/"), open_tab("/"))
  register_helena(tab)
  for it in [tab, other] { compare(it, 107, 120) }
  begin(tab, ["Elena Kowalska", "Upland Library"])
  merge(other, ["Helena Kowalska", "Northgate Arena"])
  saved = other.stored(:local, "desk")
  tab.click("Yes, merge them")
  expect tab.is_visible(changed_meanwhile)
  tab.click("See Helena Kowalska (A-107)")
  expect tab.stored(:local, "desk") == saved and tab.texts(css("h1")) == ["Helena Kowalska"]
}

test "a record whose two descriptions make a long one can still be corrected" {
  set_time_limit(120s)
  tab = open_tab("/")
  tab.resize(360, 740)
  register_helena(tab)
  for (number, letter) in [(107, "w"), (120, "m")] {
    tab.visit("/arrivals/{number}")
    correct(tab, "Description", letter.repeat(400))
  }

  compare(tab, 120, 107)
  expect not tab.overflows_horizontally(css("html"))
  merge(tab, ["Elena Kowalska", "Upland Library"])
  correct(tab, "Age", "37")
  expect tab.texts(css(".facts dd"))[0] == "37"
    and tab.texts(css(".facts dd"))[4].char_count() == 803
  tab.click("Correct")
  tab.press_in("Description", "backspace")
  tab.click("Save")
  expect not tab.is_visible("Save")
}

test "of two new repeats, the one that shares least is named as the cause, though it came first" {
  set_time_limit(120s)
  tab = open_tab("/")
  register_helena(tab)
  ask(tab, "Jo Marsh", "Helena Kowalska", 120)
  record(tab, yes)
  for _ in 0..2 { ask(tab, "Jo Marsh", "Elena Kowalska", 107) }
  record(tab, "Say nothing")
  tab.visit("/inquiries/13")
  record(tab, "Say only that I'm safe")
  compare(tab, 120, 107)
  merge(tab, ["Elena Kowalska", "Northgate Arena"])
  expect history(tab, 12)[0] == "Answer withdrawn, because of Q-014"
  expect stage(tab) == "Needs consent" and has_no_news(tab)
  expect says_only_safe(tab, 13)
}

test "two records that agree take only a yes, and their comparison then says that they're one" {
  set_time_limit(120s)
  tab = open_tab("/")
  for _ in 0..2 { register_arrival(tab, "Ivy", "Marsh", "23") }
  compare(tab, 120, 121)
  address = tab.address()
  expect tab.texts(css(".merge p"))[0].ends_with("There's nothing to choose.")
  begin(tab, [])
  expect tab.is_visible(
    "They become Ivy Marsh (A-120), at Upland Library. No inquiry is matched to either. This can't be undone."
  )
  tab.click("Yes, merge them")
  tab.visit(address)
  expect tab.is_visible("These are one record")
}
