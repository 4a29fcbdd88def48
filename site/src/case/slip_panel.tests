import test_tabs { BrowserTab, css, open_tab, role }
import ../desk_work { history, stage, transfer, warning }

with test_tabs

test "two people ask about Elena, and only the one she agreed to is told" {
  tab = open_tab("/inquiries/5")
  expect tab.texts(css(".slip > *"))[..5] == [
    "Family Reunification Desk Q-005",
    "For Marta Kowalska",
    "Elena Kowalska is safe.",
    "They have agreed to our telling you that they are at Upland Library, 51 Orchard Street, on the first floor.",
    "“I am well. Please don't worry.”",
  ]

  tab.visit("/inquiries/6")
  expect tab.texts(css(".slip .headline"))
    == ["We have no news of Helena Kovalska that we can pass on."]
  expect not tab.screen().contains("Upland Library")
}

test "a slip is copied as it reads, and handed over once" {
  tab = open_tab("/inquiries/10")
  tab.click("Copy")
  expect tab.copied() == """
    For Ngozi Eze (Q-010)
    Grace Okafo is safe.
    They have agreed to our telling you this. We can't tell you where they are.
    Their message: I am well. Please don't worry.
    """

  tab.click("Mark as handed over")
  expect not tab.is_visible("Mark as handed over")
  expect stage(tab) == "Answered"
  expect history(tab) == [
    "Slip handed over, with no location",
    "Agreed to say only that they're safe",
    "Confirmed Grace Okafor",
    "Inquiry taken",
  ]
}

// No claim says what a view draws, so this ties the paper to the text that the claims are about.
test "on every practice case, the paper has the words that are copied and no others" {
  tab = open_tab("/")
  for number in 1..=11 {
    tab.visit("/inquiries/{number}")
    tab.click("Copy")
    copied = tab.copied() else panic("the slip was copied")
    lines = copied.lines()
    (greeting, some(reference)) = lines[0].cut_text(" (") else panic("it starts with a reference")
    var paper: List<Text> = [
      "Family Reunification Desk {reference.replace(")", "")}",
      greeting,
      lines[1],
      lines[2],
    ]
    for line in lines[3..] {
      paper.push(if line == warning { warning } else { "“{line.replace("Their message: ", "")}”" })
    }

    paper.push("Practice slip. The people and places are invented.")
    expect tab.texts(css(".slip")) == [paper.join(" ")]
  }
}

test "a transfer in another tab takes the location off the slip" {
  tab = open_tab("/inquiries/5")
  transfer(open_tab("/"), 107, "Northgate Arena")
  expect tab.is_visible(
    "They have agreed to our telling you this. We can't tell you where they are."
  )
  expect tab.is_visible("The last slip that Marta Kowalska was given is out of date.")
  expect not tab.screen().contains("Northgate Arena")
}

test "undoing a match warns of a slip that's already out, and takes back the news" {
  tab = open_tab("/inquiries/5")
  tab.click("Undo match")
  expect tab.has_text(css("dialog"), "Marta Kowalska already has a slip with news")
  tab.click("Undo and reopen")
  expect tab.texts(css(".slip .headline"))
    == ["We have no news of Elena Kowalska that we can pass on."]
}

// `screen` starts with the tab's address, which a browser may print too, as it may the title.
fn expect_slip_alone(tab: BrowserTab) {
  slip = tab.texts(css(".slip > *"))
  tab.set_printing(true)
  printed = tab.screen().lines().map(line => "{line}")
  tab.set_printing(false)
  expect slip.size >= 5
  expect printed == ["at {tab.address()}"] + slip
}

test "every practice case prints as its slip alone, whoever is at the desk" {
  set_time_limit(120s)
  tab = open_tab("/")
  for number in 1..=11 {
    tab.visit("/inquiries/{number}")
    expect_slip_alone(tab)
    tab.type("Working as", "Supervisor")
    expect_slip_alone(tab)
  }
}

test "the shelter that staff are to call isn't printed, and nor is the registered name" {
  set_time_limit(120s)
  tab = open_tab("/inquiries/6")
  tab.click("Show which shelter to call")
  for width in [1280, 360] {
    tab.resize(width, 800)
    expect tab.is_visible("Call Upland Library")
    expect_slip_alone(tab)
  }

  expect tab.title() == "Looking for Helena Kovalska"
}

// The browser's own Print works while a dialog is open, and these two say that someone was found.
test "a dialog isn't printed" {
  set_time_limit(120s)
  tab = open_tab("/")
  for (number, button, words) in [
    (6, "Undo match", "Undo the match with Elena Kowalska?"),
    (1, "Confirm match", "Youssef Haddad (A-101)"),
    (1, "Correct", "Correct Q-001"),
    (1, "Ask for someone else", "Take an inquiry"),
    (1, "Remove", "Remove the inquiry about Yusuf Hadad?"),
  ] {
    tab.visit("/inquiries/{number}")
    tab.click(button)
    expect tab.has_text(css("dialog"), words)
    expect_slip_alone(tab)
  }
}

test "a list of names, a toast or a warning isn't printed" {
  set_time_limit(120s)
  tab = open_tab("/inquiries/1")
  tab.type("Compare with anyone else on the register", "Elena")
  expect tab.has_text(role(:option), "Elena Kowalska")
  expect_slip_alone(tab)

  tab.visit("/inquiries/5")
  tab.click("Withdraw answer")
  expect tab.is_visible("The last slip that Marta Kowalska was given is out of date.")
  expect tab.screen().contains("The answer is withdrawn")
  expect_slip_alone(tab)

  tab.store(:local, "desk", "damaged")
  tab.reload()
  expect tab.has_text(css("main > [role=alert]"), "can't be read")
  expect_slip_alone(tab)
}

test "a screen with no slip prints what it shows" {
  tab = open_tab("/arrivals/107")
  tab.set_printing(true)
  expect tab.is_visible("Elena Kowalska") and tab.has_text(css(".stays"), "Upland Library")
}
