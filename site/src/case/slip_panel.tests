import test_tabs { css, open_tab }

with test_tabs

test "two people ask about Elena, and only the one she agreed to is told" {
  tab = open_tab("/inquiries/5")
  expect tab.texts(css(".slip > *"))[..5] == [
    "Family Reunification Desk Q-005",
    "For Marta Kowalska",
    "Elena Kowalska is safe.",
    "They have agreed to our telling you that they are at Upland Library, 51 Orchard Street, on the first floor.",
    "“I am well. Please don't worry.”",
  ]

  tab.visit("/inquiries/6")
  expect tab.texts(css(".slip .headline"))
    == ["We have no news of Helena Kovalska that we can pass on."]
  expect not tab.screen().contains("Upland Library")
}

test "a slip is copied as it reads, and handed over once" {
  tab = open_tab("/inquiries/10")
  tab.click("Copy")
  expect tab.copied() == """
    For Ngozi Eze (Q-010)
    Grace Okafo is safe.
    They have agreed to our telling you this. We can't tell you where they are.
    Their message: I am well. Please don't worry.
    """

  tab.click("Mark as handed over")
  expect not tab.is_visible("Mark as handed over")
  expect tab.texts(css("main .stage")) == ["Answered"]
  expect tab.texts(css(".history li > span")) == [
    "Slip handed over, with no location",
    "Agreed to say only that they're safe",
    "Confirmed Grace Okafor",
    "Inquiry taken",
  ]
}

test "a transfer in another tab takes the location off the slip" {
  tab = open_tab("/inquiries/5")
  shelter = open_tab("/arrivals/107")
  shelter.click("Transfer")
  shelter.type("Moving to", "Northgate Arena")
  shelter.click("Record transfer")
  expect tab.is_visible(
    "They have agreed to our telling you this. We can't tell you where they are."
  )
  expect tab.is_visible("The last slip that Marta Kowalska was given is out of date.")
  expect not tab.screen().contains("Northgate Arena")
}

test "undoing a match warns of a slip that's already out, and takes back the news" {
  tab = open_tab("/inquiries/5")
  tab.click("Undo match")
  expect tab.has_text(css("dialog"), "Marta Kowalska already has a slip with news")
  tab.click("Undo and reopen")
  expect tab.texts(css(".slip .headline"))
    == ["We have no news of Elena Kowalska that we can pass on."]
}
