// The warning on a slip whose inquirer was last handed an address that this one doesn't give.
import test_tabs { BrowserTab, css, open_tab }
import ../desk_work {
  confirm, correct, has_no_news, is_warned, record, slip, stage, transfer, undo, warning, yes,
}

with test_tabs

fn is_out_of_date(tab: BrowserTab) -> Bool { tab.screen().contains("was given is out of date.") }

test "Tom's slip has the warning in the same place on screen, in print and when copied" {
  set_time_limit(120s)
  tab = open_tab("/inquiries/7")
  expect stage(tab) == "Needs consent" and is_out_of_date(tab)
  tab.click("Copy")
  expect tab.copied() == """
    For Tom Doyle (Q-007)
    Peggy Doyle is safe.
    They have agreed to our telling you this. We can't tell you where they are.
    Don't rely on the address on your earlier slip.
    Their message: I am well. Please don't worry.
    """

  paper: List<Text> = [
    "For Tom Doyle",
    "Peggy Doyle is safe.",
    "They have agreed to our telling you this. We can't tell you where they are.",
    warning,
    "“I am well. Please don't worry.”",
  ]
  expect tab.texts(css(".slip > *"))[1..6] == paper
  tab.set_printing(true)
  expect tab.screen().contains(paper.join("\n"))
}

test "the warning lasts until the next slip is handed over, and is back after another move" {
  tab = open_tab("/inquiries/7")
  record(tab, yes)
  for _ in 0..2 {
    expect is_warned(tab, 7) and stage(tab) == "Slip ready"
    expect tab.has_text(css(".slip"), "Ridge Field Clinic")
    tab.reload()
  }

  tab.click("Mark as handed over")
  expect not is_warned(tab, 7) and stage(tab) == "Answered" and not is_out_of_date(tab)
  transfer(tab, 108, "Northgate Arena")
  expect is_warned(tab, 7)
}

test "a slip that was only copied isn't the last slip" {
  tab = open_tab("/")
  expect not is_warned(tab, 5) and slip(tab, 5).contains("Upland Library")
  tab.visit("/inquiries/6")
  record(tab, yes)
  tab.click("Copy")
  transfer(tab, 107, "Hillcrest School")
  expect is_warned(tab, 5) and not is_warned(tab, 6)
}

test "back at the address on the last slip, the warning stays until a slip names it again" {
  tab = open_tab("/")
  expect is_warned(tab, 7)
  (shown, copied) = (slip(tab, 7), tab.copied())
  transfer(tab, 108, "St Brendan's Hall")
  expect is_warned(tab, 7) and slip(tab, 7) == shown and tab.copied() == copied
  record(tab, yes)
  expect not is_warned(tab, 7) and slip(tab, 7).contains("St Brendan's Hall")
}

test "a slip that says only that she's safe is the same after a transfer" {
  tab = open_tab("/")
  expect not is_warned(tab, 5) and slip(tab, 5).contains("Upland Library")
  tab.click("Withdraw answer")
  expect not is_warned(tab, 5) and has_no_news(tab)
  record(tab, "Say only that I'm safe")
  before = slip(tab, 5)
  expect is_warned(tab, 5)
  transfer(tab, 107, "Hillcrest School")
  expect slip(tab, 5) == before and is_warned(tab, 5)
  tab.click("Mark as handed over")
  expect not is_warned(tab, 5)
}

test "a move changes nothing if the last slip named no shelter" {
  tab = open_tab("/inquiries/10")
  tab.click("Mark as handed over")
  before = slip(tab, 10)
  transfer(tab, 112, "Hillcrest School")
  expect slip(tab, 10) == before and not is_warned(tab, 10) and stage(tab) == "Answered"
}

test "only the latest slip on the present match counts" {
  tab = open_tab("/inquiries/7")
  if each(false, true) {
    record(tab, "Say only that I'm safe")
    expect is_warned(tab, 7)
    tab.click("Mark as handed over")
  } else {
    undo(tab)
    confirm(tab)
    record(tab, yes)
  }

  expect not is_warned(tab, 7) and not has_no_news(tab)
}

type Silence = no | withdrawal | on_hold

test "a slip with no news reads as if nobody was found, whatever the last one said" {
  tab = open_tab("/inquiries/7")
  match Silence.all[each(0..Silence.all.size)] {
    :no => record(tab, "Say nothing")
    :withdrawal => tab.click("Withdraw answer")
    :on_hold => correct(open_tab("/arrivals/108"), "Age", "16")
  }

  expect not is_warned(tab, 7) and is_out_of_date(tab)
  silent = slip(tab, 7)
  undo(tab)
  expect slip(tab, 7) == silent
}

// Both slips say only that she's safe, so it's just the warning that tells them apart.
test "a slip that was drawn before an unheard handover can't be marked as handed over" {
  (tab, elsewhere) = (open_tab("/inquiries/6"), open_tab("/inquiries/6", browser: "elsewhere"))
  record(tab, "Say only that I'm safe")
  record(elsewhere, yes)
  for button in ["Mark as handed over", "Withdraw answer"] { elsewhere.click(button) }
  record(elsewhere, "Say only that I'm safe")
  tab.store(:local, "desk", elsewhere.stored(:local, "desk"), is_heard: false)
  expect not tab.is_visible(warning)
  tab.click("Mark as handed over")
  expect tab.is_visible("The case changed while you were working on it. Please look again.")
  expect is_warned(tab, 6) and stage(tab) == "Slip ready"
}

test "what staff are told of a transfer is as true after a move back as after a move away" {
  tab = open_tab("/arrivals/108")
  tab.click("Transfer")
  expect tab.texts(css("dialog p.muted")) == [
    "Consent covers one stay. After a transfer, no slip names their shelter until they agree again.",
  ]
  tab.click("Cancel")
  transfer(tab, 108, each("St Brendan's Hall", "Northgate Arena"))
  tab.visit("/inquiries/7")
  expect tab.texts(css(".answer .alert"))
    == ["Their yes was for an earlier stay, so the slip names no shelter until they agree again."]
  expect tab.texts(css(".hint")) == [
    "Ask again after a move. Peggy agreed to her shelter being named, and was then transferred.",
  ]
}
