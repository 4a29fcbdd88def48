import test_tabs { css, open_tab }
import ./desk_work { confirm, correct, has_no_news, offers, stage, yes }

with test_tabs

const screens: List<Text> = [
  "/", "/inquiries", "/inquiries/4", "/inquiries/7", "/inquiries/9", "/arrivals", "/arrivals/101",
  "/families", "/shelters", "/supervisor", "/arrivals/107/compare/111",
]

test "README.md's first case runs as it's shown" {
  tab = open_tab("/")
  tab.click("See past a spelling")
  expect offers(tab) == ["Youssef Haddad Strong"]
  confirm(tab)
  expect has_no_news(tab)
  for control in [yes, "I am well.", "Record their answer", "Copy"] { tab.click(control) }
  expect tab.copied() == """
    For Samira Haddad (Q-001)
    Yusuf Hadad is safe.
    They have agreed to our telling you that they are at Hillcrest School, 14 Beacon Road, by the gym entrance.
    Their message: I am well.
    """

  tab.click("Mark as handed over")
  expect stage(tab) == "Answered"
  expect tab.texts(css(".finding")).has("Samira Haddad is looking for Layla Haddad New lead")
}

test "every screen fits a phone" {
  set_time_limit(120s)
  tab = open_tab("/")
  tab.resize(360, 740)
  for screen in screens {
    tab.visit(screen)
    expect not tab.overflows_horizontally(css("html"))
  }
}

test "the longest words that the forms take still fit a phone" {
  set_time_limit(120s)
  tab = open_tab("/arrivals/107")
  correct(tab, "Given name", "w".repeat(60))
  tab.resize(360, 740)
  expect not tab.overflows_horizontally(css("dialog", showing: "still the same person?"))
  tab.click("Yes, the same person")
  tab.visit("/")
  tab.click("Take an inquiry")
  for (field, size) in [
    ("Inquirer's name", 80),
    ("They are the person's", 40),
    ("How to reach them", 80),
    ("Given name", 60),
  ] {
    tab.type(field, "w".repeat(size))
  }

  tab.click("Look for matches")
  expect not tab.overflows_horizontally(css("html"))
  confirm(tab)
  for screen in screens + ["/inquiries/5", "/inquiries/12", "/arrivals/107"] {
    tab.visit(screen)
    expect not tab.overflows_horizontally(css("html"))
  }
}

test "a wrong address says so" {
  tab = open_tab("/nowhere")
  expect tab.is_visible("There's nothing at this address")
  tab.visit("/inquiries/99")
  expect tab.is_visible("No inquiry has this number")
}

test "a reload or another tab leaves a volunteer at the desk" {
  tab = open_tab("/")
  tab.type("Working as", "Supervisor")
  expect tab.value("Working as") == "supervisor"
  expect open_tab("/").value("Working as") == "volunteer"
  tab.reload()
  expect tab.value("Working as") == "volunteer"
}

test "a saved register whose consent was moved to another inquirer isn't believed" {
  tab = open_tab("/inquiries/10")
  tab.click("Mark as handed over")
  saved = tab.stored(:local, "desk") else panic("the change was saved")
  (before, some(after)) = saved.cut_text("Marta Kowalska") else panic("Marta is an inquirer")
  tab.store(:local, "desk", "{before}Victor Brandt{after}")
  tab.visit("/inquiries/5")
  expect tab.has_text(css("[role=alert]"), "can't be read")
  expect tab.is_visible("For Marta Kowalska")
}

test "clicking and typing at random breaks nothing" {
  set_time_limit(5m)
  for screen in [
    "/", "/inquiries/1", "/inquiries/7", "/arrivals/101", "/arrivals/109/compare/110",
  ] {
    tab = open_tab(screen)
    tab.run_random_steps(40)
    tab.close()
  }
}
