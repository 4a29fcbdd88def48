import test_tabs { css, open_tab }
import ../desk_work { confirm, pick }

with test_tabs

test "the supervisor sees every child's case, matched or not" {
  tab = open_tab("/supervisor")
  expect tab.texts(css(".deciding a")) == ["Matteo García López"]
  expect tab.texts(css(".watching a")) == ["Layla Haddad"]
  expect tab.texts(css("nav .waiting")) == ["1"]
}

test "a match with someone of unknown age joins the queue, whatever the inquirer said" {
  tab = open_tab("/inquiries/11")
  pick(tab, "A-119")
  confirm(tab)
  tab.visit("/supervisor")
  expect tab.texts(css(".deciding a")) == ["Matteo García López", "Henrik Lindqvist"]
  expect tab.texts(css("nav .waiting")) == ["2"]
}

test "a child is listed as alone once their parent is moved without them" {
  tab = open_tab("/supervisor")
  expect tab.texts(css(".alone a")) == ["Mateo García", "Name not known"]
  tab.visit("/arrivals/115")
  tab.click("Transfer")
  tab.type("Moving to", "Ridge Field Clinic")
  tab.click("Arun Raman, now at Hillcrest School")
  tab.click("Record transfer")
  tab.visit("/supervisor")
  expect tab.texts(css(".alone a")) == ["Mateo García", "Arun Raman", "Name not known"]
}
