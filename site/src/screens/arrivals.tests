import test_tabs { css, open_tab }

with test_tabs

test "the table lists everyone, newest first, and marks who may be a child" {
  tab = open_tab("/arrivals")
  expect tab.count(css("tbody .row-link")) == 19
  expect tab.texts(css("tbody .row-link"))[..3] == ["Name not known", "Danny Reyes", "Thảo Nguyễn"]
  expect tab.texts(css("tbody .child")) == ["May be a child", "Child", "Child", "Child"]
}

test "starting over asks first, and an empty register outlasts a reload" {
  tab = open_tab("/arrivals")
  tab.click("Start over")
  tab.click("Start with an empty register")
  tab.click("Cancel")
  expect tab.count(css("tbody .row-link")) == 19

  tab.click("Start over")
  tab.click("Start with an empty register")
  tab.click("Erase and start over")
  tab.visit("/arrivals")
  expect tab.is_visible("Nobody has registered yet.")
}

test "a row has the shelter that the person is at now" {
  tab = open_tab("/arrivals")
  expect tab.texts(css("tbody tr:last-child td"))[..5]
    == ["Margaret Doyle", "A-108", "78", "Willow Bank", "Ridge Field Clinic"]
}
