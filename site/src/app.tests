import test_tabs { css, open_tab }

with test_tabs

test "the filters narrow the list, and can be cleared" {
  tab = open_tab("/")
  expect tab.texts(css(".leads .merchant"))[0] == "Gull Point Fuel"
  tab.click("Riverside")
  expect tab.texts(css(".leads .merchant"))[0] == "Boathouse Grill"
  tab.click("Web")
  expect tab.count(css(".leads .merchant")) == 0
  tab.click("Clear the filters")
  expect tab.texts(css(".leads .merchant"))[0] == "Gull Point Fuel"
}
