import test_tabs { css, open_tab }

with test_tabs

test "the page begins with one doll, which opens into dolls that open in turn" {
  tab = open_tab("/")
  expect tab.count(css(".doll")) == 1
  tab.click("Open into 3")
  expect tab.attribute(css(".doll[aria-label=Oak]"), "aria-description") == "poppy doll"
  tab.click("Oak 2")
  tab.click("Open into 7")
  expect tab.count(css(".doll")) == 11 and tab.is_visible("Oak 2.7")
}
