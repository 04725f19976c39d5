import test_tabs { css, open_tab }

test "the page opens on a sample, with its figures and axes" with test_tabs {
  tab = open_tab("/")
  expect tab.count(css(".figures dd")) == 5
  expect tab.texts(css(".x-tick")) == ["5", "6", "7", "8", "9"]
  expect tab.texts(css(".dot-count")) == ["300 dots"]
}
