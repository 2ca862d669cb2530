import test_tabs { css, open_tab }

with test_tabs

test "the first valley is drawn as its map says" {
  tab = open_tab("/")
  expect tab.count(css(".home")) == 7
  expect tab.attribute(css("[data-dog=Nova]"), "transform") == "translate(298 246)"
  expect tab.count(css(".siren")) == 1
}
