import test_tabs { css, open_tab }

with test_tabs

test "the chart is drawn with its first round at the bottom" {
  tab = open_tab("/")
  expect tab.texts(css(".band-brim .round-number")) == ["5", "4", "3", "2", "1"]
  expect tab.attribute(css("[aria-label='Round 1, stitch 2']"), "aria-description") == "purl"
}
