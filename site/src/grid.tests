// How the chart is drawn.
import test_tabs { css, open_tab }
import ./helpers { drawn_round }

with test_tabs

test "the chart is drawn with its first round at the bottom" {
  tab = open_tab("/")
  expect tab.texts(css(".band-brim .round-number")) == ["5", "4", "3", "2", "1"]
  expect [drawn_round(tab, 1), drawn_round(tab, 8), drawn_round(tab, 12)]
    == ["[kpkpkpkp]", "[kkccckkk]", "[kkkkkk/]"]
}

test "the repeat's outline steps in where the crown narrows" {
  tab = open_tab("/")
  outlined = tab.count(css(".top[aria-label^='Round 11,']"))
  expect outlined == 1 and tab.count(css(".top[aria-label='Round 11, stitch 8']")) == 1
  expect tab.count(css(".bottom")) == 8 and tab.count(css(".bottom[aria-label^='Round 1,']")) == 8
}
