// The page as a whole.
import test_tabs { css, open_tab }

with test_tabs

test "every step fits a phone" {
  tab = open_tab("/")
  tab.resize(360, 740)
  for label in ["Chart", "Sizes", "Pattern", "Knit along"] {
    tab.click(label)
    expect not tab.overflows_horizontally(css("html"))
  }
}

test "clicking and typing at random never breaks the page" {
  set_time_limit(5m)
  open_tab("/").run_random_steps(150)
}
