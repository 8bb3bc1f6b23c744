import test_tabs { css, open_tab }

with test_tabs

test "looking at a size in another tab doesn't change the one that's being knitted" {
  (knitting, looking) = (open_tab("/"), open_tab("/"))
  knitting.click("Knit along")
  knitting.click("Round done")
  looking.click("Full term")
  expect knitting.texts(css(".tally")) == ["1 of 51 rounds done, in size 32 weeks"]
  knitting.click("Round done")
  expect knitting.texts(css(".tally")) == ["2 of 51 rounds done, in size 32 weeks"]
  expect looking.attribute("Full term", "aria-pressed") == "true"
}
