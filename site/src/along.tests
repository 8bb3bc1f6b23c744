import test_tabs { BrowserTab, css, open_tab }
import ./helpers { cell, type_keys }

with test_tabs

fn knit_rounds(count: Int) -> BrowserTab {
  tab = open_tab("/")
  tab.click("24 weeks")
  tab.click("Knit along")
  for _ in 0..count { tab.click("Round done") }
  tab
}

fn showing(tab: BrowserTab) -> List<Text> { tab.texts(css(".now > *")) }

test "a hat is knitted from its cast-on, around the body, to its last round" {
  tab = knit_rounds(0)
  expect showing(tab)[0].starts_with("Cast on 64 stitches") and tab.is_disabled("Back")

  var rounds = List<Text>()
  while not tab.is_disabled("Round done") {
    rounds.append(tab.texts(css(".marked .round-number")))
    tab.click("Round done")
  }

  body = "6 7 8 9 10 11 "
  expect rounds.join(" ") == "1 2 3 4 5 {body.repeat(4)}12 13 14 15 16 17 18 19 20 21"
  expect showing(tab)[1].contains("the remaining 8 stitches")
  tab.click("Back")
  expect showing(tab) == ["Round 21 Crown", "k2tog 8 times", "You'll end with 8 stitches."]
}

test "each size keeps its own place, through a reload" {
  tab = knit_rounds(12)
  tab.click("Full term")
  expect tab.is_visible("0 of 63 rounds done, in size Full term")
  tab.click("24 weeks")
  tab.reload()
  tab.click("Knit along")
  expect tab.is_visible("12 of 39 rounds done, in size 24 weeks")
  expect showing(tab)[..2] == ["Round 7 Body, time 2 of 4", "[k3, k1 CC, k4] 8 times"]
  tab.click("Start over")
  tab.click("Yes, start over")
  expect tab.is_visible("0 of 39 rounds done, in size 24 weeks")
}

test "the picture has only the rounds that are done" {
  tab = knit_rounds(6)
  expect tab.attribute(css("aside .contrast"), "d") == ""
  tab.click("Round done")
  expect tab.attribute(css("aside .contrast"), "d") != ""
}

test "a flagged chart can't be knitted along with" {
  tab = open_tab("/")
  tab.click(cell(3, 1))
  type_keys(tab, "o")
  tab.click("Knit along")
  expect tab.is_visible("This hat can't be knitted yet")
}
