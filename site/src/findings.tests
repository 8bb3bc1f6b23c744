import test_tabs { BrowserTab, css, open_tab }
import ./chart { Chart }
import ./design { Design }
import ./helpers { cell, cursor_label, drawn_round, open_design, type_keys }

with test_tabs

// The smaller size has nine repeats.
fn open_small_size() -> BrowserTab {
  tab = open_tab("/")
  tab.click("28 weeks")
  tab
}

fn note(tab: BrowserTab, round: Int) -> Text { tab.texts(css("[data-round='{round}']")).join("|") }

test "a round that adds up shows its count and its words" {
  tab = open_small_size()
  expect tab.is_visible("Every round adds up") and tab.count(css(".finding")) == 0
  expect note(tab, 12) == "63 sts [k6, k2tog] 9 times"
}

test "a decrease without its increase is flagged, with the difference in every size" {
  tab = open_small_size()
  tab.click(cell(3, 1))
  type_keys(tab, "/")
  expect note(tab, 3) == "9 too many uses 1 too many in each repeat"
  expect tab.is_visible("1 round to mend")
  expect tab.is_visible("Round 3 uses 9 per repeat, but round 2 makes 8 per repeat.")
  expect tab.texts(css(".finding li")) == [
    "24 weeks: 8 too many",
    "28 weeks: 9 too many",
    "32 weeks: 10 too many",
    "36 weeks: 11 too many",
    "Full term: 13 too many",
  ]

  type_keys(tab, "o")
  expect tab.is_visible("Every round adds up")
}

test "a short round flags the one above it too, and can be filled" {
  tab = open_small_size()
  tab.click(cell(6, 1))
  for _ in 0..2 { tab.press("delete") }
  expect note(tab, 6) == "18 too few uses 2 too few in each repeat"
  expect note(tab, 7) == "18 too many uses 2 too many in each repeat"
  expect tab.is_visible("2 rounds to mend")
  tab.click("Go to round 7")
  expect cursor_label(tab) == "Round 7, stitch 1"
  tab.click("Fill round 6 with knits")
  expect drawn_round(tab, 6) == "[kkkkkkkk]" and tab.is_visible("Every round adds up")
}

test "a round that fits the chosen size by luck is still flagged" {
  tab = open_small_size()
  tab.click(cell(21, 1))
  type_keys(tab, "k]kkkkkkkkk")
  expect note(tab, 21)
    == "just fits uses 1 too few in each repeat and 9 too many outside the repeat"
  expect tab.texts(css(".finding b"))
    == ["1 too many", "just fits", "1 too few", "2 too few", "4 too few"]
}

test "shaping in the body is flagged where the body starts again" {
  tab = open_small_size()
  tab.click(cell(12, 1))
  tab.click("Body")
  expect note(tab, 6) == "9 too many after round 12: uses 1 too many in each repeat"
  expect tab.texts(css(".finding p")) == [
    "When the body repeats, round 6 follows round 12. Round 6 uses 8 per repeat, but round 12 makes 7 per repeat. Shaping belongs in the brim or the crown.",
  ]

  for step in ["Pattern", "Knit along"] {
    tab.click(step)
    expect tab.is_visible("This hat can't be knitted yet") and tab.is_visible("1 round to mend")
  }
}

// A first round of eight stitches gets ten repeats.
fn open_chart(chart: Chart) -> BrowserTab { open_design(Design { name: "Draft", chart }) }

test "a body of one round is flagged if it can't follow itself, and filling won't mend that" {
  tab = open_chart(Chart.of(body: "[kkkkkkkv]"))
  expect note(tab, 1) == "10 too few after round 1: uses 1 too few in each repeat"
  expect tab.texts(css(".finding button")) == ["Go to round 1"]
}

test "a round that fits neither of the rounds that it follows has both differences" {
  tab = open_chart(Chart.of(brim: "[kkkkkkkk]", body: "[kkkkkk] [kkkk/]k"))
  expect tab.texts(css(".finding li:nth-child(3) b")) == ["20 too few", "1 too many", "9 too many"]
  expect tab.is_visible("2 rounds to mend")
}

test "a round is filled after its own stitches, up to what the one below makes" {
  tab = open_chart(Chart.of(brim: "v[vvkkkkkk]", crown: "p[c/]"))
  tab.click("Fill round 2 with knits")
  expect drawn_round(tab, 2) == "p[c/kkkkkkk]k" and tab.is_visible("Every round adds up")
}

test "filling isn't offered for a round that has too many outside its repeat" {
  tab = open_chart(Chart.of(brim: "[kkkkkkkk] k[kkkk]"))
  expect tab.texts(css(".finding button")) == ["Go to round 2"]
}

test "a crown is shaped from what the last round makes" {
  tab = open_chart(Chart.of(brim: "v[vvvvvvvv]"))
  tab.click("Shape a crown")
  expect drawn_round(tab, 2) == "[{"k".repeat(14)}/]kk" and drawn_round(tab, 23) == "[/]kk"
  expect tab.is_visible("Every round adds up")
}

test "a hat with no crown is offered one" {
  tab = open_small_size()
  tab.click(cell(21, 1))
  for _ in 0..10 { tab.click("Remove this round") }
  tab.click("Shape a crown")
  expect drawn_round(tab, 12) == "[kkkkkk/]" and drawn_round(tab, 21) == "[/]"
  expect tab.is_visible("Every round adds up") and not tab.is_visible("Shape a crown")
}

test "an empty chart says what it needs" {
  tab = open_small_size()
  for _ in 0..21 { tab.click("Remove this round") }
  expect tab.is_visible("Nothing to cast on")
  type_keys(tab, "k")
  expect tab.is_visible("Every round adds up")
}

test "a flag compares a round with what the one below makes, and not with what that uses" {
  tab = open_small_size()
  tab.click(cell(13, 1))
  type_keys(tab, "k[")
  expect tab.is_visible("Round 13 uses 6 per repeat plus 1, but round 12 makes 7 per repeat.")
}

test "a size that works the body once has no difference where the body would start again" {
  body = "[kkkkkkkk] ".repeat(30) + "[kkkkkk/]"
  tab = open_chart(Chart.of(brim: "[kkkkkkkk] ".repeat(5), body: body))
  once = "body worked once"
  expect tab.texts(css(".finding b")) == [once, once, once, "11 too many", "13 too many"]
  expect note(tab, 6) == "{once} after round 36: uses 1 too many in each repeat"
}
