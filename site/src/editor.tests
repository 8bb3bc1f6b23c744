// The keys and buttons that edit the chart.
import test_tabs { css, open_tab }
import ./chart { Chart }
import ./design { Design }
import ./helpers { cell, cursor_label, drawn_round, open_design, pattern_lines, type_keys }
import ./stitch { Stitch }

with test_tabs

test "a round is typed a symbol to a cell, with brackets around its repeat" {
  tab = open_tab("/")
  tab.click(cell(21, 1))
  type_keys(tab, " p[kctomv/\\a]pp")
  expect drawn_round(tab, 22) == "p[kctomv/\\a]pp"
  expect cursor_label(tab) == "End of round 22"
}

test "each key types the stitch that README.md gives it, and its button says what that does" {
  tab = open_tab("/")
  tab.click(cell(21, 1))
  stitches = [
    ("k", "knit", 1, 1),
    ("p", "purl", 1, 1),
    ("c", "knit in contrast color", 1, 1),
    ("t", "knit through the back loop", 1, 1),
    ("o", "yarn over", 0, 1),
    ("m", "make one", 0, 1),
    ("v", "knit front and back", 1, 2),
    ("/", "knit two together", 2, 1),
    ("\\", "slip slip knit", 2, 1),
    ("a", "center double decrease", 3, 1),
  ]

  expect tab.count(css(".palette button")) == stitches.size
  for at, (key, name, uses, makes) in stitches {
    tab.press(key)
    expect tab.attribute(cell(21, at + 1), "aria-description") == name
    expect tab.attribute(name, "data-tip") == "{name}: uses {uses}, makes {makes}"
  }
}

test "the arrows move as the chart is drawn, and stop at its edges" {
  tab = open_tab("/")
  tab.click(cell(1, 1))
  for key in ["down", "right", "left", "left", "up"] { tab.press(key) }
  expect cursor_label(tab) == "Round 2, stitch 3"
  tab.press("end")
  expect cursor_label(tab) == "End of round 2"
  for _ in 0..25 { tab.press("up") }
  tab.press("home")
  expect cursor_label(tab) == "Round 21, stitch 1"
}

test "buttons do what keys do, and typing goes on after one" {
  tab = open_tab("/")
  tab.click(cell(6, 2))
  tab.click("Start the repeat at this cell")
  tab.click("yarn over")
  type_keys(tab, "/")
  tab.click("Delete this cell")
  tab.click("Insert a cell")
  tab.click(cell(6, 7))
  tab.click("End the repeat at this cell")
  expect drawn_round(tab, 6) == "k[o/kkkk]k"
  tab.click("Mark every round like this one")
  expect drawn_round(tab, 1) == "k[pkpkpk]p"
}

test "keys copy a round, make room in it, and take it away again" {
  tab = open_tab("/")
  tab.click(cell(21, 1))
  type_keys(tab, "d")
  expect drawn_round(tab, 22) == "[/]"
  type_keys(tab, "i")
  expect drawn_round(tab, 22) == "[k/]"
  tab.press("end")
  tab.press("backspace")
  expect drawn_round(tab, 22) == "[k]"
  tab.press("backspace")
  expect drawn_round(tab, 22) == "[]" and cursor_label(tab) == "End of round 22"
  tab.press("backspace")
  expect tab.count(css(".round-number")) == 21 and drawn_round(tab, 21) == "[/]"
}

test "rounds are copied, removed and moved between sections" {
  tab = open_tab("/")
  tab.click(cell(7, 1))
  tab.click("Copy this round")
  expect drawn_round(tab, 8) == "[kkkckkkk]" and drawn_round(tab, 9) == "[kkccckkk]"
  tab.click("Brim")
  expect tab.texts(css(".band-body .round-number")) == ["12", "11", "10", "9"]
  tab.click("Remove this round")
  expect tab.texts(css(".band-body .round-number")) == ["11", "10", "9", "8"]
}

test "undo takes back one key at a time, and skips moves of the cursor" {
  tab = open_tab("/")
  tab.click(cell(6, 1))
  expect tab.is_disabled("Undo")
  type_keys(tab, "pt")
  tab.press("up")
  tab.press("ctrl+z")
  expect drawn_round(tab, 6) == "[pkkkkkkk]" and cursor_label(tab) == "Round 6, stitch 2"
  tab.click("Redo")
  expect drawn_round(tab, 6) == "[ptkkkkkk]" and tab.is_disabled("Redo")
}

test "a round can't grow past the limit" {
  tab = open_tab("/")
  tab.click(cell(21, 1))
  type_keys(tab, "k".repeat(101))
  expect tab.is_visible("A chart can have up to 150 rounds of 100 cells.")
  expect cursor_label(tab) == "End of round 21" and tab.count(cell(21, 101)) == 0
}

test "a chart can't grow past 150 rounds, and all of them are drawn" {
  chart = Chart.of(brim: "[k] ".repeat(50), body: "[p] ".repeat(50), crown: "[t] ".repeat(49))
  tab = open_design(Design { name: "Tall", chart })
  tab.click("Copy this round")
  expect not tab.is_visible("A chart can have up to 150 rounds of 100 cells.")
  tab.click("Copy this round")
  expect tab.is_visible("A chart can have up to 150 rounds of 100 cells.")
  expect tab.texts(css(".round-number")) == List.filled_by(150, at => "{150 - at}")
}

test "symbols can be typed on a keyboard that needs AltGr or Option for them" {
  tab = open_tab("/")
  tab.click(cell(6, 2))
  for key in ["alt+[", "ctrl+alt+\\", "ctrl+alt+]", "ctrl+p"] { tab.press(key) }
  expect drawn_round(tab, 6) == "k[\\]kkkkkk"
}

test "every symbol that isn't a letter can be typed with AltGr or Option" {
  tab = open_tab("/")
  for stitch in Stitch.all.filter(each => each.symbol[0] is not 'a'..='z') {
    for number, held in ["alt", "ctrl+alt"] {
      tab.click(cell(6, number + 1))
      tab.press("{held}+{stitch.symbol}")
      expect tab.attribute(cell(6, number + 1), "aria-description") == stitch.words
    }
  }
}

test "a capital letter does what its small letter does, and Ctrl+Shift+Z is still Redo" {
  tab = open_tab("/")
  tab.click(cell(6, 1))
  tab.press("shift+p")
  expect drawn_round(tab, 6) == "[pkkkkkkk]"
  tab.press("shift+d")
  expect drawn_round(tab, 7) == "[pkkkkkkk]"
  for key in ["ctrl+z", "ctrl+shift+z", "ctrl+shift+t", "meta+shift+t"] { tab.press(key) }
  expect drawn_round(tab, 7) == "[pkkkkkkk]"
  tab.click("Pattern")
  expect pattern_lines(tab)[2] == "Rounds 6–7: [p1, k7] 10 times."
}

fn action_for(event: KeyEvent) -> Action? {
  var listener = shortcuts.Listener()
  listener.press(as_typed(event), stitch_keys() + editing_keys)
}

test "every letter does the same with Shift, Caps Lock or both, and nothing with Ctrl or Command" {
  for letter in "abcdefghijklmnopqrstuvwxyz".chars {
    small = "{letter}"
    wanted = (stitch_keys() + editing_keys).first_where(command => command.keys == small)?.id
    for key in [small, small.upper_ascii()] {
      for shift in [false, true] {
        expect action_for(KeyEvent { key, shift }) == wanted
        expect action_for(KeyEvent { key, shift, ctrl: true }) is none
        expect action_for(KeyEvent { key, shift, meta: true }) is none
      }
    }
  }

  expect action_for(KeyEvent { key: "Enter", shift: true }) is none
}
