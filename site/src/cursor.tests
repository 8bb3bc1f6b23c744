// The cursor stays in sight, in any window.
import test_tabs { BoundingBox, BrowserTab, css, open_blank_tab, open_tab, wait }
import ./chart { Chart }
import ./commands { editing_keys }
import ./design { Design }
import ./helpers { cell, link_to, open_design }

with test_tabs

fn is_inside(inner: BoundingBox, outer: BoundingBox) -> Bool {
  outer.x <= inner.x
    and outer.y <= inner.y
    and inner.x + inner.width <= outer.x + outer.width
    and inner.y + inner.height <= outer.y + outer.height
}

fn is_cursor_in_sight(tab: BrowserTab, width: Int, height: Int) -> Bool {
  window = BoundingBox { x: 0.0, y: 0.0, width: F64(width), height: F64(height) }
  cursor = tab.bounding_box(css("#cursor"))
  is_inside(cursor, window)
    and is_inside(cursor, tab.bounding_box(css("#chart")))
    and not cursor.overlaps(tab.bounding_box(css(".controls")))
}

test "the cursor isn't hidden under the buttons in a narrow window" {
  tab = open_tab("/")
  tab.resize(760, 600)
  tab.click(cell(1, 1))
  for _ in 0..20 { tab.press("up") }
  expect not tab.bounding_box(css("#cursor")).overlaps(tab.bounding_box(css(".controls")))
}

test "the keys can bring a wide round's count into sight" {
  tab = open_design(Design { name: "Wide", chart: Chart.of(body: "[{"k".repeat(48)}]") })
  tab.press_in(css("#chart"), "home")
  (count, frame) = (tab.bounding_box(css(".count")), tab.bounding_box(css("#chart")))
  expect count.x + count.width <= frame.x + frame.width
}

test "at any width, the keys keep the cursor in sight, and Home shows the round's count" {
  set_time_limit(3m)
  tab = open_design(Design {
    name: "Large",
    chart: Chart.of(body: "[{"k".repeat(40)}] ".repeat(18)),
  })

  for width in [320, 640, 660, 760, 900, 1060, 1280] {
    tab.resize(width, 480)
    for (key, presses) in [("up", 17), ("end", 1), ("down", 17), ("home", 1)] {
      for _ in 0..presses { tab.press_in(css("#chart"), key) }
      expect is_cursor_in_sight(tab, width, 480)
    }

    expect is_inside(tab.bounding_box(css(".current .count")), tab.bounding_box(css("#chart")))
  }
}

test "in a short window, the arrows keep the cursor in sight" {
  set_time_limit(2m)
  tab = open_tab("/")
  tab.resize(683, 330)
  tab.click(cell(1, 1))
  for key in ["up", "down"] {
    for _ in 0..20 {
      tab.press(key)
      expect is_cursor_in_sight(tab, 683, 330)
    }
  }
}

fn open_touch_screen(address: Str = "/") -> BrowserTab {
  tab = open_blank_tab()
  tab.add_touch_screen()
  tab.visit(address)
  tab
}

test "on a phone held either way, each new round is typed in sight" {
  set_time_limit(5m)
  tab = open_touch_screen()
  for (width, height) in [(667, 375), (667, 320), (740, 300), (844, 340), (390, 800)] {
    tab.resize(width, height)
    tab.tap("My hats")
    tab.tap("New hat")
    for _ in 0..5 {
      for button in ["Add a round", "purl"] {
        tab.tap(button)
        expect is_cursor_in_sight(tab, width, height)
      }
    }
  }
}

// They're in an order in which each is there to press.
const editing_buttons: List<Text> = [
  "Shape a crown", "Add a round", "Go to round 2", "Fill round 2 with knits", "Undo", "Redo",
  "purl", "Insert a cell", "Delete this cell", "Start the repeat at this cell",
  "End the repeat at this cell", "Mark every round like this one", "Copy this round", "Brim",
  "Remove this round",
]

// The buttons are at their tallest on a touch screen, in the narrowest window of each layout.
test "every key and button brings the cursor into sight, wherever the page was scrolled to" {
  set_time_limit(5m)
  (width, height) = each((320, 300), (641, 300), (1057, 300), (1280, 800))
  chart = Chart.of(body: "[{"k".repeat(16)}] ".repeat(14))
  tab = open_touch_screen(address: link_to(Design { name: "Tall", chart }))
  tab.resize(width, height)
  tab.click("Dismiss")

  var hidden_after: List<Text> = []
  for button in editing_buttons {
    wait(1s)  // Two quick taps in one place would count as one.
    tab.tap(button)
    if not is_cursor_in_sight(tab, width, height) { hidden_after.push(button) }
  }

  keys = editing_keys.map(command => Text(command.keys)) + ["p", "ctrl+z", "ctrl+y"]
  for at, key in keys {
    tab.focus(css("#chart"))
    tab.scroll_by(css("#chart"), 0.0, if at % 2 == 0 { 3000.0 } else { -3000.0 })
    tab.press(key)
    if not is_cursor_in_sight(tab, width, height) { hidden_after.push(key) }
  }

  expect hidden_after == []
}
