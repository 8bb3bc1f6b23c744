import test_tabs { css, open_tab }
import ./chart { Chart }
import ./design { Design }
import ./helpers { cell, open_design }

with test_tabs

test "the cursor isn't hidden under the buttons in a narrow window" {
  tab = open_tab("/")
  tab.resize(760, 600)
  tab.click(cell(1, 1))
  for _ in 0..20 { tab.press("up") }
  expect not tab.bounding_box(css("#cursor")).overlaps(tab.bounding_box(css(".controls")))
}

test "the keys can bring a wide round's count into sight" {
  tab = open_design(Design { name: "Wide", chart: Chart.of(body: "[{"k".repeat(48)}]") })
  tab.press_in(css("#chart"), "home")
  (count, frame) = (tab.bounding_box(css(".count")), tab.bounding_box(css("#chart")))
  expect count.x + count.width <= frame.x + frame.width
}
