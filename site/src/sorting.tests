// The button that sorts the sizes.
import test_tabs { BrowserTab, css, open_tab }
import ./chart { Chart }
import ./design { Design }
import ./examples
import ./helpers {
  cell, click_in_my_hats, enter, open_design, pattern_lines, shared_link, show_several, summary,
  type_keys,
}
import ./sizing { HeadSize, Inches }

with test_tabs

const sort_button = "Sort smallest first"
const usual: List<Text> = ["24 weeks", "28 weeks", "32 weeks", "36 weeks", "Full term"]

fn sort(tab: BrowserTab) -> BrowserTab {
  tab.click("Sizes")
  tab.click(sort_button)
  tab
}

fn open_hearts(sizes: List<HeadSize>) -> BrowserTab {
  open_design(Design { ..examples.all()[0], sizes })
}

// The names in the table, which every other list of the sizes has to agree with.
fn order(tab: BrowserTab) -> List<Text> {
  _ = pattern(tab)
  ticks = tab.texts(css(".ticks label"))
  tab.click("Sizes")
  names = List.filled_by(tab.count(css("tbody tr")), at => tab.value("Name of size {at + 1}"))
  expect ticks == names and tab.texts(css(".lineup figcaption")) == names
  expect tab.texts(css("aside .sizes button")) == names
  names
}

fn chosen(tab: BrowserTab) -> List<Text> { tab.texts(css("aside .sizes [aria-pressed='true']")) }

// The summary and then the lines of the pattern for several sizes.
fn pattern(tab: BrowserTab) -> List<Text> { summary(show_several(tab)) + pattern_lines(tab) }

fn add_22_weeks() -> BrowserTab {
  tab = open_tab("/")
  tab.click("32 weeks")
  tab.click("Sizes")
  tab.click("Add a size")
  enter(tab, "Name of size 6", "22 weeks")
  enter(tab, "Head for 22 weeks", "7.5")
  enter(tab, "Height for 22 weeks", "3")
  tab
}

test "an added size stays last until the sizes are sorted" {
  tab = add_22_weeks()
  expect order(tab) == usual + ["22 weeks"]
  expect order(sort(tab)) == ["22 weeks"] + usual
  expect tab.is_disabled(sort_button) and chosen(tab) == ["32 weeks"]
  for line in [
    "Sizes: 22 weeks (24 weeks, 28 weeks, 32 weeks, 36 weeks, Full term).",
    "For a head of 7.5 (8.5, 10, 11.5, 12.75, 14) in.",
    "Cast on 56 (64, 72, 80, 88, 104) stitches loosely. Join in the round without twisting, and place a marker.",
    "Work rounds 6–11 a total of 3 (4, 5, 6, 7, 8) times.",
  ] {
    expect pattern(tab).has(line)
  }

  expect tab.texts(css(".leaflet mark"))[..5] == ["32 weeks", "11.5", "10", "4.64", "80"]
}

test "a sort is one step for Undo and Redo, and is saved and shared" {
  tab = sort(add_22_weeks())
  tab.click("Undo")
  expect order(tab) == usual + ["22 weeks"] and chosen(tab) == ["32 weeks"]
  expect tab.value("Head for 22 weeks") == "7.50" and tab.value("Height for 22 weeks") == "3.00"
  expect tab.is_enabled(sort_button)
  tab.click("Redo")
  expect order(tab) == ["22 weeks"] + usual and chosen(tab) == ["32 weeks"]
  tab.reload()
  expect order(tab) == ["22 weeks"] + usual and chosen(tab) == ["32 weeks"]
  friend = open_tab(shared_link(tab), browser: "friend")
  expect order(friend) == ["22 weeks"] + usual
}

test "equal heads go by the wanted height, and sizes that are equal in both keep their order" {
  lines = pattern(sort(open_hearts([
    HeadSize { name: "Wren", head: 10, height: 5 },
    HeadSize { name: "Robin", head: 10, height: 4 },
    HeadSize { name: "Lark", head: 9.5, height: 6 },
    HeadSize { name: "Finch", head: 10, height: 4 },
  ])))

  expect lines[0] == "Sizes: Lark (Robin, Finch, Wren)."
  expect lines.has("Work rounds 6–11 a total of 9 (5, 5, 7) times.")
}

test "the smaller head comes first, even if both cast on the same" {
  lines = pattern(sort(open_hearts([
    HeadSize { name: "Short", head: 11.5, height: 4 },
    HeadSize { name: "Tall", head: 11.49, height: 5.5 },
  ])))

  expect lines[0] == "Sizes: Tall (Short)." and lines[4].starts_with("Cast on 80 stitches")
  expect lines.has("Work rounds 6–11 a total of 8 (5) times.")
}

test "a link opens in its own order, and its ticks and warnings move with their sizes" {
  chart = Chart.of(brim: "[kkkkkkkk] ".repeat(5), body: "[kkkkkkkk] ".repeat(31))
  deep = Design { name: "Deep", chart }
  sizes = deep.sizes.reversed().map(size => HeadSize { ..size, is_ticked: size.name != "32 weeks" })
  tab = open_design(Design { ..deep, sizes })
  expect pattern(tab)[0] == "Sizes: Full term (36 weeks, 28 weeks, 24 weeks)."
  tab.reload()
  expect order(tab) == usual.reversed()

  lines = pattern(sort(tab))
  expect lines[0] == "Sizes: 24 weeks (28 weeks, 36 weeks, Full term)."
  expect lines.filter(line => line.starts_with("Take care")) == [
    "Take care, 28 weeks: this hat comes out too short for that head.",
    "Take care, 36 weeks: this hat comes out too tall for that head.",
    "Take care, Full term: this hat comes out too tall for that head.",
  ]
}

test "there's nothing to sort in the examples, or in a hat with one size" {
  set_time_limit(2m)
  tab = open_tab("/")
  tab.click("Sizes")
  for example in examples.all() {
    click_in_my_hats(tab, "Open {example.name}")
    tab.click("Sizes")
    expect tab.value("Name of the hat") == example.name and tab.is_disabled(sort_button)
  }

  single = open_hearts([HeadSize { name: "Doll", head: 6, height: 2 }])
  expect order(single) == ["Doll"] and single.is_disabled(sort_button)
}

test "an edited size stays where it is, and is sorted while the chart has a flag" {
  tab = open_tab("/")
  tab.click("Sizes")
  enter(tab, "Head for 24 weeks", "15")
  tab.click("Chart")
  tab.click(cell(2, 1))
  type_keys(tab, "o")
  others: List<Text> = [
    "28 weeks: 9 too few",
    "32 weeks: 10 too few",
    "36 weeks: 11 too few",
    "Full term: 13 too few",
  ]

  expect tab.texts(css(".finding li")) == ["24 weeks: 14 too few"] + others
  tab.click("Sizes")
  expect tab.value("Name of size 1") == "24 weeks"

  tab.click(sort_button)
  expect tab.value("Name of size 5") == "24 weeks"
  tab.click("Chart")
  expect tab.texts(css(".finding li")) == others + ["24 weeks: 14 too few"]
}

test "the button fits a phone, and its sort is undone from the keyboard" {
  set_time_limit(2m)
  tab = add_22_weeks()
  tab.resize(320, 740)
  expect not tab.overflows_horizontally(css("html"))
    and not tab.overflows_horizontally(css(".foot"))
  tab.focus(sort_button)
  tab.press("enter")
  expect tab.value("Name of size 1") == "22 weeks"
  tab.press("ctrl+z")
  expect tab.value("Name of size 6") == "22 weeks"
}

test "twelve sizes of a chart at its limits are sorted" {
  set_time_limit(3m)
  chart = Chart.of(body: "[{"kp".repeat(50)}] ".repeat(150))
  sizes = List.filled_by(12, at => HeadSize { name: "{at}", head: Inches(19 + at), height: 5 })
  tab = sort(open_design(Design { name: "Large", chart, sizes: sizes.reversed() }))
  expect order(tab) == sizes.map(size => size.name) and chosen(tab) == ["9"]
}
