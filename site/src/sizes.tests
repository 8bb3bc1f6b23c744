import test_tabs { css, open_blank_tab }
import ./chart { Chart }
import ./design { Design }
import ./helpers { enter, open_design, open_sizes, outcomes }
import ./sizing { Gauge, HeadSize, Inches }

with test_tabs

test "every size shows its whole repeats and what they measure" {
  tab = open_sizes()
  expect tab.texts(css("th")) == [
    "Size", "Head (in)", "Height (in)", "Repeats", "Hat around", "Body worked", "Hat height", "Fit",
    "Remove",
  ]
  expect outcomes(tab, "repeats")
    == ["8 64 sts", "9 72 sts", "10 80 sts", "11 88 sts", "13 104 sts"]
  expect outcomes(tab, "circumference") == [
    "8.00 in 20.3 cm", "9.00 in 22.9 cm", "10.00 in 25.4 cm", "11.00 in 27.9 cm",
    "13.00 in 33.0 cm",
  ]
  expect outcomes(tab, "body")[..2] == ["4× 39 rounds in all", "5× 45 rounds in all"]
  expect outcomes(tab, "hat_height")[..2] == ["3.55 in 9.0 cm", "4.09 in 10.4 cm"]
  expect outcomes(tab, "fit") == List<Text>.filled(5, "Good")
    and tab.count(css(".lineup .hat")) == 5
}

test "the gauge and the stretch resize every hat" {
  tab = open_sizes()
  enter(tab, "Stitches per inch", "5.5")
  enter(tab, "Rounds per inch", "7")
  expect outcomes(tab, "repeats")[0] == "5 40 sts"
  expect outcomes(tab, "circumference")[0] == "7.27 in 18.5 cm"
  expect outcomes(tab, "body")[0] == "2× 27 rounds in all"
  enter(tab, "Stretch to fit, in percent", "0")
  expect outcomes(tab, "repeats")[0] == "6 48 sts"
}

test "a gauge that makes no sense is turned down" {
  tab = open_sizes()
  for text in ["0", "-8", "80", "eight", ""] {
    enter(tab, "Stitches per inch", text)
    expect outcomes(tab, "repeats")[0] == "8 64 sts" and tab.is_disabled("Undo")
  }

  expect tab.has_text(css(".toasts"), "If you counted over 4 inches, divide by 4.")
  enter(tab, "Head for 24 weeks", "31")
  expect tab.has_text(css(".toasts"), "from 1 to 30 inches")
    and tab.value("Head for 24 weeks") == "8.50"
}

test "a size is added, named, measured and chosen" {
  tab = open_sizes()
  tab.click("Add a size")
  enter(tab, "Name of size 6", "Doll")
  enter(tab, "Head for Doll", "6.5")
  enter(tab, "Height for Doll", "2")
  enter(tab, "Name of size 6", " ")
  tab.click("Doll")
  expect tab.texts(css(".figures dd"))[..4] == ["6.00 in", "6 repeats", "1.91 in", "21 rounds"]
}

test "removing sizes keeps the chosen one, and always leaves one" {
  tab = open_sizes()
  tab.click("Remove 24 weeks")
  expect tab.attribute("32 weeks", "aria-pressed") == "true"
  tab.click("Undo")
  expect tab.attribute("32 weeks", "aria-pressed") == "true"
  tab.click("Redo")
  expect tab.value("Name of size 1") == "28 weeks"
  for name in ["32 weeks", "Full term", "36 weeks"] { tab.click("Remove {name}") }
  expect tab.is_disabled("Remove 28 weeks") and outcomes(tab, "repeats") == ["9 72 sts"]
}

test "the figures count edge stitches once, and cast on what the first round uses" {
  tab = open_design(Design {
    name: "Edges",
    chart: Chart.of(brim: "v[vkkkk]k", crown: "kk[///]k"),
    gauge: Gauge { stitches: 6, rounds: 8 },
    ease: 15,
    sizes: [HeadSize { name: "Doll", head: 12, height: 4 }],
  })

  // The aim is 61.2 stitches, so there are twelve repeats of five, and two at the edges.
  expect tab.texts(css(".figures dd"))
    == ["10.33 in", "12 repeats", "0.25 in", "2 rounds", "62", "for a head of 12.00 in"]
  expect tab.texts(css(".round-note .count")) == ["39 sts", "75 sts"]
  tab.click("Sizes")
  expect tab.texts(css(".outcome"))
    == ["12 62 sts", "10.33 in 26.2 cm", "No body 2 rounds in all", "0.25 in 0.6 cm", "Too short"]
}

test "each field changes its own figure, and no other" {
  tab = open_sizes()
  fields: List<(Text, Text, Text)> = [
    ("Rounds per inch", "11.00", "9.25"),
    ("Stitches per inch", "8.00", "6.75"),
    ("Stretch to fit, in percent", "10", "15"),
    ("Head for 24 weeks", "8.50", "7.75"),
    ("Height for 24 weeks", "3.50", "3.25"),
    ("Height for 32 weeks", "4.50", "4.75"),
    ("Head for 32 weeks", "11.50", "12.00"),
    ("Name of size 5", "Full term", "Newborn"),
  ]

  for changed in 0..fields.size {
    enter(tab, fields[changed].0, fields[changed].2)
    for at, (label, before, after) in fields {
      expect tab.value(label) == if at <= changed { after } else { before }
    }
  }
}

test "a design can have twelve sizes, and no more" {
  tab = open_sizes()
  for _ in 0..7 { tab.click("Add a size") }
  expect outcomes(tab, "repeats").size == 12 and tab.is_disabled("Add a size")
}

test "a chart with nothing to cast on has no measurements" {
  tab = open_design(Design { name: "Empty", chart: Chart.of(body: "kk[]") })
  tab.click("Sizes")
  expect tab.has_text(css(".sizing"), "there are no hats to measure")
  expect tab.count(css(".outcome")) == 0 and tab.count(css(".figures")) == 0
}

test "the keyboard can reach every tooltip, such as why a hat is too tight" {
  tab = open_design(Design { name: "Wide", chart: Chart.of(body: "[{"k".repeat(36)}]") })
  for step in ["Chart", "Pattern", "Knit along", "Sizes"] {
    tab.click(step)
    expect tab.texts(css("[data-tip]:not(button, input, [tabindex='0'])")).is_empty()
  }

  expect tab.count(css(".badge[data-tip]")) == 3
}

test "a stretch that's out of range is turned down with the range" {
  for text in ["-1", "16"] {
    tab = open_sizes()
    enter(tab, "Stretch to fit, in percent", text)
    expect tab.has_text(css("body"), "from 0 to 15") and tab.is_disabled("Undo")
  }
}

test "a typed gauge or measurement is rounded to a hundredth, and its field shows that" {
  tab = open_sizes()
  enter(tab, "Stitches per inch", "5.625")
  expect tab.value("Stitches per inch") == "5.63"
  expect outcomes(tab, "repeats")[2] == "7 56 sts"
  expect outcomes(tab, "circumference")[2].starts_with("9.95 in")

  // The first of these leaves the gauge as it was, and the others have more digits than a float.
  for (text, shown) in [
    ("5.634", "5.63"), ("7.3333333333333333333333", "7.33"), ("5.6249999999999999999999", "5.62"),
  ] {
    enter(tab, "Stitches per inch", text)
    expect tab.value("Stitches per inch") == shown
  }

  enter(tab, "Head for 24 weeks", "8.125")
  expect tab.value("Head for 24 weeks") == "8.13"
}

test "a figure is rounded before its range is checked" {
  tab = open_sizes()
  enter(tab, "Stitches per inch", "1.995")
  expect tab.value("Stitches per inch") == "2.00" and not tab.has_text(css("body"), "from 2 to 20")
  enter(tab, "Rounds per inch", "1.994")
  expect tab.value("Rounds per inch") == "11.00"
  expect tab.has_text(css(".toasts"), "A gauge is from 2 to 20 per inch.")
}

test "a figure can be typed with the decimal mark and the digits of a knitter's language" {
  typed = [("de", "5,5", "5,625"), ("ar-EG", "٥٫٥", "٥٫٦٢٥"), ("ja", "５．５", "５．６２５")]
  for (language, short, long) in typed {
    tab = open_blank_tab(browser: language)
    tab.set_language(language)
    tab.visit("/")
    tab.click("Sizes")
    enter(tab, "Head for 32 weeks", short)
    expect tab.texts(css(".figures dd")).last() == "for a head of 5.50 in"
    enter(tab, "Head for 32 weeks", long)
    expect tab.value("Head for 32 weeks") == "5.63"
  }
}

test "text that isn't a number is refused, however late it goes wrong" {
  for text in ["eight", "5.625x", "5.6251 in", "5.6.2", "22.5/4"] {
    tab = open_sizes()
    enter(tab, "Stitches per inch", text)
    expect tab.has_text(css("body"), "This isn't valid.") and tab.is_disabled("Undo")
  }
}

table Field | label: Str          | first: Int | low: Int | high: Int {
  stitches  | "Stitches per inch" | 800        | 200      | 2000
  rounds    | "Rounds per inch"   | 1100       | 200      | 2000
  head      | "Head for Doll"     | 500        | 100      | 3000
  height    | "Height for Doll"   | 100        | 100      | 3000
}

type Digit = Int where 0 <= it <= 9
type Hundredths = Int where 0 <= it <= 3100

test "every field takes the nearest hundredth to any number, if that's in its range" (
  field: Field,
  hundredths: Hundredths,
  more: List<Digit>,
) {
  set_time_limit(5m)
  sizes: List<HeadSize> = [HeadSize { name: "Doll", head: 5, height: 1 }]
  tab = open_design(Design { name: "Small", chart: Chart.of(body: "[k]"), sizes })
  tab.click("Sizes")
  enter(tab, field.label, "{Inches.units(hundredths)}{more.map(digit => "{digit}").join("")}")

  nearest = if (more.first() else 0) >= 5 { hundredths + 1 } else { Int(hundredths) }
  is_taken = field.low <= nearest <= field.high
  expect tab.value(field.label) == "{Inches.units(if is_taken { nearest } else { field.first })}"
  expect tab.has_text(css("body"), "is from {field.low / 100} to {field.high / 100}") != is_taken
}

test "the narrowest phone shows all of \"57 rounds in all\"" {
  tab = open_sizes()
  tab.resize(320, 740)
  expect outcomes(tab, "body")[3] == "7× 57 rounds in all"
  expect not tab.overflows_horizontally(css("tbody tr:nth-child(4) [data-field='body']"))
}

test "at any width, no figure or warning in the table is cut off, however long it is" {
  set_time_limit(3m)
  tab = open_design(Design {
    name: "Extremes",
    chart: Chart.of(brim: "[{"k".repeat(100)}] [{"/".repeat(50)}]", body: "[{"k".repeat(50)}]"),
    gauge: Gauge { stitches: 20, rounds: 20 },
    sizes: [
      HeadSize { name: "Least", head: 1, height: 1 },
      HeadSize { name: "Most", head: 30, height: 30 },
    ],
  })

  tab.click("Sizes")
  var cut_at: List<Int> = []
  for width in 320..=1400 by 40 {
    tab.resize(width, 740)
    if tab.overflows_horizontally(css("tbody td, .outcome, .badge")) { cut_at.push(width) }
  }

  expect cut_at == []
}
