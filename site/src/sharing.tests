import codec
import json
import test_tabs { css, open_tab }
import ./design { Design }
import ./examples
import ./helpers { cell, drawn_round, enter, type_keys }
import ./sizing { Gauge }

with test_tabs

test "a link brings a hat to a friend, once, and leaves her own alone" {
  tab = open_tab("/")
  enter(tab, "Name of the hat", "Zoë's #1 hat")
  tab.click(cell(6, 1))
  type_keys(tab, "o\\")
  tab.click("Share")
  address = "/#{(tab.copied() else "").cut('#').1 else ""}"

  friend = open_tab(address, browser: "friend")
  expect friend.value("Name of the hat") == "Zoë's #1 hat"
  expect drawn_round(friend, 6) == "[o\\kkkkkk]" and not friend.address().contains("hat/")
  friend.visit(address)
  friend.click("My hats")
  expect friend.count(css(".gallery li")) == 5
  friend.click("Open Little Hearts")
  expect drawn_round(friend, 6) == "[kkkkkkkk]"
}

test "the Share button's link has the gauge, the sizes and the yarns too" {
  tab = open_tab("/")
  tab.click("Sizes")
  enter(tab, "Rounds per inch", "9")
  enter(tab, "Stretch to fit, in percent", "5")
  tab.click("Remove 28 weeks")
  tab.click("Main color: Sky")
  tab.click("Share")
  fragment = (tab.copied() else "").cut('#').1 else ""

  hearts = examples.all()[0]
  expect link.design_in(fragment) == Design {
    ..hearts,
    gauge: Gauge { stitches: 8, rounds: 9 },
    ease: 5,
    sizes: hearts.sizes[..1] + hearts.sizes[2..],
    main: :sky,
  }

  // The friend's own Little Hearts has the same name and chart, but isn't this hat.
  friend = open_tab("/#{fragment}", browser: "friend")
  friend.click("Sizes")
  expect friend.value("Rounds per inch") == "9.00"
}

test "a link that's cut short or breaks a limit is refused" {
  good = json.encode(examples.blank())
  broken = [
    good[..40],
    good.replace(`"body_end":5`, `"body_end":6`),
    good.replace(`"stitches":8.00`, `"stitches":0`),
    good.replace("[kkkkkkkk]", "[{"k".repeat(101)}]"),
  ]

  for text in broken {
    tab = open_tab("/#hat/{codec.base64_url(text)}")
    expect tab.has_text(css(".toasts"), "That link is damaged")
    expect tab.value("Name of the hat") == "Little Hearts"
  }
}
