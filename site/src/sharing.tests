import codec
import json
import test_tabs { css, open_tab }
import ./chart { Chart }
import ./design { Design }
import ./examples
import ./helpers {
  cell, click_in_my_hats, drawn_round, enter, hearts_named, knit_in, link_to, open_design,
  saved_shelf, saved_text, shared_link, tally, type_keys,
}
import ./link
import ./sizing { Gauge, HeadSize }

with test_tabs

test "a link brings a hat to a friend, once, and leaves her own alone" {
  tab = open_tab("/")
  enter(tab, "Name of the hat", "Zoë's #1 hat")
  tab.click(cell(6, 1))
  type_keys(tab, "o\\")
  address = shared_link(tab)

  friend = open_tab(address, browser: "friend")
  expect friend.value("Name of the hat") == "Zoë's #1 hat"
  expect drawn_round(friend, 6) == "[o\\kkkkkk]" and not friend.address().contains("hat/")
  friend.visit(address)
  friend.click("My hats")
  expect friend.count(css(".gallery li")) == 5
  friend.click("Open Little Hearts")
  expect drawn_round(friend, 6) == "[kkkkkkkk]"
}

test "a link opens its hat again at her place, but makes a second once that hat has been edited" {
  chart = Chart.of(brim: "[kpkpkpkp] ".repeat(4), body: "[kkkkkkkk]")
  sent = Design { name: "Sent", chart }
  tab = open_design(sent)
  knit_in(tab, "32 weeks", 7)
  tab.visit(link_to(sent))
  tab.click("Knit along")
  expect tally(tab) == "7 of 50 rounds done, in size 32 weeks"

  tab.click("Main color: Sky")
  tab.visit(link_to(sent))
  tab.click("Knit along")
  expect tally(tab) == "0 of 50 rounds done, in size 32 weeks"
  tab.click("My hats")
  expect tab.texts(css(".gallery .name"))[4..] == ["Sent", "Sent"]
  tab.click(css(".gallery li:nth-child(5) .picture"))
  expect tally(tab) == "7 of 50 rounds done, in size 32 weeks"
}

test "a link's hat is only said to be kept if it is, and until then the link stays" {
  is_full = each(false, true)
  tab = open_tab("/")
  tab.click("24 weeks")
  tab.set_storage_full(is_full)
  tab.visit(link_to(hearts_named("Sent", "Doll")))
  is_kept = saved_text(tab).contains("Sent")
  expect is_kept != is_full and tab.value("Name of the hat") == "Sent"
  expect tab.has_text(css("body"), "is now among your hats") == is_kept
  expect tab.address().contains("hat/") != is_kept

  tab.set_storage_full(false)
  tab.reload()
  tab.click("My hats")
  expect tab.texts(css(".gallery .name"))[4..] == ["Sent"]
}

test "the Share button's link has the gauge, the sizes and the yarns too" {
  tab = open_tab("/")
  tab.click("Sizes")
  enter(tab, "Rounds per inch", "9")
  enter(tab, "Stretch to fit, in percent", "5")
  tab.click("Remove 28 weeks")
  tab.click("Main color: Sky")
  address = shared_link(tab)

  hearts = examples.all()[0]
  expect link.design_in(address["/#".size..]) == Design {
    ..hearts,
    gauge: Gauge { stitches: 8, rounds: 9 },
    ease: 5,
    sizes: hearts.sizes[..1] + hearts.sizes[2..],
    main: :sky,
  }

  // The friend's own Little Hearts has the same name and chart, but isn't this hat.
  friend = open_tab(address, browser: "friend")
  friend.click("Sizes")
  expect friend.value("Rounds per inch") == "9.00"
}

test "a link that's cut short or breaks a limit is refused" {
  good = json.encode(examples.blank())
  broken = [
    good[..40],
    good.replace(`"body_end":5`, `"body_end":6`),
    good.replace(`"stitches":8.00`, `"stitches":0`),
    good.replace(`"is_ticked":true`, `"is_ticked":false`),
    good.replace("[kkkkkkkk]", "[{"k".repeat(101)}]"),
  ]

  for text in broken {
    tab = open_tab("/#hat/{codec.base64_url(text)}")
    expect tab.has_text(css(".toasts"), "That link is damaged")
    expect tab.value("Name of the hat") == "Little Hearts"
  }
}

test "a link's long names are cut, and opening it again makes no second copy" {
  sent = hearts_named("ab".repeat(1500), "cd".repeat(1000))
  tab = open_design(sent)
  expect tab.value("Name of the hat") == "ab".repeat(30) and drawn_round(tab, 8) == "[kkccckkk]"
  expect tab.texts(css("aside .sizes button")) == ["cd".repeat(15)]
  expect tab.is_visible("“{"ab".repeat(30)}” is now among your hats.")
  tab.visit(link_to(sent))
  tab.click("My hats")
  expect tab.count(css(".gallery li")) == 5
}

test "whatever names a link holds, only their first characters are saved, and only once" (
  words: Text,
  times: u8,
) {
  set_time_limit(5m)
  text = "{words}é🧶".repeat(times)
  sizes = List.filled_by(3, at => HeadSize { name: "{at}{text}", head: 1, height: 1 })
  sent = Design { name: text, chart: Chart.of(body: "[k]"), sizes }
  tab = open_design(sent)
  tab.visit(link_to(sent))

  saved = saved_shelf(tab)
  [_, _, _, _, added] = saved.projects else panic("there isn't just one more hat")
  kept = added.design
  expect kept.name.char_list() == text.char_list().first_items(60)
  for at, size in sizes {
    expect kept.sizes[at].name.char_list() == size.name.char_list().first_items(30)
    expect HeadSize { ..kept.sizes[at], name: size.name } == size
  }

  expect Design { ..kept, name: text, sizes } == sent and kept.sizes.size == 3
}

test "the longest names that a link can bring fit a phone, wherever they're shown" {
  tab = open_design(hearts_named("W".repeat(3000), "W".repeat(2000)))
  tab.resize(360, 740)
  expect not tab.overflows_horizontally(css(".toasts"))
  tab.click("Dismiss")
  for step in ["Sizes", "Pattern", "Knit along", "Chart"] {
    tab.click(step)
    expect not tab.overflows_horizontally(css("html"))
  }

  // A flag lists its difference for each size by name.
  tab.click("yarn over")
  expect not tab.overflows_horizontally(css("html"))
  click_in_my_hats(tab, "Delete {"W".repeat(60)}")
  expect not tab.overflows_horizontally(css("dialog:not(.gallery)"))
}
