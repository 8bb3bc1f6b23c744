import test_tabs { css, open_tab }
import ./helpers { cell, click_in_my_hats, drawn_round, type_keys }

with test_tabs

test "a new hat and a copy leave the others alone, even after Undo" {
  tab = open_tab("/")
  click_in_my_hats(tab, "Copy Little Hearts")
  tab.click(cell(6, 1))
  type_keys(tab, "p")
  click_in_my_hats(tab, "New hat")
  expect tab.is_disabled("Undo") and tab.is_visible("Shape a crown")
  click_in_my_hats(tab, "Open Little Hearts")
  expect drawn_round(tab, 6) == "[kkkkkkkk]"
  click_in_my_hats(tab, "Open Little Hearts copy")
  expect drawn_round(tab, 6) == "[pkkkkkkk]"
}

test "going back to an earlier hat ends Undo, and that hat is the one that a reload opens" {
  tab = open_tab("/")
  click_in_my_hats(tab, "Open Sailor Stripes")
  tab.click("Main color: Sky")
  expect not tab.is_disabled("Undo")
  click_in_my_hats(tab, "Open Snowdrop Lace")
  expect tab.is_disabled("Undo")
  tab.reload()
  expect tab.value("Name of the hat") == "Snowdrop Lace"
}

test "deleting one hat leaves another open" {
  tab = open_tab("/")
  click_in_my_hats(tab, "Open Sailor Stripes")
  click_in_my_hats(tab, "Delete Pumpkin Seed")
  tab.click("Delete")
  expect tab.texts(css(".gallery .name")) == ["Little Hearts", "Snowdrop Lace", "Sailor Stripes"]
  tab.click("Close")
  expect tab.value("Name of the hat") == "Sailor Stripes"
}

test "deleting asks first, and leaves the last hat" {
  tab = open_tab("/")
  click_in_my_hats(tab, "Delete Little Hearts")
  tab.click("Cancel")
  expect tab.count(css(".gallery li")) == 4
  for name in ["Little Hearts", "Pumpkin Seed", "Sailor Stripes"] {
    tab.click("Delete {name}")
    tab.click("Delete")
  }

  expect tab.is_disabled("Delete Snowdrop Lace")
  tab.click("Close")
  expect tab.value("Name of the hat") == "Snowdrop Lace"
}
