// The dialog that "How it works" opens.
import test_tabs { css, open_tab }

with test_tabs

test "the guide opens and closes" {
  tab = open_tab("/")
  tab.click("How it works")
  expect tab.is_visible("Things to try") and tab.is_visible("Reading the timeline")
  tab.click("Back to the sea")
  expect not tab.is_visible("Things to try")
}

test "the guide says what becomes of the markers" {
  tab = open_tab("/")
  tab.click("How it works")
  expect tab.has_text(
    css(".guide"),
    "nobody can fetch back a marker that has left, so it turns gray",
  )
}
