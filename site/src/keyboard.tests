// What a pointer can do on the sea, a keyboard can do too.
import test_tabs { BrowserTab, css }
import ./looking { is_inside, open_world }

with test_tabs

fn dig(tab: BrowserTab, from: Str, to: Str) {
  tab.press_in("Dig a channel", "enter")
  tab.type("From", from)
  tab.type("To", to)
  tab.press_in("Dig it", "enter")
}

fn is_in_view(tab: BrowserTab, island: Str) -> Bool {
  is_inside(tab.bounding_box("Count from {island}"), tab.bounding_box(css("canvas.sea")))
}

test "a keyboard can dig a way back from Lantern, and count from there" {
  set_time_limit(8m)
  tab = open_world()
  dig(tab, "Lantern", "Eider")
  tab.press_in("Count from Lantern", "enter")
  expect tab.texts(css(".story"))
    == ["The wave from Lantern has reached 1 of 12 islands, with 2 markers under way."]
}

test "a keyboard can zoom in and then move to Iona" {
  set_time_limit(8m)
  tab = open_world()
  tab.press_in("Zoom in", "enter")
  expect not is_in_view(tab, "Iona")
  for _ in 0..6 {
    tab.press("left")
    tab.press("down")
  }

  expect is_in_view(tab, "Iona")
}
