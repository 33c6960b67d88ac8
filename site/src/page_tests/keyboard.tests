// What a pointer can do on the sea, a keyboard can do too.
import test_tabs { BrowserTab, css }
import ../sea/chart { Isle }
import ./kit/picture { picture, zoomed_picture }
import ./kit/tabs { channels_on, dig, is_inside, open_on_a_laptop, open_world, story_on }

with test_tabs

fn is_in_view(tab: BrowserTab, island: Str) -> Bool {
  is_inside(tab.bounding_box("Count from {island}"), tab.bounding_box(css("canvas.sea")))
}

test "a keyboard can dig a way back from Lantern, and count from there" {
  set_time_limit(8m)
  tab = open_world()
  dig(tab, "Lantern", "Eider")
  tab.press_in("Count from Lantern", "enter")
  expect story_on(tab)
    == "The wave from Lantern has reached 1 of 12 islands, with 2 markers under way."
}

test "+ and − double and halve the sea, up to eight times its size, and 0 shows it all" {
  set_time_limit(8m)
  tab = open_on_a_laptop()
  (whole, story) = (picture(tab), story_on(tab))
  tab.focus(css(".stage"))
  presses: List<(Str, Int, F32)> = [
    ("+", 1, 2), ("+", 1, 4), ("-", 1, 2), ("-", 1, 1), ("+", 12, 8), ("0", 1, 1),
  ]
  for (key, times, size) in presses {
    for _ in 0..times { tab.press(key) }
    expect (zoomed_picture(tab).scale / whole.scale - size).abs() < 0.01
    expect tab.is_disabled("Zoom in") == (size == 8) and story_on(tab) == story
  }

  expect (zoomed_picture(tab).corner - whole.corner).length() < 1
}

test "a keyboard can zoom in and then move to Iona" {
  set_time_limit(8m)
  tab = open_world()
  tab.press_in("Zoom in", "enter")
  expect not is_in_view(tab, "Iona")
  for _ in 0..6 {
    tab.press("left")
    tab.press("down")
  }

  expect is_in_view(tab, "Iona")
}

test "a keyboard can dig from every island and to every island, and digs just that channel" {
  set_time_limit(8m)
  tab = open_world()
  var expected = channels_on(tab)
  for index, from in Isle.all {
    to = Isle.all[(index + 7) % 12]
    dig(tab, from.title, to.title)
    title = "{from.title} → {to.title}"
    if not expected.has(title) { expected.push(title) }
    expect channels_on(tab) == expected.sorted() and tab.value("Channel") == title
    expect tab.is_focused("Dig a channel")
  }
}

test "a keyboard digs nothing from an island to itself, or when it backs out" {
  set_time_limit(8m)
  tab = open_world()
  before = channels_on(tab)
  tab.press_in("Dig a channel", "enter")
  tab.type("From", "Iona")
  tab.type("To", "Iona")
  expect tab.is_disabled("Dig it")
  tab.type("To", "Dunlin")
  expect tab.is_enabled("Dig it")
  if each(false, true) { tab.press("escape") } else { tab.press_in("Cancel", "enter") }
  expect tab.count(css("dialog")) == 0 and channels_on(tab) == before
}

test "a keyboard can bring every island's name into view, however far it has zoomed in" {
  set_time_limit(8m)
  tab = open_world()
  for _ in 0..each(1, 3) { tab.press_in("Zoom in", "enter") }
  tab.focus(css(".stage"))
  sea = tab.bounding_box(css("canvas.sea"))
  for isle in Isle.all {
    for _ in 0..60 {
      name = tab.bounding_box("Count from {isle.title}")
      if is_inside(name, sea) { break }
      if name.x < sea.x { tab.press("left") }
      if name.y < sea.y { tab.press("up") }
      if name.x + name.width > sea.x + sea.width { tab.press("right") }
      if name.y + name.height > sea.y + sea.height { tab.press("down") }
    }

    expect is_in_view(tab, isle.title)
  }
}
