import test_tabs { becomes_true, css, wait }
import ./page_tests/kit/tabs { is_inside, open_world }
import ./sea/chart

with test_tabs

test "on a laptop, the key isn't written over what Heron recorded" {
  set_time_limit(8m)
  tab = open_world(width: 1280, height: 720)
  tab.click("Count from Heron")
  expect not tab.bounding_box(css(".isle small")).overlaps(tab.bounding_box(css(".stage .key")))
}

test "in any window, every island's name and count is in view, with nothing over it" {
  set_time_limit(8m)
  tab = open_world()
  for isle in chart.Isle.all[..10] { tab.click("Count from {isle.title}") }
  expect becomes_true(20s, () => tab.count(css(".isle small")) == 12)
  var spoiled = List<Text>()
  for width in [320, 390, 600, 899, 900, 1100, 1280, 1920] {
    for height in [390, 520, 720, 1080] {
      tab.resize(width, height)
      wait(100ms)
      sea = tab.bounding_box(css("canvas.sea"))
      things = tab.bounding_boxes(css("main :is(button, li, p, select, label)"))
      for island, name in tab.bounding_boxes(css(".isle")) {
        if not is_inside(name, sea) or things.count(thing => thing.overlaps(name)) != 1 {
          spoiled.push("{chart.name_of(island)} at {width} by {height}")
        }
      }
    }
  }

  expect spoiled == []
}
