// A browser may take its GPU away for a while.
import shading { vec2 }
import test_tabs { BrowserTab, becomes_true, css, wait }
import ../sea/chart
import ../sea/route { Route }
import ./kit/landmarks { fulmar, juniper, open_water }
import ./kit/picture { is_frost, picture, zoomed_picture }
import ./kit/pointer { finger_down, point_at }
import ./kit/tabs { draw_plates, open_world, story_on }

with test_tabs

test "a census is exact through a storm and the loss of the GPU, and its print comes back" {
  set_time_limit(8m)
  tab = open_world()
  tab.click("Storm")
  tab.click("Count from Fulmar")
  wait(2s)
  tab.lose_gpu(missing_for: 1s)
  expect becomes_true(60s, () => story_on(tab).starts_with("The census from Fulmar"))
  expect tab.is_checked("Storm")
  expect tab.texts(css(".census li")) == ["100,000 found", "0 doubles", "0 missed"]
  draw_plates(tab)
  expect picture(tab).shows(fulmar - vec2(0, 92), is_frost)
  expect picture(tab, selector: ".census canvas").shows(fulmar - vec2(0, 106), is_frost)
}

fn lose_the_sea(tab: BrowserTab) {
  tab.lose_gpu(missing_for: 3s)
  expect becomes_true(3s, () => tab.is_visible("This page needs WebGPU."))
}

fn wait_for_the_sea(tab: BrowserTab) {
  expect becomes_true(5s, () => tab.is_visible(css("canvas.sea")))
  wait(100ms)
}

test "an island can still be touched after the GPU was lost under a finger" {
  set_time_limit(8m)
  tab = open_world()
  sea = picture(tab)
  finger_down(tab, sea.pixel_of(open_water))
  lose_the_sea(tab)
  tab.finger_up()
  wait_for_the_sea(tab)
  finger_down(tab, sea.pixel_of(fulmar))
  tab.finger_up()
  expect story_on(tab).starts_with("The wave from Fulmar")
}

test "whatever a press held when the sea was taken away, it holds nothing afterward" {
  set_time_limit(8m)
  tab = open_world()
  tab.click("Zoom in")
  zoomed = zoomed_picture(tab)
  held = each(fulmar, open_water, Route.of(chart.link(:fulmar, :eider)).at(0.5))
  point_at(tab, zoomed.pixel_of(held))
  tab.pointer_down()
  lose_the_sea(tab)
  tab.pointer_up()
  wait_for_the_sea(tab)

  // The mouse only passes over it now, and is let go on Juniper after a press somewhere else.
  before = tab.bounding_box("Count from Fulmar")
  point_at(tab, zoomed.pixel_of(held + vec2(120, 20)))
  tab.hover(css("h1"))
  tab.pointer_down()
  point_at(tab, zoomed.pixel_of(juniper))
  tab.pointer_up()
  expect tab.bounding_box("Count from Fulmar") == before and tab.value("Channel") == ""
  finger_down(tab, zoomed.pixel_of(fulmar))
  tab.finger_up()
  expect story_on(tab).starts_with("The wave from Fulmar")
}
