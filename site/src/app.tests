import shading { vec2 }
import test_tabs { open_tab, wait }
import ./looking { draw, is_gold, is_land, is_water, open_world, picture }

with test_tabs

const fulmar = vec2(730, 490)
const dunlin = vec2(1290, 190)
const open_water = vec2(520, 330)

// A point on the channel from Iona to Alder, soon after it leaves Iona.
const leaving_iona = vec2(108, 610)

test "the picture has water, land, and tokens in lagoons and channels" {
  set_time_limit(2m)
  tab = open_world()
  draw(tab)
  sea = picture(tab)
  expect sea.shows(open_water, is_water) and not sea.shows(open_water, is_gold)
  expect sea.shows(dunlin + vec2(56, 0), is_land)
  expect sea.shows(fulmar, is_gold) and sea.shows(dunlin, is_gold)
  expect sea.shows(leaving_iona, is_gold)
}

test "a browser with no GPU is told so" {
  tab = open_tab("/")
  wait(100ms)
  expect tab.is_visible("This page needs WebGPU.")
}
