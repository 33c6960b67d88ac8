import shading { vec2 }
import test_tabs { open_tab, wait }
import ./looking {
  draw, is_frost, is_gold, is_green, is_land, is_red, is_water, is_white, open_world, picture,
}
import ./sea/chart
import ./sea/route { Route }

with test_tabs

const fulmar = vec2(730, 490)
const dunlin = vec2(1290, 190)
const iona = vec2(140, 720)
const alder = vec2(190, 230)
const lantern = vec2(1330, 760)
const kittiwake = vec2(1110, 880)
const open_water = vec2(520, 330)

// This channel is 524 long, and at the usual speed a marker covers 110 in a second.
const iona_to_alder = Route.of(chart.link(:iona, :alder))

test "the picture has water, land, and tokens in lagoons and channels" {
  set_time_limit(2m)
  tab = open_world()
  draw(tab)
  sea = picture(tab)
  expect sea.shows(open_water, is_water) and not sea.shows(open_water, is_gold)
  expect sea.shows(dunlin + vec2(56, 0), is_land)
  expect sea.shows(fulmar, is_gold) and sea.shows(dunlin, is_gold)
  expect sea.shows(iona_to_alder.at(0.2), is_gold)
}

test "a touch sends a marker, and tokens turn green only behind it" {
  set_time_limit(2m)
  tab = open_world()
  sea = picture(tab)
  sea.tap(iona)
  wait(300ms)
  draw(tab)

  // The ripple is a quarter of the way through its time, and so halfway out.
  expect sea.shows(iona - vec2(54 + 42.5, 0), color => color.r > 110 and color.b >= color.r)

  // After 2.4 seconds, the marker is just past halfway.
  wait(1.9s)
  draw(tab)
  expect sea.shows(iona_to_alder.at(0.51), is_white)
  expect sea.shows(iona_to_alder.at(0.42), is_green) and sea.shows(iona_to_alder.at(0.58), is_gold)
  expect sea.shows(Route.of(chart.link(:heron, :iona)).end - vec2(12, 14), is_green)
  expect sea.shows(alder, is_gold)
  wait(3s)
  draw(tab)
  expect sea.shows(alder, is_green) and sea.shows(fulmar, is_gold)
  expect not sea.shows(iona_to_alder.at(0.51), is_white)
}

test "recorded tokens freeze into a print, which stays after the tokens turn gold again" {
  set_time_limit(2m)
  tab = open_world()
  sea = picture(tab)
  sea.tap(fulmar)
  wait(1.5s)
  draw(tab)
  expect sea.shows(fulmar - vec2(0, 92), is_frost) and not sea.shows(alder - vec2(0, 75), is_frost)
  wait(30s)
  draw(tab)
  expect sea.shows(fulmar, is_gold) and sea.shows(alder - vec2(0, 75), is_frost)

  // Fulmar recorded first, so it listened long on its way in. Bracken's first marker came from
  // Fulmar, so it recorded nothing on that channel.
  expect sea.shows(Route.of(chart.link(:cairn, :fulmar)).beside(0.5, -45), is_frost)
  expect not sea.shows(Route.of(chart.link(:fulmar, :bracken)).beside(0.6, 22), is_frost)
}

test "a touch on Lantern begins nothing, and rings the islands that it can't reach" {
  set_time_limit(2m)
  tab = open_world()
  sea = picture(tab)
  sea.tap(lantern)
  draw(tab)
  expect sea.shows(lantern, is_gold)
  expect sea.shows(dunlin + vec2(46 + 36, 0), is_red)
  expect not sea.shows(kittiwake - vec2(34 + 36, 0), is_red)
}

test "a browser with no GPU is told so" {
  tab = open_tab("/")
  wait(100ms)
  expect tab.is_visible("This page needs WebGPU.")
}
