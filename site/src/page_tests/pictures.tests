// What the sea shows, before, during and after a census.
import shading { vec2 }
import test_tabs { css, wait }
import ../sea/chart
import ../sea/route { Route }
import ./kit/landmarks { alder, dunlin, fulmar, iona, iona_to_alder, open_water }
import ./kit/picture { is_frost, is_gold, is_green, is_land, is_pale, is_water, is_white, picture }
import ./kit/pointer { click_at }
import ./kit/tabs { draw, open_world }

with test_tabs

test "the picture has water, land, and tokens in lagoons and channels" {
  set_time_limit(8m)
  tab = open_world()
  draw(tab)
  sea = picture(tab)
  expect sea.shows(open_water, is_water) and not sea.shows(open_water, is_gold)
  expect sea.shows(dunlin + vec2(56, 0), is_land)
  expect sea.shows(fulmar, is_gold) and sea.shows(dunlin, is_gold)
  expect sea.shows(iona_to_alder.at(0.2), is_gold)
  expect tab.texts(css(".stage .key li"))
    == ["not yet counted", "marker", "counted", "its frozen record"]

  // The ring that invites a touch is 13.5 seconds into its pulses.
  expect sea.shows(fulmar - vec2(0, 129), is_green)
}

test "an island's name is beside it" {
  set_time_limit(8m)
  tab = open_world()
  sea = picture(tab)
  expect (sea.point_under_name("Dunlin") - (dunlin - vec2(0, 108))).length() < 3
  expect (sea.point_under_name("Iona") - (iona + vec2(0, 116))).length() < 3
}

test "a touch sends a marker, and tokens turn green only behind it" {
  set_time_limit(8m)
  tab = open_world()
  sea = picture(tab)
  click_at(tab, sea.pixel_of(iona))
  wait(300ms)
  draw(tab)

  // The ripple is a quarter of the way through its time, and so halfway out.
  expect sea.shows(iona - vec2(54 + 42.5, 0), is_pale)

  // After 2.4 seconds, the marker is just past halfway.
  wait(1.9s)
  draw(tab)
  expect sea.shows(iona_to_alder.at(0.51), is_white)
  expect sea.shows(iona_to_alder.at(0.42), is_green) and sea.shows(iona_to_alder.at(0.58), is_gold)
  expect sea.shows(Route.of(chart.link(:heron, :iona)).end - vec2(12, 14), is_green)
  expect sea.shows(alder, is_gold)
  wait(3s)
  draw(tab)
  expect sea.shows(alder, is_green) and sea.shows(fulmar, is_gold)
  expect not sea.shows(iona_to_alder.at(0.51), is_white)
  expect sea.shows(iona_to_alder.at(0.2), is_green)
    and not sea.shows(iona_to_alder.at(0.2), is_gold)
}

test "recorded tokens freeze into a print, which stays after the tokens turn gold again" {
  set_time_limit(8m)
  tab = open_world()
  sea = picture(tab)
  click_at(tab, sea.pixel_of(fulmar))
  wait(1.5s)
  draw(tab)
  expect sea.shows(fulmar - vec2(0, 92), is_frost) and not sea.shows(alder - vec2(0, 75), is_frost)
  wait(30s)
  draw(tab)
  expect sea.shows(fulmar, is_gold) and sea.shows(alder - vec2(0, 75), is_frost)

  // Fulmar recorded first, so it listened long on its way in. Bracken's first marker came from
  // Fulmar, so it recorded nothing on that channel.
  expect sea.shows(Route.of(chart.link(:cairn, :fulmar)).beside(0.5, -45), is_frost)
  expect not sea.shows(Route.of(chart.link(:fulmar, :bracken)).beside(0.6, 22), is_frost)
}
