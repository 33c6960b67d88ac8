import shading { vec2 }
import test_tabs { BrowserTab, becomes_true, css, open_tab, wait }
import ./page/story
import ./page_tests/kit/landmarks {
  alder, dunlin, eider, fulmar, iona, iona_to_alder, juniper, kittiwake, lantern, mid_chart,
  open_water,
}
import ./page_tests/kit/picture {
  is_cream, is_frost, is_gold, is_green, is_land, is_pale, is_red, is_water, is_white, picture,
  zoomed_picture,
}
import ./page_tests/kit/pointer { Stroke, click_at, drag_through, finger_down, pinch, point_at }
import ./page_tests/kit/tabs {
  channels_on, draw, draw_plates, is_inside, numbers_in, open_world, story_on,
}
import ./picture/swarm
import ./sea/chart
import ./sea/route { Route }
import ./sea/survey { Method }
import ./world { World }

with test_tabs

test "the picture has water, land, and tokens in lagoons and channels" {
  set_time_limit(8m)
  tab = open_world()
  draw(tab)
  sea = picture(tab)
  expect sea.shows(open_water, is_water) and not sea.shows(open_water, is_gold)
  expect sea.shows(dunlin + vec2(56, 0), is_land)
  expect sea.shows(fulmar, is_gold) and sea.shows(dunlin, is_gold)
  expect sea.shows(iona_to_alder.at(0.2), is_gold)
  expect tab.texts(css(".stage .key li"))
    == ["not yet counted", "marker", "counted", "its frozen record"]

  // The ring that invites a touch is 13.5 seconds into its pulses.
  expect sea.shows(fulmar - vec2(0, 129), is_green)
}

test "a touch sends a marker, and tokens turn green only behind it" {
  set_time_limit(8m)
  tab = open_world()
  sea = picture(tab)
  click_at(tab, sea.pixel_of(iona))
  wait(300ms)
  draw(tab)

  // The ripple is a quarter of the way through its time, and so halfway out.
  expect sea.shows(iona - vec2(54 + 42.5, 0), is_pale)

  // After 2.4 seconds, the marker is just past halfway.
  wait(1.9s)
  draw(tab)
  expect sea.shows(iona_to_alder.at(0.51), is_white)
  expect sea.shows(iona_to_alder.at(0.42), is_green) and sea.shows(iona_to_alder.at(0.58), is_gold)
  expect sea.shows(Route.of(chart.link(:heron, :iona)).end - vec2(12, 14), is_green)
  expect sea.shows(alder, is_gold)
  wait(3s)
  draw(tab)
  expect sea.shows(alder, is_green) and sea.shows(fulmar, is_gold)
  expect not sea.shows(iona_to_alder.at(0.51), is_white)
  expect sea.shows(iona_to_alder.at(0.2), is_green)
    and not sea.shows(iona_to_alder.at(0.2), is_gold)
}

test "recorded tokens freeze into a print, which stays after the tokens turn gold again" {
  set_time_limit(8m)
  tab = open_world()
  sea = picture(tab)
  click_at(tab, sea.pixel_of(fulmar))
  wait(1.5s)
  draw(tab)
  expect sea.shows(fulmar - vec2(0, 92), is_frost) and not sea.shows(alder - vec2(0, 75), is_frost)
  wait(30s)
  draw(tab)
  expect sea.shows(fulmar, is_gold) and sea.shows(alder - vec2(0, 75), is_frost)

  // Fulmar recorded first, so it listened long on its way in. Bracken's first marker came from
  // Fulmar, so it recorded nothing on that channel.
  expect sea.shows(Route.of(chart.link(:cairn, :fulmar)).beside(0.5, -45), is_frost)
  expect not sea.shows(Route.of(chart.link(:fulmar, :bracken)).beside(0.6, 22), is_frost)
}

test "a touch on Lantern begins nothing, and rings the islands that it can't reach" {
  set_time_limit(8m)
  tab = open_world()
  sea = picture(tab)
  click_at(tab, sea.pixel_of(lantern))
  draw(tab)
  expect story_on(tab)
    == "A census can't begin from Lantern. Its markers would never reach 10 islands. "
      + "Drag from it to dig a channel."
  expect sea.shows(lantern, is_gold)
  expect sea.shows(dunlin + vec2(46 + 36, 0), is_red)
  expect not sea.shows(kittiwake - vec2(34 + 36, 0), is_red)
}

test "the page tells of a census, and each island's label has what it recorded" {
  set_time_limit(8m)
  tab = open_world()
  expect story_on(tab) == "100,000 tokens are on the move. Touch an island to count them."
  tab.click("Count from Iona")
  expect story_on(tab) == "The wave from Iona has reached 1 of 12 islands, with 1 marker under way."
  expect tab.texts(css(".isle:has(small)")).map(label => label.starts_with("Iona ")) == [true]
  wait(5.5s)
  expect story_on(tab)
    == "The wave from Iona has reached 2 of 12 islands, with 2 markers under way."
  wait(25s)
  [ashore, afloat] = numbers_in(story_on(tab)) else panic("the census is over")
  expect story_on(tab)
    == "The census from Iona found {ashore.with_commas()} tokens on islands and {afloat.with_commas()} in channels."
  expect ashore + afloat == 100_000
  expect numbers_in(tab.texts(css(".isle")).join(" ")).sum() == ashore
}

test "the census's figures are exact, and the naive count's show its misses and doubles" {
  set_time_limit(8m)
  tab = open_world()
  expect tab.texts(css(".census :is(strong, li)")) == ["0", "0 found", "0 doubles"]
  tab.click("Count from Fulmar")
  expect tab.texts(css(".census strong")) == tab.texts(css(".isle small"))
  wait(25s)
  expect tab.texts(css(".census :is(strong, li)"))
    == ["100,000", "100,000 found", "0 doubles", "0 missed"]
  naive = tab.texts(css(".naive :is(strong, li)"))
  [total, found, doubles, missed] = numbers_in(naive.join(" ")) else panic("the clerk is done")
  expect naive[2].ends_with(" doubles") and naive[3].ends_with(" missed")
  expect doubles > 1000 and missed > 1000 and doubles != missed
  expect found + doubles == total and found + missed == 100_000

  // The clerk came to Fulmar first, so tokens slipped in behind there, and to Alder late.
  draw_plates(tab)
  (exact, clerks) =
    (picture(tab, selector: ".census canvas"), picture(tab, selector: ".naive canvas"))
  (fulmars_petals, alders_petals) = (fulmar - vec2(0, 106), alder - vec2(0, 80))
  expect exact.shows(fulmars_petals, is_frost) and not exact.shows(fulmars_petals, is_red)
  expect exact.shows(alders_petals, is_frost) and not exact.shows(alders_petals, is_cream)
  expect clerks.shows(fulmars_petals - vec2(0, 6), is_red) and clerks.shows(alders_petals, is_cream)
}

test "the naive count's print can be enlarged, until an island is touched" {
  set_time_limit(8m)
  tab = open_world()
  sea = picture(tab)
  click_at(tab, sea.pixel_of(fulmar))
  wait(9s)
  expect tab.count(css(".isle small")) < 12
  tab.click("Enlarge the naive count's print")
  expect tab.count(css(".isle small")) == 12
  [missed, doubles] = numbers_in(story_on(tab)) else panic("the story is of the naive count")
  expect tab.texts(css(".naive li"))[1..]
    == ["{doubles.with_commas()} doubles", "{missed.with_commas()} missed"]
  draw(tab)
  expect sea.shows(fulmar + vec2(13, -115), is_red) and sea.shows(alder - vec2(0, 72), is_cream)
  expect not sea.shows(fulmar, is_green)
  click_at(tab, sea.pixel_of(alder))
  draw(tab)
  expect sea.shows(fulmar, is_green) and not sea.shows(fulmar + vec2(13, -115), is_red)
}

test "an island's name is beside it" {
  set_time_limit(8m)
  tab = open_world()
  sea = picture(tab)
  expect (sea.point_under_name("Dunlin") - (dunlin - vec2(0, 108))).length() < 3
  expect (sea.point_under_name("Iona") - (iona + vec2(0, 116))).length() < 3
}

test "a drag along a channel sets its speed and marks its banks, and so does the slider" {
  set_time_limit(8m)
  tab = open_world()
  sea = picture(tab)
  drag_through(tab, sea.pixels_of([iona_to_alder.at(0.5), iona_to_alder.at(0.4)]))
  expect tab.value("Channel") == "Iona → Alder" and tab.texts(css("output")) == ["0.50×"]
  draw(tab)
  expect sea.shows(iona_to_alder.beside(0.5, 23), is_pale)
  expect not sea.shows(Route.of(chart.link(:heron, :iona)).beside(0.5, 23), is_pale)

  // At four times the usual speed, the marker crosses in 1.2 seconds.
  tab.type("Speed", "4")
  expect tab.texts(css("output")) == ["4.00×"]
  click_at(tab, sea.pixel_of(iona))
  wait(1.1s)
  expect tab.count(css(".isle small")) == 1
  wait(200ms)
  expect tab.count(css(".isle small")) == 2
}

test "a drag between islands digs a channel, which carries tokens until it's closed" {
  set_time_limit(8m)
  tab = open_world()
  sea = picture(tab)
  dug = Route.of(chart.link(:lantern, :dunlin))
  point_at(tab, sea.pixel_of(lantern))
  tab.pointer_down()
  point_at(tab, sea.pixel_of(dunlin))
  draw(tab)
  expect sea.shows(dug.beside(0.3, 23), is_pale) and not sea.shows(dug.at(0.15), is_gold)
  expect sea.shows(dug.at(0.3), is_pale) and not sea.shows(dug.at(0.32), is_pale)
  tab.pointer_up()
  expect tab.value("Channel") == "Lantern → Dunlin" and tab.count(css(".isle small")) == 0
  wait(1s)
  draw(tab)
  expect sea.shows(dug.at(0.15), is_gold)
  click_at(tab, sea.pixel_of(lantern))
  expect story_on(tab).starts_with("The wave from Lantern has reached 1 of 12 islands")
  tab.click("Close it")
  wait(3s)
  expect tab.is_visible("It closes after this census.")

  // It's empty now, as a trickle is once it has dried up, and the rest of the sea is still drawn.
  draw(tab)
  expect sea.shows(lantern, is_green) and sea.shows(iona_to_alder.at(0.2), is_gold)
  expect not sea.shows(dug.at(0.5), is_gold) and not sea.shows(dug.beside(0.5, 8), is_green)
  expect becomes_true(40s, () => tab.value("Channel") == "")
  expect tab.texts(css(".census strong")) == ["100,000"]
}

test "a closing channel is a way back from Lantern until it's gone" {
  set_time_limit(8m)
  tab = open_world()
  drag_through(tab, picture(tab).pixels_of([lantern, eider]))
  tab.click("Count from Fulmar")
  expect tab.value("Channel") == "Lantern → Eider"
  tab.click("Close it")
  wait(1s)
  tab.click("Count from Lantern")
  expect story_on(tab).starts_with("The wave from Fulmar has reached 2 of 12 islands")
  wait(30s)
  expect tab.texts(css(".census li")) == ["100,000 found", "0 doubles", "0 missed"]
  expect not channels_on(tab).has("Lantern → Eider")
  tab.click("Count from Lantern")
  expect story_on(tab).starts_with("A census can't begin from Lantern.")
}

test "a reload keeps no channel, speed or print" {
  set_time_limit(8m)
  tab = open_world()
  fresh = tab.screen()
  drag_through(tab, picture(tab).pixels_of([lantern, dunlin]))
  tab.type("Channel", "Iona → Alder")
  tab.type("Speed", "4")
  tab.click("Count from Fulmar")
  tab.reload()
  wait(200ms)
  expect tab.screen() == fresh and not channels_on(tab).has("Lantern → Dunlin")
  tab.type("Channel", "Iona → Alder")
  expect tab.texts(css("output")) == ["1.00×"]
}

test "a dig that's given up, by dragging back to its island, leaves the last print alone" {
  set_time_limit(8m)
  tab = open_world()
  sea = picture(tab)
  click_at(tab, sea.pixel_of(fulmar))
  expect becomes_true(30s, () => story_on(tab).starts_with("The census from Fulmar"))
  before = story_on(tab)
  drag_through(tab, sea.pixels_of([iona, open_water, iona]))
  expect story_on(tab) == before and tab.texts(css(".census strong")) == ["100,000"]
}

test "a press that wanders begins no census, even on one island, but one that slips a little does" {
  set_time_limit(8m)
  tab = open_world()
  sea = picture(tab)
  stops = [iona, alder, open_water, iona_to_alder.at(0.5)]
  for first in stops {
    for second in stops {
      if first == second { continue }
      for last in stops {
        drag_through(tab, sea.pixels_of([first, second, last]))
        expect tab.count(css(".isle small")) == 0
      }
    }
  }

  drag_through(tab, sea.pixels_of([iona, iona + vec2(50, 0), iona - vec2(0, 40)]))
  expect tab.count(css(".isle small")) == 0
  drag_through(tab, sea.pixels_of([iona, iona + vec2(25, 0), iona - vec2(0, 20)]))
  expect story_on(tab).starts_with("The wave from Iona")
}

test "zooming and panning move the picture, the names and the touch together" {
  set_time_limit(8m)
  tab = open_world()
  sea = picture(tab)
  tab.click("Zoom in")

  // Everything is now twice as far from the middle, so this drag begins on open water.
  (water, shift) = (open_water * 2 - mid_chart, vec2(300, 100))
  drag_through(tab, sea.pixels_of([water, water + shift]))
  (moved_juniper, moved_fulmar) = (juniper * 2 - mid_chart + shift, fulmar * 2 - mid_chart + shift)
  expect (sea.point_under_name("Juniper") - (moved_juniper - vec2(256, 0))).length() < 4
  click_at(tab, sea.pixel_of(moved_juniper))
  expect story_on(tab).starts_with("The wave from Juniper")
  wait(1s)
  draw(tab)
  expect sea.shows(moved_juniper, is_green) and sea.shows(moved_fulmar, is_gold)
}

test "a followed token is ringed, and each count says what it made of it" {
  set_time_limit(8m)
  tab = open_world()
  tab.click("Follow one")
  [token] = numbers_in(tab.texts(css(".census .fate"))[0]) else panic("the token is named")
  expect tab.texts(css(".fate"))
    == List.filled(2, "Token {token.with_commas()} hasn't been counted yet.")
  draw(tab)

  // A twin of the page's world says where the token is. The first frame only started the clock.
  var twin = World()
  for _ in 0..2 { twin.step(0.1) }
  at = swarm.position_of(twin.traffic, u32(token))
  expect picture(tab).shows(at + vec2(13, 0), is_white)
    and picture(tab).shows(at - vec2(0, 13), is_white)
  tab.click("Count from Fulmar")
  wait(22s)
  twin.touch(Int(chart.Isle.fulmar))
  for _ in 0..220 { twin.step(0.1) }
  done = twin.survey else panic("a census has begun")
  fates =
    Method.all.map(method => story.of_token(u32(token), done.sightings(method, u32(token)), true))
  expect tab.texts(css(".fate")) == fates
  expect tab.texts(css(".census .fate"))[0].starts_with("Token {token.with_commas()} was counted ")
}

test "slow motion runs the world at a quarter of its pace" {
  set_time_limit(8m)
  tab = open_world()
  tab.type("Channel", "Iona → Alder")
  tab.type("Speed", "4")
  tab.click("Slow motion")
  tab.click("Count from Iona")
  wait(4.6s)
  expect tab.count(css(".isle small")) == 1
  wait(400ms)
  expect tab.count(css(".isle small")) == 2
}

test "a census is exact through a storm and the loss of the GPU, and its print comes back" {
  set_time_limit(8m)
  tab = open_world()
  tab.click("Storm")
  tab.click("Count from Fulmar")
  wait(2s)
  tab.lose_gpu(missing_for: 1s)
  expect becomes_true(60s, () => story_on(tab).starts_with("The census from Fulmar"))
  expect tab.is_checked("Storm")
  expect tab.texts(css(".census li")) == ["100,000 found", "0 doubles", "0 missed"]
  draw_plates(tab)
  expect picture(tab).shows(fulmar - vec2(0, 92), is_frost)
  expect picture(tab, selector: ".census canvas").shows(fulmar - vec2(0, 106), is_frost)
}

fn lose_the_sea(tab: BrowserTab) {
  tab.lose_gpu(missing_for: 3s)
  expect becomes_true(3s, () => tab.is_visible("This page needs WebGPU."))
}

fn wait_for_the_sea(tab: BrowserTab) {
  expect becomes_true(5s, () => tab.is_visible(css("canvas.sea")))
  wait(100ms)
}

test "an island can still be touched after the GPU was lost under a finger" {
  set_time_limit(8m)
  tab = open_world()
  sea = picture(tab)
  finger_down(tab, sea.pixel_of(open_water))
  lose_the_sea(tab)
  tab.finger_up()
  wait_for_the_sea(tab)
  finger_down(tab, sea.pixel_of(fulmar))
  tab.finger_up()
  expect story_on(tab).starts_with("The wave from Fulmar")
}

test "whatever a press held when the sea was taken away, it holds nothing afterward" {
  set_time_limit(8m)
  tab = open_world()
  tab.click("Zoom in")
  zoomed = zoomed_picture(tab)
  held = each(fulmar, open_water, Route.of(chart.link(:fulmar, :eider)).at(0.5))
  point_at(tab, zoomed.pixel_of(held))
  tab.pointer_down()
  lose_the_sea(tab)
  tab.pointer_up()
  wait_for_the_sea(tab)

  // The mouse only passes over it now, and is let go on Juniper after a press somewhere else.
  before = tab.bounding_box("Count from Fulmar")
  point_at(tab, zoomed.pixel_of(held + vec2(120, 20)))
  tab.hover(css("h1"))
  tab.pointer_down()
  point_at(tab, zoomed.pixel_of(juniper))
  tab.pointer_up()
  expect tab.bounding_box("Count from Fulmar") == before and tab.value("Channel") == ""
  finger_down(tab, zoomed.pixel_of(fulmar))
  tab.finger_up()
  expect story_on(tab).starts_with("The wave from Fulmar")
}

test "a pinch that begins on an island zooms, and doesn't begin a census" {
  set_time_limit(8m)
  tab = open_world()
  sea = picture(tab)
  at = sea.pixel_of(fulmar)
  upward = Stroke { from: at - vec2(0, 60), to: at - vec2(0, 120) }
  pinch(tab, Stroke { from: at, to: at }, upward, lifts_first: 2)
  expect tab.count(css(".isle small")) == 0

  // Fulmar's name was 155 from its middle.
  expect 300 < (sea.point_under_name("Fulmar") - fulmar).length() < 320
}

test "the sea holds still as the words around it change, and the page fits its window" {
  set_time_limit(8m)
  tab = open_world(width: each(390, 1100, 1280), height: 800)
  before = tab.bounding_box(css("canvas.sea"))
  tab.type("Channel", "Kittiwake → Lantern")
  tab.tap("Count from Kittiwake")
  expect story_on(tab).starts_with("A census can't begin from Kittiwake.")
  expect tab.bounding_box(css("canvas.sea")) == before
  expect not tab.overflows_horizontally(css("html"))
}

test "on a laptop, the key isn't written over what Heron recorded" {
  set_time_limit(8m)
  tab = open_world(width: 1280, height: 720)
  tab.click("Count from Heron")
  expect not tab.bounding_box(css(".isle small")).overlaps(tab.bounding_box(css(".stage .key")))
}

test "in any window, every island's name and count is in view, with nothing over it" {
  set_time_limit(8m)
  tab = open_world()
  for isle in chart.Isle.all[..10] { tab.click("Count from {isle.title}") }
  expect becomes_true(20s, () => tab.count(css(".isle small")) == 12)
  var spoiled = List<Text>()
  for width in [320, 390, 600, 899, 900, 1100, 1280, 1920] {
    for height in [390, 520, 720, 1080] {
      tab.resize(width, height)
      wait(100ms)
      sea = tab.bounding_box(css("canvas.sea"))
      things = tab.bounding_boxes(css("main :is(button, li, p, select, label)"))
      for island, name in tab.bounding_boxes(css(".isle")) {
        if not is_inside(name, sea) or things.count(thing => thing.overlaps(name)) != 1 {
          spoiled.push("{chart.name_of(island)} at {width} by {height}")
        }
      }
    }
  }

  expect spoiled == []
}

test "the guide opens and closes" {
  tab = open_tab("/")
  tab.click("How it works")
  expect tab.is_visible("Things to try") and tab.is_visible("Reading the timeline")
  tab.click("Back to the sea")
  expect not tab.is_visible("Things to try")
}

test "a browser with no GPU is told so" {
  tab = open_tab("/")
  wait(100ms)
  expect tab.is_visible("This page needs WebGPU.")
}
