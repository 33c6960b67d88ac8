// What the page says of the census and the naive count.
import shading { vec2 }
import test_tabs { css, wait }
import ../page/story
import ../picture/swarm
import ../sea/chart
import ../sea/survey { Method }
import ../world { World }
import ../world_helpers { latest, run }
import ./kit/landmarks { alder, dunlin, fulmar, lantern }
import ./kit/picture { is_cream, is_frost, is_red, is_white, picture }
import ./kit/pointer { click_at, drag_through }
import ./kit/tabs { channels_on, draw, draw_plates, number_in, numbers_in, open_world, story_on }

with test_tabs

test "README.md's first census goes as it says, whenever Fulmar is touched" {
  set_time_limit(8m)
  tab = open_world()
  wait(each(0s, 4.3s, 30s))
  click_at(tab, picture(tab).pixel_of(fulmar))
  expect story_on(tab)
    == "The wave from Fulmar has reached 1 of 12 islands, with 3 markers under way."
  wait(17s)
  expect tab.texts(css(".census li")) == ["100,000 found", "0 doubles", "0 missed"]
  expect numbers_in(story_on(tab)).sum() == 100_000
  [_, doubles, missed] = tab.texts(css(".naive li")).map(number_in) else panic("the clerk is done")
  expect doubles > 2000 and missed > 2000
}

test "the page tells of a census, and each island's label has what it recorded" {
  set_time_limit(8m)
  tab = open_world()
  expect story_on(tab) == "100,000 tokens are on the move. Touch an island to count them."
  tab.click("Count from Iona")
  expect story_on(tab) == "The wave from Iona has reached 1 of 12 islands, with 1 marker under way."
  expect tab.texts(css(".isle:has(small)")).map(label => label.starts_with("Iona ")) == [true]
  wait(5.5s)
  expect story_on(tab)
    == "The wave from Iona has reached 2 of 12 islands, with 2 markers under way."
  wait(25s)
  [ashore, afloat] = numbers_in(story_on(tab)) else panic("the census is over")
  expect story_on(tab)
    == "The census from Iona found {ashore.with_commas()} tokens on islands and {afloat.with_commas()} in channels."
  expect ashore + afloat == 100_000
  expect numbers_in(tab.texts(css(".isle")).join(" ")).sum() == ashore
}

test "the census's figures are exact, and the naive count's show its misses and doubles" {
  set_time_limit(8m)
  tab = open_world()
  expect tab.texts(css(".census :is(strong, li)")) == ["0", "0 found", "0 doubles"]
  tab.click("Count from Fulmar")
  expect tab.texts(css(".census strong")) == tab.texts(css(".isle small"))
  wait(25s)
  expect tab.texts(css(".census :is(strong, li)"))
    == ["100,000", "100,000 found", "0 doubles", "0 missed"]
  naive = tab.texts(css(".naive :is(strong, li)"))
  [total, found, doubles, missed] = numbers_in(naive.join(" ")) else panic("the clerk is done")
  expect naive[2].ends_with(" doubles") and naive[3].ends_with(" missed")
  expect doubles > 1000 and missed > 1000 and doubles != missed
  expect found + doubles == total and found + missed == 100_000

  // The clerk came to Fulmar first, so tokens slipped in behind there, and to Alder late.
  draw_plates(tab)
  (exact, clerks) =
    (picture(tab, selector: ".census canvas"), picture(tab, selector: ".naive canvas"))
  (fulmars_petals, alders_petals) = (fulmar - vec2(0, 106), alder - vec2(0, 80))
  expect exact.shows(fulmars_petals, is_frost) and not exact.shows(fulmars_petals, is_red)
  expect exact.shows(alders_petals, is_frost) and not exact.shows(alders_petals, is_cream)
  expect clerks.shows(fulmars_petals - vec2(0, 6), is_red) and clerks.shows(alders_petals, is_cream)
}

test "a followed token is ringed, and each count says what it made of it" {
  set_time_limit(8m)
  tab = open_world()
  tab.click("Follow one")
  [token] = numbers_in(tab.texts(css(".census .fate"))[0]) else panic("the token is named")
  expect tab.texts(css(".fate"))
    == List.filled(2, "Token {token.with_commas()} hasn't been counted yet.")
  draw(tab)

  // A twin of the page's world says where the token is. The first frame only started the clock.
  var twin = World()
  run(edit twin, 0.2)
  at = swarm.position_of(twin.traffic, u32(token))
  expect picture(tab).shows(at + vec2(13, 0), is_white)
    and picture(tab).shows(at - vec2(0, 13), is_white)
  tab.click("Count from Fulmar")
  wait(22s)
  twin.touch(Int(chart.Isle.fulmar))
  run(edit twin, 22)
  done = latest(twin)
  fates =
    Method.all.map(method => story.of_token(u32(token), done.sightings(method, u32(token)), true))
  expect tab.texts(css(".fate")) == fates
  expect tab.texts(css(".census .fate"))[0].starts_with("Token {token.with_commas()} was counted ")
}

test "slow motion runs the world at a quarter of its pace" {
  set_time_limit(8m)
  tab = open_world()
  tab.type("Channel", "Iona → Alder")
  tab.type("Speed", "4")
  tab.click("Slow motion")
  tab.click("Count from Iona")
  wait(4.6s)
  expect tab.count(css(".isle small")) == 1
  wait(400ms)
  expect tab.count(css(".isle small")) == 2
}

test "a reload keeps no channel, speed or print" {
  set_time_limit(8m)
  tab = open_world()
  fresh = tab.screen()
  drag_through(tab, picture(tab).pixels_of([lantern, dunlin]))
  tab.type("Channel", "Iona → Alder")
  tab.type("Speed", "4")
  tab.click("Count from Fulmar")
  tab.reload()
  wait(200ms)
  expect tab.screen() == fresh and not channels_on(tab).has("Lantern → Dunlin")
  tab.type("Channel", "Iona → Alder")
  expect tab.texts(css("output")) == ["1.00×"]
}
