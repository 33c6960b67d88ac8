// What the story line says of a touch that's refused, and for how long.
import shading { vec2 }
import test_tabs { BrowserTab, css, wait }
import ./kit/landmarks { dunlin, kittiwake, lantern }
import ./kit/picture { is_gold, is_red, picture }
import ./kit/pointer { click_at }
import ./kit/tabs { draw, open_world, story_on }

with test_tabs

fn refuses_lantern(tab: BrowserTab) -> Bool {
  story_on(tab).starts_with("A census can't begin from Lantern.")
}

test "a touch on Lantern begins nothing, and rings the islands that it can't reach" {
  set_time_limit(8m)
  tab = open_world()
  sea = picture(tab)
  click_at(tab, sea.pixel_of(lantern))
  draw(tab)
  expect story_on(tab)
    == "A census can't begin from Lantern. Its markers would never reach 10 islands. "
      + "Drag from it to dig a channel."
  expect sea.shows(lantern, is_gold)
  expect sea.shows(dunlin + vec2(46 + 36, 0), is_red)
  expect not sea.shows(kittiwake - vec2(34 + 36, 0), is_red)
}

test "in slow motion, a refusal gives way to the news of the wave after seven seconds" {
  set_time_limit(8m)
  tab = open_world()
  tab.click("Slow motion")
  tab.click("Count from Fulmar")
  wait(1s)
  tab.click("Count from Lantern")
  wait(6s)
  expect refuses_lantern(tab)
  wait(2s)
  expect story_on(tab)
    == "The wave from Fulmar has reached 1 of 12 islands, with 3 markers under way."
}

test "a refusal lasts seven seconds when slow motion is turned on meanwhile" {
  set_time_limit(8m)
  tab = open_world()
  tab.click("Count from Lantern")
  wait(3s)
  tab.click("Slow motion")
  wait(3s)
  expect refuses_lantern(tab)
  wait(2s)
  expect story_on(tab) == "100,000 tokens are on the move. Touch an island to count them."
}

// The world's clock falls behind the viewer's in slow motion, when frames are scarce, and while the
// tab is hidden and has none.
type Pause = plain | switching_slow_motion | hidden

fn sit_through(tab: BrowserTab, pause: Pause, time: Duration) {
  if pause == :switching_slow_motion { tab.click("Slow motion") }
  if pause == :hidden { tab.hide() }
  wait(time)
  if pause == :hidden { tab.show() }
}

test "a refusal lasts seven seconds by the viewer's clock, whatever the world's clock does" {
  set_time_limit(8m)
  tab = open_world()
  var mistimed = List<Text>()
  for frames_a_second in [10, 4] {
    tab.set_frame_rate(frames_a_second)
    for before in Pause.all {
      for during in Pause.all {
        sit_through(tab, before, 1s)
        tab.click("Count from Lantern")
        sit_through(tab, during, 6.5s)
        wait(400ms)
        has_stayed = refuses_lantern(tab)
        wait(400ms)
        if not has_stayed or refuses_lantern(tab) {
          mistimed.push("{before.name}, then {during.name}, at {frames_a_second}")
        }
      }
    }
  }

  expect mistimed == []
}

test "an accepted touch or a dig ends a refusal at once" {
  set_time_limit(8m)
  tab = open_world()
  tab.click("Count from Lantern")
  expect refuses_lantern(tab)
  tab.click("Count from Fulmar")
  expect story_on(tab).starts_with("The wave from Fulmar")
  tab.click("Count from Lantern")
  expect refuses_lantern(tab)
  tab.click("Dig a channel")
  tab.click("Dig it")
  expect story_on(tab).starts_with("The wave from Fulmar")
}

fn figures_on(tab: BrowserTab) -> List<Text> {
  tab.texts(css(".story, .isle, .plate :is(strong, li)"))
}

test "a second touch on Fulmar is refused for a while, and changes no figure" {
  set_time_limit(8m)
  tab = open_world()
  tab.click("Count from Fulmar")
  wait(1s)
  tab.click("Count from Fulmar")
  refusal = "Fulmar has already recorded. It records only once in a census."
  expect story_on(tab) == refusal
  wait(6.8s)
  expect tab.texts(css(".story.refused")) == [refusal]
  wait(1.2s)
  expect story_on(tab).starts_with("The wave from Fulmar")
  wait(9s)
  expect story_on(tab).starts_with("The census from Fulmar")
  touched_twice = figures_on(tab)
  tab.close()
  touched_once = open_world()
  touched_once.click("Count from Fulmar")
  wait(18s)
  expect figures_on(touched_once) == touched_twice
}

test "Lantern says that it has recorded too, until the census finishes" {
  set_time_limit(8m)
  tab = open_world()
  tab.click("Count from Fulmar")
  wait(14s)
  tab.click("Count from Lantern")
  refusal = "Lantern has already recorded. It records only once in a census."
  expect story_on(tab) == refusal
  wait(2s)
  expect story_on(tab) == refusal
  wait(1s)
  expect story_on(tab).starts_with("The census from Fulmar found")
}

test "the newest refusal replaces the last, and rings islands only if they can't be reached" {
  set_time_limit(8m)
  tab = open_world()
  (sea, around_dunlin) = (picture(tab), dunlin + vec2(46 + 36, 0))
  tab.click("Count from Fulmar")
  tab.click("Count from Fulmar")
  wait(3s)
  tab.click("Count from Lantern")
  draw(tab)
  expect refuses_lantern(tab) and sea.shows(around_dunlin, is_red)
  wait(5s)
  expect refuses_lantern(tab)
  tab.click("Count from Fulmar")
  draw(tab)
  expect story_on(tab).starts_with("Fulmar has already") and not sea.shows(around_dunlin, is_red)
  wait(5s)
  expect story_on(tab).starts_with("Fulmar has already")
  tab.click("Count from Kittiwake")
  expect story_on(tab).starts_with("Kittiwake has already recorded.")
}
