// Setting a channel's speed, and digging and closing one.
import test_tabs { BrowserTab, becomes_true, css, wait }
import ../sea/chart
import ../sea/route { Route }
import ./kit/landmarks { dunlin, eider, fulmar, iona, iona_to_alder, lantern }
import ./kit/picture { is_gold, is_green, is_pale, picture }
import ./kit/pointer { click_at, drag_through, point_at }
import ./kit/tabs { channels_on, dig, draw, open_on_a_laptop, open_world, story_on }

with test_tabs

fn speed_on(tab: BrowserTab) -> List<Text> { tab.texts(css("output")) }

test "a drag along a channel sets its speed and marks its banks, and so does the slider" {
  set_time_limit(8m)
  tab = open_world()
  sea = picture(tab)
  drag_through(tab, sea.pixels_of([iona_to_alder.at(0.5), iona_to_alder.at(0.4)]))
  expect tab.value("Channel") == "Iona → Alder" and speed_on(tab) == ["0.50×"]
  draw(tab)
  expect sea.shows(iona_to_alder.beside(0.5, 23), is_pale)
  expect not sea.shows(Route.of(chart.link(:heron, :iona)).beside(0.5, 23), is_pale)

  // At four times the usual speed, the marker crosses in 1.2 seconds.
  tab.type("Speed", "4")
  expect speed_on(tab) == ["4.00×"]
  click_at(tab, sea.pixel_of(iona))
  wait(1.1s)
  expect tab.count(css(".isle small")) == 1
  wait(200ms)
  expect tab.count(css(".isle small")) == 2
}

test "a drag between islands digs a channel, which carries tokens until it's closed" {
  set_time_limit(8m)
  tab = open_world()
  sea = picture(tab)
  dug = Route.of(chart.link(:lantern, :dunlin))
  point_at(tab, sea.pixel_of(lantern))
  tab.pointer_down()
  point_at(tab, sea.pixel_of(dunlin))
  draw(tab)
  expect sea.shows(dug.beside(0.3, 23), is_pale) and not sea.shows(dug.at(0.15), is_gold)
  expect sea.shows(dug.at(0.3), is_pale) and not sea.shows(dug.at(0.32), is_pale)
  tab.pointer_up()
  expect tab.value("Channel") == "Lantern → Dunlin" and tab.count(css(".isle small")) == 0
  wait(1s)
  draw(tab)
  expect sea.shows(dug.at(0.15), is_gold)
  click_at(tab, sea.pixel_of(lantern))
  expect story_on(tab).starts_with("The wave from Lantern has reached 1 of 12 islands")
  tab.click("Close it")
  wait(3s)
  expect tab.is_visible("It closes after this census.")

  // It's empty now, as a trickle is once it has dried up, and the rest of the sea is still drawn.
  draw(tab)
  expect sea.shows(lantern, is_green) and sea.shows(iona_to_alder.at(0.2), is_gold)
  expect not sea.shows(dug.at(0.5), is_gold) and not sea.shows(dug.beside(0.5, 8), is_green)
  expect becomes_true(40s, () => tab.value("Channel") == "")
  expect tab.texts(css(".census strong")) == ["100,000"]
}

test "a closing channel is a way back from Lantern until it's gone" {
  set_time_limit(8m)
  tab = open_world()
  drag_through(tab, picture(tab).pixels_of([lantern, eider]))
  tab.click("Count from Fulmar")
  expect tab.value("Channel") == "Lantern → Eider"
  tab.click("Close it")
  wait(1s)
  tab.click("Count from Lantern")
  expect story_on(tab).starts_with("The wave from Fulmar has reached 2 of 12 islands")
  wait(30s)
  expect tab.texts(css(".census li")) == ["100,000 found", "0 doubles", "0 missed"]
  expect not channels_on(tab).has("Lantern → Eider")
  tab.click("Count from Lantern")
  expect story_on(tab).starts_with("A census can't begin from Lantern.")
}

fn slow_iona_to_alder(tab: BrowserTab) {
  tab.type("Channel", "Iona → Alder")
  tab.type("Speed", "-2")
  expect speed_on(tab) == ["0.50×"]
}

test "digging a channel that's already there only chooses it" {
  set_time_limit(8m)
  tab = open_on_a_laptop()
  slow_iona_to_alder(tab)
  tab.type("Channel", "Choose a channel")
  expect tab.value("Channel") == ""
  dig(tab, "Iona", "Alder")
  expect channels_on(tab).size == 21
  expect tab.value("Channel") == "Iona → Alder" and speed_on(tab) == ["0.50×"]
}

test "a channel that's kept while it drains stays, at its own speed" {
  set_time_limit(8m)
  tab = open_on_a_laptop()
  slow_iona_to_alder(tab)
  tab.click("Close it")
  expect tab.texts(css(".channel :is(small, output, button)")) == ["It's draining.", "Keep it"]
  wait(500ms)
  tab.click("Keep it")
  expect speed_on(tab) == ["0.50×"]
  wait(3s)
  expect channels_on(tab).size == 21
}

test "a closed channel goes and is let go, and the islands that needed it are refused" {
  set_time_limit(8m)
  tab = open_on_a_laptop()
  tab.type("Channel", "Iona → Alder")
  tab.click("Close it")
  wait(2s)
  expect channels_on(tab).size == 20 and tab.value("Channel") == ""
  for (name, island, cut_off) in [("Iona", iona, "11 islands"), ("Fulmar", fulmar, "1 island")] {
    click_at(tab, picture(tab).pixel_of(island))
    expect story_on(tab)
      == "A census can't begin from {name}. Its markers would never reach {cut_off}. "
        + "Drag from it to dig a channel."
  }
}
