// A print can be enlarged to fill the sea, and the key below explains the picture that's there.
import shading { vec2 }
import test_tabs { BrowserTab, css, wait }
import ./kit/landmarks { alder, fulmar }
import ./kit/picture { is_cream, is_green, is_red, picture }
import ./kit/pointer { click_at }
import ./kit/tabs { draw, numbers_in, open_world, story_on }

with test_tabs

const traffic_key: List<Text> = ["not yet counted", "marker", "counted", "its frozen record"]
const naive_key: List<Text> = ["found", "doubles", "missed"]

fn key_on(tab: BrowserTab) -> List<Text> { tab.texts(css(".stage .key li")) }

test "the naive count's print can be enlarged, until an island is touched" {
  set_time_limit(8m)
  tab = open_world()
  sea = picture(tab)
  click_at(tab, sea.pixel_of(fulmar))
  wait(9s)
  expect tab.count(css(".isle small")) < 12
  tab.click("Enlarge the naive count's print")
  expect tab.count(css(".isle small")) == 12
  [missed, doubles] = numbers_in(story_on(tab)) else panic("the story is of the naive count")
  expect tab.texts(css(".naive li"))[1..]
    == ["{doubles.with_commas()} doubles", "{missed.with_commas()} missed"]
  draw(tab)
  expect sea.shows(fulmar + vec2(13, -115), is_red) and sea.shows(alder - vec2(0, 72), is_cream)
  expect not sea.shows(fulmar, is_green)
  click_at(tab, sea.pixel_of(alder))
  draw(tab)
  expect sea.shows(fulmar, is_green) and not sea.shows(fulmar + vec2(13, -115), is_red)
}

test "the key explains the naive count's print, until that's put away" {
  set_time_limit(8m)
  tab = open_world()
  tab.click("Count from Fulmar")
  wait(20s)
  tab.click("Enlarge the naive count's print")
  expect key_on(tab) == naive_key

  // These classes give the swatches their blue, cream and red.
  expect tab.texts(css(".stage .key .frozen")) == ["found"]
  expect tab.texts(css(".stage .key .doubled")) == ["doubles"]
  expect tab.texts(css(".stage .key .missed")) == ["missed"]
  tab.click("Count from Alder")
  expect key_on(tab) == traffic_key
}

test "the key follows the picture through any two presses" {
  set_time_limit(8m)
  tab = open_world()
  tab.click("Count from Fulmar")
  naive = "Enlarge the naive count's print"
  presses = [naive, "Enlarge the census's print", "Count from Fulmar"]

  // The first key takes three lines, two and one at these widths.
  for width in [320, 900, 1280] {
    tab.resize(width, 720)
    for first in presses {
      for second in presses {
        for press in [first, second] {
          tab.click(press)
          is_naive = tab.attribute(naive, "aria-pressed") == "true"
          if press == "Count from Fulmar" { expect not is_naive }
          expect key_on(tab) == if is_naive { naive_key } else { traffic_key }
        }
      }
    }
  }
}
