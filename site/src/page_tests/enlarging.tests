// A print can be enlarged to fill the sea, and the key below explains the picture that's there.
import shading { vec2 }
import test_tabs { BrowserTab, css, wait }
import ./kit/landmarks { alder, fulmar }
import ./kit/picture { is_cream, is_green, is_red, picture }
import ./kit/pointer { click_at }
import ./kit/tabs { draw, number_in, numbers_in, open_on_a_laptop, open_world, story_on }

with test_tabs

const traffic_key: List<Text> = ["not yet counted", "marker", "counted", "its frozen record"]
const naive_key: List<Text> = ["found", "doubles", "missed"]

fn key_on(tab: BrowserTab) -> List<Text> { tab.texts(css(".stage .key li")) }

fn naive_figures_on(tab: BrowserTab) -> List<Int> { tab.texts(css(".naive li")).map(number_in) }

test "the naive count's print can be enlarged, until an island is touched" {
  set_time_limit(8m)
  tab = open_world()
  sea = picture(tab)
  click_at(tab, sea.pixel_of(fulmar))
  wait(9s)
  expect tab.count(css(".isle small")) < 12
  tab.click("Enlarge the naive count's print")
  expect tab.count(css(".isle small")) == 12
  [missed, doubles] = numbers_in(story_on(tab)) else panic("the story is of the naive count")
  expect tab.texts(css(".naive li"))[1..]
    == ["{doubles.with_commas()} doubles", "{missed.with_commas()} missed"]
  draw(tab)
  expect sea.shows(fulmar + vec2(13, -115), is_red) and sea.shows(alder - vec2(0, 72), is_cream)
  expect not sea.shows(fulmar, is_green)
  click_at(tab, sea.pixel_of(alder))
  draw(tab)
  expect sea.shows(fulmar, is_green) and not sea.shows(fulmar + vec2(13, -115), is_red)
}

test "the naive count's print can be enlarged while the clerk is still going round" {
  set_time_limit(8m)
  tab = open_on_a_laptop()
  click_at(tab, picture(tab).pixel_of(fulmar))
  wait(2s)
  tab.click("Enlarge the naive count's print")
  expect story_on(tab) == "The clerk is still going from island to island."
  expect tab.texts(css(".isle:has(small)")).map(label => Text(label.cut(' ').0))
    == ["Fulmar", "Gannet", "Heron"]
  [found_yet, doubles_yet] = naive_figures_on(tab) else panic("there are two figures so far")
  expect tab.texts(css(".naive li"))
    == ["{found_yet.with_commas()} found", "{doubles_yet.with_commas()} doubles"]
  wait(7s)
  [found, doubles, missed] =
    naive_figures_on(tab).map(figure => figure.with_commas()) else panic("the clerk is done")
  expect tab.texts(css(".naive li")) == ["{found} found", "{doubles} doubles", "{missed} missed"]
  expect story_on(tab)
    == "{missed} tokens slipped behind the clerk, and others ran ahead to make {doubles} doubles."
}

test "the key explains the naive count's print, until that's put away" {
  set_time_limit(8m)
  tab = open_world()
  tab.click("Count from Fulmar")
  wait(20s)
  tab.click("Enlarge the naive count's print")
  expect key_on(tab) == naive_key

  // These classes give the swatches their blue, cream and red.
  expect tab.texts(css(".stage .key .frozen")) == ["found"]
  expect tab.texts(css(".stage .key .doubled")) == ["doubles"]
  expect tab.texts(css(".stage .key .missed")) == ["missed"]
  tab.click("Count from Alder")
  expect key_on(tab) == traffic_key
}

test "the key follows the picture through any two presses" {
  set_time_limit(8m)
  tab = open_world()
  tab.click("Count from Fulmar")
  naive = "Enlarge the naive count's print"
  presses = [naive, "Enlarge the census's print", "Count from Fulmar"]

  // The first key takes three lines, two and one at these widths.
  for width in [320, 900, 1280] {
    tab.resize(width, 720)
    for first in presses {
      for second in presses {
        for press in [first, second] {
          tab.click(press)
          is_naive = tab.attribute(naive, "aria-pressed") == "true"
          if press == "Count from Fulmar" { expect not is_naive }
          expect key_on(tab) == if is_naive { naive_key } else { traffic_key }
        }
      }
    }
  }
}
