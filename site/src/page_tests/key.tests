// The key below the sea explains the picture that's there.
import test_tabs { BrowserTab, css, wait }
import ./kit/tabs { open_world }

with test_tabs

const traffic_key: List<Text> = ["not yet counted", "marker", "counted", "its frozen record"]
const naive_key: List<Text> = ["found", "doubles", "missed"]

fn key_on(tab: BrowserTab) -> List<Text> { tab.texts(css(".stage .key li")) }

test "the key explains the naive count's print, until that's put away" {
  set_time_limit(8m)
  tab = open_world()
  tab.click("Count from Fulmar")
  wait(20s)
  tab.click("Enlarge the naive count's print")
  expect key_on(tab) == naive_key

  // These classes give the swatches their blue, cream and red.
  expect tab.texts(css(".stage .key .frozen")) == ["found"]
  expect tab.texts(css(".stage .key .doubled")) == ["doubles"]
  expect tab.texts(css(".stage .key .missed")) == ["missed"]
  tab.click("Count from Alder")
  expect key_on(tab) == traffic_key
}

test "the key follows the picture through any two presses, and never resizes the sea" {
  set_time_limit(8m)
  tab = open_world()
  tab.click("Count from Fulmar")
  naive = "Enlarge the naive count's print"
  presses = [naive, "Enlarge the census's print", "Count from Fulmar"]

  // The first key takes three lines, two and one at these widths.
  for width in [320, 900, 1280] {
    tab.resize(width, 720)
    sea = tab.bounding_box(css("canvas.sea"))
    for first in presses {
      for second in presses {
        for press in [first, second] {
          tab.click(press)
          is_naive = tab.attribute(naive, "aria-pressed") == "true"
          if press == "Count from Fulmar" { expect not is_naive }
          expect key_on(tab) == if is_naive { naive_key } else { traffic_key }
          now = tab.bounding_box(css("canvas.sea"))
          expect (now.width, now.height) == (sea.width, sea.height)
        }
      }
    }
  }
}
