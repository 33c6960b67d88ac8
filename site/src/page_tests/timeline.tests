// The timeline, read back from the page.
import test_tabs { BoundingBox, BrowserTab, css, wait }
import ../sea/chart
import ../sea/route { Route }
import ./kit/picture { is_pale, picture }
import ./kit/pointer { click_at }
import ./kit/tabs {
  channels_on, dig, draw, is_inside, middle_of, number_in, numbers_in, open_on_a_laptop,
  open_timeline_after, open_world, story_on,
}

with test_tabs

// One of the ledger's tables. Each row is under its name, and has its other cells.
fn table_on(tab: BrowserTab, label: Str) -> Map<Text, List<Text>> {
  table = ".ledger table[aria-label={label}]"
  rows = tab.texts(css("{table} tbody td")).chunks(tab.count(css("{table} thead th"))).list()
  Map.of(rows, cells => (cells[0], cells[1..].map(cell => Text(cell))))
}

fn sum_on(tab: BrowserTab) -> List<Text> { tab.texts(css(".timeline .sum:not(:empty)")) }

// A channel's arrow or band.
fn mark(kind: Str, channel: Str) -> Text { css(".plot {kind}[data-channel='{channel}']") }

// Reads each dot off the axis and the names, and each line's colors off its two ends.
fn expect_dots_at_the_ledgers_times(tab: BrowserTab) {
  expect tab.texts(css(".names li")) == chart.Isle.all.map(isle => Text(isle.title))
  (ticks, names) = (tab.bounding_boxes(css(".axis *")), tab.bounding_boxes(css(".names li")))
  zero = F64(middle_of(ticks[0]).x)
  second = (F64(middle_of(ticks[1]).x) - zero) / F64(number_in(tab.texts(css(".axis *"))[1]))
  (golds, greens) = (tab.bounding_boxes(css(".before")), tab.bounding_boxes(css(".after")))
  (dots, rows) = (tab.bounding_boxes(css(".dot")), table_on(tab, "Islands"))
  for island, isle in chart.Isle.all {
    dot = middle_of(dots[island])
    x = F64(dot.x)
    expect second > 0 and is_about(rows[isle.title][0], (x - zero) / second)
    expect (dot.y - middle_of(names[island]).y).abs() < 1
    expect (golds[island].x + golds[island].width - x).abs() < 2
    expect (greens[island].x - x).abs() < 2 and golds[island].x < zero
  }
}

// A time may be out by 0.2 seconds, since a frame here takes 0.1, and the ledger rounds to 0.1.
fn is_about(cell: Str, seconds: F64) -> Bool {
  cell.to_float() is some(time) and cell == time.to_fixed(1) and (time - seconds).abs() < 0.201
}

fn expect_island(tab: BrowserTab, name: Str, seconds: F64, cause: Str) {
  row = table_on(tab, "Islands")[name]
  expect is_about(row[0], seconds) and row[2] == cause
}

// Returns the channel's Sent, Received and Recorded.
fn expect_marker(tab: BrowserTab, name: Str, left: F64, arrived: F64) -> (Int, Int, Int) {
  row = table_on(tab, "Channels")[name]
  expect is_about(row[0], left) and is_about(row[1], arrived)
  (number_in(row[2]), number_in(row[3]), number_in(row[4]))
}

fn expect_balanced(tab: BrowserTab) {
  (islands, channels) = (table_on(tab, "Islands"), table_on(tab, "Channels"))
  for _, row in channels {
    expect 0 <= number_in(row[4]) == number_in(row[2]) - number_in(row[3])
  }

  ashore = islands.values().sum(row => number_in(row[1]))
  afloat = channels.values().sum(row => number_in(row[4]))
  expect channels.keys() == channels.keys().sorted() and ashore + afloat == 100_000
  for name, row in channels {
    expect tab.count(mark(".arrow", name)) == 1
    expect tab.count(mark(".band", name)) == if row[4] == "0" { 0 } else { 1 }
  }

  expect tab.count(css(".arrow")) == channels.size and tab.count(css(".unfinished, .pending")) == 0
  expect sum_on(tab)
    == ["{ashore.with_commas()} on islands + {afloat.with_commas()} in channels = 100,000"]
  expect numbers_in(story_on(tab)) == [ashore, afloat]
}

// The channel's row, arrow and band are picked out, and nothing else is.
fn expect_picked_out(tab: BrowserTab, channel: Str) {
  expect tab.texts(css(".ledger [aria-current]")) == [channel] and tab.count(css(".chosen")) == 2
  expect tab.count(mark(".arrow.chosen", channel)) == 1
  expect tab.count(mark(".band.chosen", channel)) == 1
}

test "the timeline invites a touch, grows with the census, and ignores a refused touch" {
  set_time_limit(8m)
  tab = open_world()
  tab.click("Timeline")
  expect tab.texts(css(".timeline")) == ["Touch an island to draw its timeline."]
  tab.click("Count from Fulmar")
  wait(5s)
  (islands, channels) = (table_on(tab, "Islands"), table_on(tab, "Channels"))
  expect islands.keys()[..5] == ["Fulmar", "Bracken", "Eider", "Heron", "Alder"]
  expect islands.values()[4..] == List.filled(8, ["–", "–", "–"]) and sum_on(tab) == []
  expect channels["Cairn → Fulmar"] == ["–", "–", "–", "0", "–"]
  expect channels["Bracken → Cairn"].map(cell => cell == "–") == [false, true, false, true, true]
  expect [".dot", ".arrow", ".arrow.bold", ".arrow.unfinished"].map(kind => tab.count(css(kind)))
    == [4, 9, 3, 6]
  expect tab.texts(css(".names :not(.waiting)")) == ["Bracken", "Eider", "Fulmar", "Heron"]
  before = tab.texts(css(".timeline, .ledger"))
  tab.click("Count from Lantern")
  expect story_on(tab).starts_with("A census can't begin from Lantern.")
  expect tab.texts(css(".timeline, .ledger")) == before
  tab.click("Timeline")
  expect tab.count(css(".timeline, .ledger")) == 0
}

const wave_from_fulmar: List<(Text, F64, Text)> = [
  ("Bracken", 3.8, "Fulmar"), ("Eider", 3.9, "Fulmar"), ("Heron", 4.3, "Fulmar"),
  ("Cairn", 7.5, "Bracken"), ("Kittiwake", 7.6, "Eider"), ("Juniper", 7.8, "Heron"),
  ("Iona", 7.9, "Heron"), ("Gannet", 8.2, "Eider"), ("Lantern", 10.0, "Kittiwake"),
  ("Dunlin", 11.1, "Cairn"), ("Alder", 12.7, "Iona"),
]

test "a timeline that's opened late has the whole census, in the world's seconds" {
  set_time_limit(8m)
  tab = open_world()
  is_slow = each(false, true)
  if is_slow { tab.click("Slow motion") }
  tab.click("Count from Fulmar")
  open_timeline_after(tab, if is_slow { 80s } else { 20s })
  expect tab.texts(css(".ledger th")) == [
    "Island", "Time", "Tokens", "Cause", "Channel", "Left", "Arrived", "Sent", "Received",
    "Recorded",
  ]
  expect_island(tab, "Fulmar", 0, "touched")
  (islands, channels) = (table_on(tab, "Islands"), table_on(tab, "Channels"))
  for (name, seconds, from) in wave_from_fulmar {
    expect_island(tab, name, seconds, "marker from {from}")
    first = channels["{from} → {name}"]
    expect first[2] == first[3] and first[4] == "0"
    expect tab.count(mark(".arrow.bold", "{from} → {name}")) == 1
  }

  expect islands.keys()
    == islands.keys().sorted_by(name => (number_in(islands[name][0].replace(".", "")), name))
  expect tab.texts(css(".isle"))
    == chart.Isle.all.map(isle => "{isle.title} {islands[isle.title][1]}")
  (sent, received, recorded) = expect_marker(tab, "Cairn → Fulmar", 7.5, 11.1)
  expect channels.size == 21 and received == 0 and sent == recorded > 10_000
  expect tab.count(css(".arrow.bold")) == 11
  expect_dots_at_the_ledgers_times(tab)
  expect_balanced(tab)
}

test "an island names the marker that came first, when a slowed one comes later" {
  set_time_limit(8m)
  tab = open_world()
  tab.type("Channel", "Fulmar → Eider")
  tab.type("Speed", "-6")
  tab.click("Count from Fulmar")
  open_timeline_after(tab, 35s)
  expect_island(tab, "Eider", 14.5, "marker from Dunlin")
  expect expect_marker(tab, "Fulmar → Eider", 0, 31.2).2 > 0
  slow = tab.bounding_box(mark(".arrow:not(.bold)", "Fulmar → Eider"))
  expect is_inside(slow, tab.bounding_box(css(".plot")))
  expect table_on(tab, "Channels")["Dunlin → Eider"][4] == "0"
  expect_balanced(tab)
}

test "two touched islands share a timeline, and the next census starts afresh" {
  set_time_limit(8m)
  tab = open_world()
  tab.click("Count from Fulmar")
  wait(1s)
  tab.click("Count from Alder")
  open_timeline_after(tab, 20s)
  expect_island(tab, "Fulmar", 0, "touched")
  expect_island(tab, "Alder", 1, "touched")
  expect_island(tab, "Juniper", 4.4, "marker from Alder")
  expect_island(tab, "Iona", 7.6, "marker from Juniper")
  expect expect_marker(tab, "Iona → Alder", 7.6, 12.3).2 > 0
  expect tab.count(css(".arrow.bold")) == 10
  expect_balanced(tab)
  tab.click("Count from Heron")
  expect_island(tab, "Heron", 0, "touched")
  expect table_on(tab, "Islands").values()[1..] == List.filled(11, ["–", "–", "–"])
  expect sum_on(tab) == [] and tab.count(css(".dot")) == 1 and tab.count(css(".arrow")) == 2
}

test "a channel that's dug during the census gets a row, and one that's dug later doesn't" {
  set_time_limit(8m)
  tab = open_world()
  tab.click("Count from Fulmar")
  wait(1s)
  dig(tab, "Fulmar", "Dunlin")
  open_timeline_after(tab, 20s)
  expect expect_marker(tab, "Fulmar → Dunlin", 1, 7.1) == (0, 0, 0)
  expect_island(tab, "Dunlin", 7.1, "marker from Fulmar")
  expect number_in(table_on(tab, "Channels")["Cairn → Dunlin"][4]) > 0
  dig(tab, "Lantern", "Eider")
  wait(1s)
  expect tab.value("Channel") == "Lantern → Eider" and tab.count(css(".has-choice")) == 0
  expect table_on(tab, "Channels").size == 22
    and not table_on(tab, "Channels").has("Lantern → Eider")
  expect_balanced(tab)
}

test "a channel that's removed after the census stays in its timeline" {
  set_time_limit(8m)
  tab = open_world()
  tab.click("Count from Fulmar")
  tab.type("Channel", "Cairn → Fulmar")
  tab.click("Close it")
  open_timeline_after(tab, 20s)
  expect not channels_on(tab).has("Cairn → Fulmar")
  (sent, received, recorded) = expect_marker(tab, "Cairn → Fulmar", 7.5, 8.4)
  expect received == 0 and sent == recorded > 0
  expect_balanced(tab)
  expect tab.count(css(".chosen")) == 0
  tab.type("Channel", "Iona → Alder")
  tab.click("Cairn → Fulmar")
  wait(1s)
  expect_picked_out(tab, "Cairn → Fulmar")
  expect tab.value("Channel") == "" and not tab.is_visible("Speed")
  tab.press("escape")
  expect tab.count(css(".chosen, .has-choice, .ledger [aria-current]")) == 0
}

// All the words on the page, and where each of the diagram's marks is.
fn all_of(tab: BrowserTab) -> (Text, List<BoundingBox>) {
  (tab.screen(), tab.bounding_boxes(css(".plot :is(line, polygon, circle, .cut path)")))
}

test "the timeline only watches, and is the same however late it's opened" {
  set_time_limit(8m)
  var seen = List<(Text, List<BoundingBox>)>()
  for is_early in [true, false] {
    tab = open_world()
    if is_early { tab.click("Timeline") }
    tab.click("Storm")
    tab.click("Count from Fulmar")
    wait(5s)
    if not is_early { tab.click("Timeline") }
    seen.push(all_of(tab))
    tab.click("Timeline")
    open_timeline_after(tab, 40s)
    expect_balanced(tab)
    seen.push(all_of(tab))
    tab.close()
  }

  expect seen[..2] == seen[2..] and seen[0] != seen[1]
}

test "a channel is picked out everywhere, by the keyboard, its row, the picker or the sea" {
  set_time_limit(8m)
  tab = open_on_a_laptop()
  tab.click("Count from Fulmar")
  wait(20s)
  tab.press_in("Timeline", "enter")
  for _ in 0..40 {
    if not tab.is_focused("Cairn → Fulmar") { tab.press("tab") }
  }

  tab.press("enter")
  expect_picked_out(tab, "Cairn → Fulmar")
  expect tab.value("Channel") == "Cairn → Fulmar"
  draw(tab)
  sea = picture(tab)
  expect sea.shows(Route.of(chart.link(:cairn, :fulmar)).beside(0.3, 23), is_pale)

  // Any part of a row will do.
  tab.point_at(css(".ledger tbody tr:first-child:has(button)"), 300.0, 10.0)
  tab.pointer_down()
  tab.pointer_up()
  expect_picked_out(tab, "Alder → Bracken")

  // This is the last row, so the ledger has to scroll to it.
  tab.type("Channel", "Lantern → Kittiwake")
  expect_picked_out(tab, "Lantern → Kittiwake")
  expect is_inside(tab.bounding_box("Lantern → Kittiwake"), tab.bounding_box(css(".ledger")))
  click_at(tab, sea.pixel_of(Route.of(chart.link(:alder, :juniper)).at(0.5)))
  expect_picked_out(tab, "Alder → Juniper")
  expect is_inside(tab.bounding_box("Alder → Juniper"), tab.bounding_box(css(".ledger")))
}

const against_the_clerk: List<Text> = [
  "Alder → Juniper", "Cairn → Fulmar", "Eider → Cairn", "Eider → Gannet", "Eider → Kittiwake",
  "Gannet → Fulmar", "Juniper → Fulmar", "Juniper → Iona", "Lantern → Kittiwake",
]

test "the timeline shows the clerk's cut while the naive count's print is enlarged" {
  set_time_limit(8m)
  tab = open_world()
  tab.click("Count from Fulmar")
  open_timeline_after(tab, 20s)
  census = all_of(tab)
  tab.click("Enlarge the naive count's print")
  expect tab.texts(css(".timeline :is(h2, .key li)"))
    == ["The clerk's cut", "before", "the cut", "after", "gained", "lost"]
  (islands, channels) = (table_on(tab, "Islands"), table_on(tab, "Channels"))
  for turn, name in islands.keys() {
    expect name == chart.name_of((turn + 5) % 12) and is_about(islands[name][0], F64(turn) * 0.75)
    expect tab.texts(css(".isle")).has("{name} {islands[name][1]}")
  }

  var gained = 0, lost = 0
  for name, row in channels {
    expect row[..2] == name.split_text(" → ").list().map(end => islands[end][0])
    (tokens, is_lost) = (number_in(row[2]), against_the_clerk.has(name))
    fate = if is_lost { "lost" } else { "gained" }
    expect row[2] == "{tokens.with_commas()} {fate}" and tab.count(mark(".band.{fate}", name)) == 1
    if is_lost { lost += tokens } else { gained += tokens }
  }

  total = number_in(tab.texts(css(".naive strong"))[0])
  expect channels.size == 21 and channels.keys() == channels.keys().sorted()
  expect 100_000 + gained - lost == total == islands.values().sum(row => number_in(row[2]))
  expect sum_on(tab) == [
    "100,000 + {gained.with_commas()} gained − {lost.with_commas()} lost = {total.with_commas()}",
  ]
  expect tab.count(css(".arrow")) == 0
  expect_dots_at_the_ledgers_times(tab)
  tab.click("Enlarge the naive count's print")
  expect all_of(tab) == census
  tab.click("Enlarge the census's print")
  expect tab.texts(css(".timeline h2")) == ["The census's cut"]
}

test "the clerk's cut has dashes for the visits to come, and no sum until the last" {
  set_time_limit(8m)
  tab = open_world()
  tab.click("Count from Fulmar")
  tab.click("Enlarge the naive count's print")
  open_timeline_after(tab, 1s)
  channels = table_on(tab, "Channels")
  expect table_on(tab, "Islands").values()[2..] == List.filled(10, ["–", "–", "–"])
  expect channels["Fulmar → Eider"] == ["0.0", "–", "–"]
  expect channels["Gannet → Fulmar"][2].ends_with(" lost") and sum_on(tab) == []
  expect tab.count(css(".dot")) == 2 and tab.count(css(".band")) == 1
  tab.click("Gannet → Fulmar")
  expect tab.count(mark(".band.chosen", "Gannet → Fulmar")) == 1

  // This touch is refused, and still puts the print away.
  tab.click("Count from Lantern")
  expect tab.texts(css(".timeline h2")) == ["The census's cut"] and tab.count(css(".dot")) == 1
}

// With no pause, the six gray markers are still on their way.
test "the census after one that was called off has a timeline of its own, however soon it begins" {
  set_time_limit(8m)
  tab = open_world()
  tab.click("Count from Fulmar")
  wait(5s)
  tab.click("Call it off")
  if each(true, false) { wait(10s) }
  tab.click("Count from Alder")
  open_timeline_after(tab, 20s)
  expect_island(tab, "Alder", 0, "touched")
  expect_island(tab, "Juniper", 3.3, "marker from Alder")
  expect_island(tab, "Bracken", 3.6, "marker from Alder")
  expect_island(tab, "Fulmar", 6.8, "marker from Juniper")
  expect_island(tab, "Lantern", 16.7, "marker from Kittiwake")
  arrivals = table_on(tab, "Channels").values().map(row => row[1])
  expect is_about(arrivals.sorted_by(cell => number_in(cell.replace(".", "")))[20], 19.2)
  expect_balanced(tab)
  tab.click("Enlarge the naive count's print")
  visits = table_on(tab, "Islands")
  expect visits.keys()[0] == "Alder" and visits["Alder"][0] == "0.0"
}
