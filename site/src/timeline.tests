// The timeline, read back from the page.
import test_tabs { BrowserTab, css, wait }
import ./looking { dig, numbers_in, open_world, story_on }
import ./sea/chart

with test_tabs

// One of the ledger's tables. Each row is under its name, and has its other cells.
fn table_on(tab: BrowserTab, label: Str) -> Map<Text, List<Text>> {
  table = ".ledger table[aria-label={label}]"
  rows = tab.texts(css("{table} tbody td")).chunks(tab.count(css("{table} thead th"))).list()
  Map.of(rows, cells => (cells[0], cells[1..].map(cell => Text(cell))))
}

fn sum_on(tab: BrowserTab) -> List<Text> { tab.texts(css(".timeline .sum")) }

fn number(cell: Str) -> Int { numbers_in(cell).first() else panic("{cell} is no number") }

// The ticket lets a time be out by 0.2 seconds.
fn is_about(cell: Str, seconds: F64) -> Bool {
  cell.to_float() is some(time) and cell == time.to_fixed(1) and (time - seconds).abs() < 0.201
}

fn expect_island(tab: BrowserTab, name: Str, seconds: F64, cause: Str) {
  row = table_on(tab, "Islands")[name]
  expect is_about(row[0], seconds) and row[2] == cause
}

// Returns the channel's Sent, Received and Recorded.
fn expect_marker(tab: BrowserTab, name: Str, left: F64, arrived: F64) -> (Int, Int, Int) {
  row = table_on(tab, "Channels")[name]
  expect is_about(row[0], left) and is_about(row[1], arrived)
  (number(row[2]), number(row[3]), number(row[4]))
}

fn expect_balanced(tab: BrowserTab) {
  (islands, channels) = (table_on(tab, "Islands"), table_on(tab, "Channels"))
  for _, row in channels {
    expect 0 <= number(row[4]) == number(row[2]) - number(row[3])
  }

  ashore = islands.values().sum(row => number(row[1]))
  afloat = channels.values().sum(row => number(row[4]))
  expect channels.keys() == channels.keys().sorted() and ashore + afloat == 100_000
  expect sum_on(tab)
    == ["{ashore.with_commas()} on islands + {afloat.with_commas()} in channels = 100,000"]
  expect numbers_in(story_on(tab)) == [ashore, afloat]
}

fn open_timeline() -> BrowserTab {
  tab = open_world()
  tab.click("Timeline")
  tab
}

test "the timeline invites a touch, grows with the census, and ignores a refused touch" {
  set_time_limit(8m)
  tab = open_timeline()
  expect tab.texts(css(".timeline")) == ["Touch an island to draw its timeline."]
  tab.click("Count from Fulmar")
  wait(5s)
  (islands, channels) = (table_on(tab, "Islands"), table_on(tab, "Channels"))
  expect islands.keys()[..5] == ["Fulmar", "Bracken", "Eider", "Heron", "Alder"]
  expect islands.values()[4..] == List.filled(8, ["–", "–", "–"]) and sum_on(tab) == []
  expect channels["Cairn → Fulmar"] == ["–", "–", "–", "0", "–"]
  expect channels["Bracken → Cairn"].map(cell => cell == "–") == [false, true, false, true, true]
  before = tab.texts(css(".timeline, .ledger"))
  tab.click("Count from Lantern")
  expect story_on(tab).starts_with("A census can't begin from Lantern.")
  expect tab.texts(css(".timeline, .ledger")) == before
  tab.click("Timeline")
  expect tab.count(css(".timeline, .ledger")) == 0
}

const wave_from_fulmar: List<(Text, F64, Text)> = [
  ("Bracken", 3.8, "Fulmar"), ("Eider", 3.9, "Fulmar"), ("Heron", 4.3, "Fulmar"),
  ("Cairn", 7.5, "Bracken"), ("Kittiwake", 7.6, "Eider"), ("Juniper", 7.8, "Heron"),
  ("Iona", 7.9, "Heron"), ("Gannet", 8.2, "Eider"), ("Lantern", 10.0, "Kittiwake"),
  ("Dunlin", 11.1, "Cairn"), ("Alder", 12.7, "Iona"),
]

test "a timeline that's opened late has the whole census, in the world's seconds" {
  set_time_limit(8m)
  tab = open_world()
  is_slow = each(false, true)
  if is_slow { tab.click("Slow motion") }
  tab.click("Count from Fulmar")
  wait(if is_slow { 80s } else { 20s })
  tab.click("Timeline")
  expect tab.texts(css(".ledger th")) == [
    "Island", "Time", "Tokens", "Cause", "Channel", "Left", "Arrived", "Sent", "Received",
    "Recorded",
  ]
  expect_island(tab, "Fulmar", 0, "touched")
  (islands, channels) = (table_on(tab, "Islands"), table_on(tab, "Channels"))
  for (name, seconds, from) in wave_from_fulmar {
    expect_island(tab, name, seconds, "marker from {from}")
    first = channels["{from} → {name}"]
    expect first[2] == first[3] and first[4] == "0"
  }

  expect islands.keys()
    == islands.keys().sorted_by(name => (number(islands[name][0].replace(".", "")), name))
  expect tab.texts(css(".isle"))
    == chart.Isle.all.map(isle => "{isle.title} {islands[isle.title][1]}")
  (sent, received, recorded) = expect_marker(tab, "Cairn → Fulmar", 7.5, 11.1)
  expect channels.size == 21 and received == 0 and sent == recorded > 10_000
  expect_balanced(tab)
}

test "an island names the marker that came first, when a slowed one comes later" {
  set_time_limit(8m)
  tab = open_timeline()
  tab.type("Channel", "Fulmar → Eider")
  tab.type("Speed", "-6")
  tab.click("Count from Fulmar")
  wait(35s)
  expect_island(tab, "Eider", 14.5, "marker from Dunlin")
  expect expect_marker(tab, "Fulmar → Eider", 0, 31.2).2 > 0
  expect table_on(tab, "Channels")["Dunlin → Eider"][4] == "0"
  expect_balanced(tab)
}

test "two touched islands share a timeline, and the next census starts afresh" {
  set_time_limit(8m)
  tab = open_timeline()
  tab.click("Count from Fulmar")
  wait(1s)
  tab.click("Count from Alder")
  wait(20s)
  expect_island(tab, "Fulmar", 0, "touched")
  expect_island(tab, "Alder", 1, "touched")
  expect_island(tab, "Juniper", 4.4, "marker from Alder")
  expect_island(tab, "Iona", 7.6, "marker from Juniper")
  expect expect_marker(tab, "Iona → Alder", 7.6, 12.3).2 > 0
  expect_balanced(tab)
  tab.click("Count from Heron")
  expect_island(tab, "Heron", 0, "touched")
  expect table_on(tab, "Islands").values()[1..] == List.filled(11, ["–", "–", "–"])
  expect sum_on(tab) == []
}

test "a channel that's dug during the census gets a row, and one that's dug later doesn't" {
  set_time_limit(8m)
  tab = open_timeline()
  tab.click("Count from Fulmar")
  wait(1s)
  dig(tab, "Fulmar", "Dunlin")
  wait(20s)
  expect expect_marker(tab, "Fulmar → Dunlin", 1, 7.1) == (0, 0, 0)
  expect_island(tab, "Dunlin", 7.1, "marker from Fulmar")
  expect number(table_on(tab, "Channels")["Cairn → Dunlin"][4]) > 0
  dig(tab, "Lantern", "Eider")
  wait(1s)
  expect table_on(tab, "Channels").size == 22
    and not table_on(tab, "Channels").has("Lantern → Eider")
  expect_balanced(tab)
}

test "a channel that's removed after the census stays in its timeline" {
  set_time_limit(8m)
  tab = open_timeline()
  tab.click("Count from Fulmar")
  tab.type("Channel", "Cairn → Fulmar")
  tab.click("Close it")
  wait(20s)
  expect not tab.texts(css(".controls option")).has("Cairn → Fulmar")
  (sent, received, recorded) = expect_marker(tab, "Cairn → Fulmar", 7.5, 8.4)
  expect received == 0 and sent == recorded > 0
  expect_balanced(tab)
}
