# Count Them While They Move

This page shows students of distributed systems how to count things that never stand still. A hundred thousand tokens race among twelve islands, along one-way channels, and Chandy and Lamport's snapshot algorithm takes an exact census of them without stopping any. It's written in Stet and drawn by WebGPU.

- A **marker** is a signal that rides down a channel among the tokens. An island that's touched, or that gets its first marker, records the tokens that it holds and sends markers on. Tokens behind this wave turn from gold to green.
- A **print** is a lasting picture of a count, with a frozen dot for each token. An island's record makes a flower, and a channel's makes a fern.
- The **clerk** takes a naive count for comparison, by visiting one island at a time and counting what's on it and in the channels that leave it. Tokens move between visits, so the clerk's print has doubles, in cream, and misses, in red.

## Take a first census

You need Stet, Node 22.15 or later, and a browser with WebGPU.

1. Run `stet run` in this folder, and open http://127.0.0.1:8080.
2. Whenever you like, touch or click Fulmar, the island in the middle. The story line under the title reads "The wave from Fulmar has reached 1 of 12 islands, with 3 markers under way."
3. Wait about 17 seconds. The census's figures then read "100,000 found", "0 doubles" and "0 missed". The story line says how many were on islands and how many in channels, which depends on when you began.
4. Look at the naive count. Its figures vary too, but it has thousands of doubles and misses.

*How it works*, on the page, explains the algorithm and the timeline, and suggests what to try next.

## The rules

Each subject names its tests, which are in site/src/page_tests unless a path is given.

### What must always hold

See site/src/rules/network.tests and site/src/world.tests.

1. Every token is in exactly one place.
2. A finished census counts every token exactly once, at the place that recorded it, however the speeds change and the channels are dug and closed.
3. A channel keeps its order, and delivers nothing until it has come the whole way. Tokens come to an island in no other way.
4. An island records only when it's touched or its first marker reaches it. It records just what it then holds, and sends a marker down each channel that leaves it. From its channels it records just the tokens that come after that, and ahead of each channel's marker.
5. A touch is accepted just when the island can reach all the others and hasn't recorded yet. It moves no token.
6. Until a census is finished or called off, there's a marker on its way.
7. Each token goes where it would have gone without a census, even if that's called off or a closed channel stays for it.

### Counts and prints

See counting.tests, pictures.tests and enlarging.tests.

- A touch on an island or its name begins a census and the clerk's round. A touch on another meanwhile joins the same wave.
- The prints and the timeline last until the next census begins. A reload keeps nothing.
- A touch on a small print enlarges it, and calling off or any touch on an island, even a refused one, puts it away. The key below the sea explains the naive count's colors just while that print is enlarged.
- *Slow motion* slows the world, and *Follow one* rings a token and says what each count made of it.

### Refusals

See refusals.tests.

- A touch is refused for one of two reasons: its island has already recorded, or it can't reach all the others, as Lantern and Kittiwake can't at first. Only the second kind rings the islands that are cut off.
- A refusal names its island, and takes over the story line for seven seconds by the viewer's clock, even in slow motion, at a low frame rate or in a hidden tab.
- Another touch, a dig or calling off ends it at once. One that says "already recorded" also ends with the census.

### Calling off

See calling_off.tests.

- *Call it off* shows just while a census is under way, so a finished one can't be called off, even if the clerk is still going round.
- It ends the census and the clerk's round at once, and leaves no print, figures or timeline. Neither an earlier print nor the ring that invites the first touch comes back. The speeds, the switches, the zoom and the open channels are kept.
- The story line names the island where that census began, until the next begins.
- A marker that has left turns gray, and rides on to the end of its channel. It means nothing to the island there, even in a later census, and the story line and the timeline leave it out.

### Channels

See channels.tests, and site/src/sea/traffic.tests for the flow of tokens.

- A drag along a channel speeds it up, and one against it slows it down. A channel runs at the speed that's set, unless it's closing or *Storm* keeps changing all the speeds. Below ten frames a second, the whole world slows down.
- A drag from one island to another digs a channel, and so does *Dig a channel*.
- A closed channel drains, and unless you press *Keep it*, goes as soon as no census is under way and it's empty, even of gray markers. Until then it carries markers and counts as a way to reach the others, so a census can begin by way of it. It stops being chosen when it goes.
- A channel with no way back carries only a trickle. It dries up once the islands beyond it, with the channels into them, have 3,000 more tokens than those islands began with. It still carries markers, and its island may go on saving it a share.
- So a *corner*, which is a group of islands that reach one another by open channels and reach no others, never grows to more than 3,000 over what it began with. For Kittiwake and Lantern, that makes 7,000. One that already has more when its last way out is closed keeps them all and gains none, and the page gives no warning of that. An island that's only on the way to a corner keeps whatever was already coming to it.
- A channel that has a way back keeps flowing and has no such limit. A slow one can hold a third of the tokens.

### The pointer and the keyboard

See gestures.tests and keyboard.tests.

- A press on an island or its name is a touch just if it never goes more than 16 pixels from where it began, even if it slips off. A pinch, a drag or a tap on a channel never begins or joins a census.
- A tap whose middle is on a channel, and on no island or name, chooses that channel, however wide the finger. A tap on open water lets it go.
- Two fingers anywhere on the sea, names included, are a pinch. From when the second lands until both have lifted, they only zoom and move the sea, and don't magnify the page. A finger outside the sea is no part of a pinch, so one on an island can still be a touch.
- A drag on the water moves the sea. So does one from an island or its name, if no other island is in view as it begins, and otherwise that digs.
- A dig has to be let go on the sea, on an island that's in view and not on its name. It may leave the sea and come back. An island is in view if any of its lagoon or land, taken as a circle, is in both the sea's frame and the window.
- The wheel, + and − zoom, 0 shows the whole sea, and the arrows move it. The names and the controls work by keyboard, but Tab doesn't move the sea, even to a name that's out of view. When *Call it off* goes with the focus, Tab leads on to *Timeline*.

### The timeline

See timeline.tests.

- The timeline shows the census as a space-time diagram, with a ledger of its times and counts. It only watches, and is the same however late it's opened.
- An island's row says that it was touched, or names the marker that made it record, even if others came in the same frame. Islands whose times read the same, to a tenth of a second, go by name, and those that haven't recorded come last.
- A channel's Sent is how many tokens had gone in when the island at its start recorded, including those in it when the census began. Its Received is how many had come out, since the census began, when the island at its end recorded. Its Recorded is the difference, and is a dash until its marker arrives.
- A channel's blue band lies between the first token that it recorded and its marker, and grows with its fern. When that token left is estimated from the channel's average speed.
- A channel that's dug during a census gets a row, and one that's removed afterward keeps it. Choosing a channel picks out its row, arrow and band. A row can choose even one that's gone, and Escape in the ledger lets go.
- While the naive count's print is enlarged, the timeline shows the clerk's cut. An island's row then has what was on it, as the sea does, and that together with the channels that leave it. The second kind add up to the naive count's total.
- That cut has one row for each channel that was there during the round, even if it was removed and dug again. The tokens that came out of it between the visits to its two ends are gained if its start was visited first, and otherwise lost. Its cream or red band stands midway between those visits, and widens toward the channel's end. 100,000 plus the gained, less the lost, is exactly the naive count's total.

### The layout

See frame.tests for the first rule, and layout.tests for the others. They hold in windows from 320 pixels wide.

- The sea's frame changes its size or its place only when the window is resized, or the timeline is opened or closed. In a tall, narrow window, opening that takes the sea's spare height at once.
- *Call it off* is beside *Timeline*, or above it on a narrow phone. It covers nothing, and its room is kept while it's away.
- Nothing covers or cuts off an island's name or count when the whole sea is shown, and the page never scrolls sideways.
- The channel picker shows its whole text, and the speed slider is at least 120 pixels long.
- In a large window the timeline takes the right half, with the prints in a strip above it, and at 1366×768 the whole sea and diagram are in view. In a small one the diagram is below the sea, and the ledger is at the foot of the page.

## What is proved, and what is only tested

`stet prove` proves the claims. `stet test --scripts` runs the tests, which need Chromium and Python, and take over ten minutes.

Rules 1 to 6 are **proved of the network,** for any islands and channels, and any order in which they act. So are these:

- A refused touch changes nothing.
- Calling off moves no token and no marker. Every record is forgotten, and every marker turns gray. A gray marker makes no island record and ends no channel's record.
- An island notes what made it record, and no later marker changes that.
- Sent and Received count just what the timeline's rules say.

These are **proved of the traffic,** which decides how many tokens leave and how fast they go:

- A corner keeps to its limit, counting the tokens in the channels into it.
- A channel keeps its speed setting until that's set again. Only a closed channel is ever removed, and calling off removes every closed one that's empty.

These are **proved of the world,** which keeps the latest census and the clerk's round:

- Time passing never counts as a touch.
- A refused touch leaves the traffic and the last census as they were. It always gets a refusal that names its island and replaces any earlier one. That says "already recorded" just when the island has, and such a refusal never outlasts the census.
- A census that it keeps as finished has every token once, and never changes. In it, each channel's Received is no more than its Sent, and the difference is what it recorded.
- Once the clerk has finished, the number of tokens, plus the gained and less the lost, is the naive count's total.
- A census is kept until it's called off, or until it has finished and a touch begins another. One that's called off never finishes, any refusal ends, and all that's kept is the island where it began. With no census under way, calling off changes nothing.

Each list is proved of its own part, provided that it doesn't panic or hang. Everything else is **only tested,** including these:

- How the parts are joined is only tested. So it isn't proved that your touch, or *Call it off*, does nothing more to the tokens, channels and speeds than those lists say. Nor is it proved that the prints and the timeline get the network's own records, causes, Sent and Received.
- How far a channel moves in a frame is only tested, and so are rule 7 and that a census does finish. A crossing takes its proper time, give or take 1% and a frame, at 10 to 240 frames a second. One test runs a whole census with a channel at its slowest, at 60 frames a second and in slow motion.
- The naive count's misses and doubles are only tested, as is that the clerk's rows add up to its gained and lost. Those rows are compared with a model that follows the tokens.
- Which control calls what is only tested, as is all that's drawn or written. Gestures are drawn at random, and test/browser.py adds wide fingers, a scrollbar and wider type. No test scrolls the sea partly out of the window during a dig.
- The page's tests run in Chromium, with a software GPU and an emulated touch screen. The page hasn't been run on a real GPU or phone, or with a screen reader.

Four things are **checked at run time,** and panic if they fail. An island or a channel that's named by its number exists, and a dug channel joins two different islands. A census and its clerk only watch a network whose islands began with the tokens that they expect, and the clerk visits no island twice.

## The code

It's all in site/src, and rules/network.stet is the place to begin.

- rules/ has the algorithm and the naive count, and knows nothing of time or the map.
- sea/ has the map, the traffic that drives the network, and the survey, which keeps a census and its clerk's round. world.stet joins them.
- picture/ draws. The tokens move on the CPU, in the proved network, and the GPU places each from its turn in a queue.
- timeline/ turns a survey into the diagram's shapes and the ledger's rows.
- page/ and app.stet have the words, the controls, the pointer and the zoom, and draw the timeline in SVG.
- page_tests/ has the tests that open the page, and their helpers in kit/. The other tests sit beside their code.

Of Stet's own parts, the page uses the look, icons, the dialog, extra/data_table, extra/gestures, and extra/zoomable's rules and buttons. It leaves out the `Zoomable` view, since the canvas is drawn afresh at each zoom and a drag may mean something else. It leaves out extra/panes, since the timeline moves below the sea in a small window and has no divider. It leaves out toasts, since a refusal belongs in the story line, and tooltips and shortcuts, since the few controls are all in view. Its pickers are plain selects and not comboboxes, since a channel is usually chosen on the map, and an island is one of only twelve.
