# Count Them While They Move

A hundred thousand tokens race among twelve islands, along one-way channels. Touch an island, and a wave of markers counts them all without stopping any. It's Chandy and Lamport's snapshot algorithm, written in Stet and drawn by WebGPU.

Tokens turn from gold to green as the wave passes, and each leaves a frozen dot beneath the traffic. An island's record makes a flower, and a channel's makes a fern. That print lasts until the next census. Beside it is a naive count, by a clerk who visits one island at a time, with its doubles in cream and its misses in red.

    stet run     # serves it at http://127.0.0.1:8080
    stet test    # runs the tests, some of them in Chromium, and with --scripts, test/browser.py
    stet prove   # proves the claims

## What you can do

- **Touch an island,** or its name, to begin a census. Touch another meanwhile, and it joins in as a second source of the same wave. One that has already recorded says so instead.
- **Call it off** while a census is under way, and count again at once. The channels, their speeds, the switches and the zoom stay as they are.
- **Drag along a channel** to speed it up, or against it to slow it down. *Storm* keeps changing all the speeds.
- **Drag from one island, or its name, to another island** to dig a channel, or name its ends under *Dig a channel*. Choose a channel to close it. A closing channel drains first, and carries markers until no census is under way.
- **Touch Lantern or Kittiwake** to be refused. No channel leads back from them until you dig one. A channel with no way back carries only a trickle, so that it doesn't drain the world. It dries up once the islands beyond it, with the channels into them, have 3,000 more tokens than those islands began with.
- **Open the timeline** to see your census as a space-time diagram, with a ledger of its times and counts. Choose a channel to pick out its row, arrow and band. Enlarge the naive count's print to see the clerk's cut instead.
- **Look closer.** Scroll or pinch to zoom, and drag the water to move, or an island when no other is in view. The keys for those are +, − and the arrows. You can also slow the motion, touch either small print to enlarge it, or follow one token and read what each count made of it.

## The rules

The spec leaves some things open, and the owner has settled these:

- A closing channel counts as a way to reach the others for as long as it carries markers. So a census can begin from Lantern while its only way back drains, and that channel then stays until the census is over.
- A corner gains 3,000 tokens at most. One that already has more when its last way out is closed keeps them, however many, and gains none.
- A channel with no way back may dry up, and its island may go on saving it a share. It still carries markers.
- A reload keeps nothing.
- Any touch on an island puts an enlarged print away, even one that's refused.
- Calling off a census doesn't bring back an earlier print.
- The page gives no warning of tokens that are stranded in a corner.
- Tab doesn't move the sea, even to a name that's out of view. Names still work by keyboard.

The sea has these rules:

- A pinch, a drag or a tap on a channel never begins or joins a census.
- Two fingers anywhere on the sea, names included, are a pinch. From when the second lands until both have lifted, they only zoom and move the sea. They don't magnify the page. A finger outside the sea is no part of a pinch, so one on an island can still be a touch.
- A press on an island or a name is a touch only if it never goes more than 16 pixels from where it began.
- A drag from an island moves the sea if no part of any other island is in view as it begins. Otherwise it digs.
- A drag digs only to an island that's in view. One that's let go outside the sea is given up, but one that goes out and comes back still works.
- A tap whose middle is on a channel, and on no island or name, chooses that channel, however wide the finger.
- From 320 wide, the sea's frame changes its size or its place on the page only when the window is resized, or the timeline is opened or closed. Nothing that a count does or says moves it.

Where the ticket for those was silent, we chose these:

- A drag from a name does what one from its island does, since a refusal says "Drag from it". A dig still has to end on an island, and not on its name.
- A press that stays within 16 pixels is a touch even if it slips off its island or name.
- An island is in view if any of its lagoon or land is in both the sea's frame and the window. Its ragged coast is taken as a circle.
- In a tall, narrow window, opening the timeline takes the sea's spare height at once, before there's a diagram to fill it.

The timeline has these rules:

- It only watches. It's the same however late it's opened, and lasts as long as the print.
- A channel's Sent is how many tokens had gone in when the island at its start recorded, including those in it when the census began. Its Received is how many had come out, since the census began, when the island at its end recorded. In a finished census Received is never more than Sent, and the difference is what the channel recorded.
- An island's row says that it was touched, or names the marker that made it record, even if others came in the same frame.
- A channel that's dug during a census gets a row, and one that's removed afterward keeps it.
- The clerk's cut has a row for every channel that was there during the round, with the tokens that came out of it between the visits to its two ends. They're gained if its start was visited first, and otherwise lost. 100,000 plus the gained, less the lost, is exactly the naive count's total.

Where the ticket for the timeline was silent, we chose these, and the owner has kept them:

- Recorded is a dash until the channel's marker arrives, though its band grows meanwhile, as its fern does.
- Islands whose times read the same, to a tenth of a second, go by name. Those that haven't recorded come last.
- In the clerk's cut, an island's row has two counts: what was on the island, as on the sea, and that together with the channels that leave it. The second kind add up to the naive count's total.
- A channel that's removed and dug again during the clerk's round has one row.
- A blue band lies between the first token that its channel recorded and the marker. Tokens carry no times, so when that one left is estimated from the channel's average speed. A cream or red band stands midway between its two visits, and widens toward the channel's end.
- A chosen channel is let go as it's removed, as before, and its row can choose it again. Escape in the ledger lets go of any.
- In a large window the timeline takes the right half, and the two prints shrink to a strip above it. In a small one the diagram is below the sea, and the ledger is at the foot of the page.

Calling off a census has these rules:

- It stops no token. Each goes where it would have gone anyway.
- The census and the clerk's round end at once. That census never finishes, and leaves no print, figures or timeline. An enlarged print is put away, and any refusal or reply ends.
- The story line names the island where it began, until the next census begins. A refusal still takes its place for seven seconds.
- A marker that has left turns gray, and rides on to the end of its channel. It means nothing to the island there, even in a later census.
- A closed channel that was staying for the census goes as soon as it's empty.
- A finished census can't be called off, even if the clerk is still going round.

Where that ticket was silent, we chose these, and the owner has kept them:

- A closed channel isn't empty while a gray marker is in it. Until it goes it's still a way to reach the others, so a new census can keep it.
- The story line's count of markers under way leaves out the gray ones, and so does the timeline.
- The ring that invites the first touch doesn't come back.
- The button is beside *Timeline*, or above it on a narrow phone, and its room is kept while it's away. When it goes with the focus, Tab leads on to *Timeline*.

These are **proved** of the network in site/src/rules, for any islands and channels, and for any order in which they act. So they hold however the speeds change, and as channels are dug and closed.

- Every token is always in exactly one place.
- A finished census counts every token exactly once, at the place that recorded it.
- A channel keeps its order, and nothing is delivered until it has come the whole way. Tokens come to an island in no other way.
- An island records only when it's touched or its first marker reaches it. It records just what it then holds, and sends a marker down each channel that leaves it. It records nothing from its channels before that, and afterward just the tokens that come ahead of each channel's marker.
- A touch is accepted just when the island can reach all the others and hasn't recorded yet. It moves no token, and a refused touch leaves the network as it was.
- Until a census is finished or called off, there's always a marker on its way.
- Calling off a census moves no token and no marker. Every record is forgotten, and every marker turns gray.
- A gray marker makes no island record and ends no channel's record, so the next census is as exact as any.
- An island notes what made it record, whether a touch or one channel's marker. No later marker changes that.
- A channel's Sent and Received count just the tokens that the timeline's rules above say.

These are **proved** of the traffic, which decides how many tokens leave and how fast they go. A corner is a group of islands that reach one another by open channels, and reach no others.

- A corner's tokens, counting those in the channels into it, never grow to more than 3,000 over what its islands began with. For Kittiwake and Lantern, that's 7,000. A corner that already has more gains none.
- A channel keeps its speed setting until that's set again, whichever others are dug or removed. Only a closed channel is ever removed.
- Calling off a census removes every closed channel that's empty.

These are **proved** of the world, which keeps the latest census and the clerk's round for the prints and the timeline:

- Time passing never counts as a touch, and a refused touch leaves the traffic and the last census as they were.
- A refused touch always gets an answer that names its island, and replaces any earlier one. The answer is "already recorded" just when the island has, and that answer never outlasts the census.
- A census that it keeps as finished has every token once, and never changes after that.
- In that census, each channel's Received is no more than its Sent, and the difference is what it recorded. Those figures never change either.
- Once the clerk has finished, the number of tokens, plus the gained and less the lost, is the naive count's total.
- A census is kept until it's called off, or until it has finished and a touch begins another.
- A census that's called off never finishes, and any refusal or reply ends. Until the next begins, all that's kept of it and of the clerk's round is the island where it began.
- With no census under way, calling off changes nothing, so a finished census is safe from it.

Each list is proved of its own part, provided that it doesn't panic or hang. How the parts are joined is only tested. So it isn't proved that your touch, or "Call it off", does nothing more to the tokens, channels and speeds than those lists say. Nor is it proved that the prints and the timeline are given the network's own records, causes, Sent and Received, or that the clerk's rows add up to its gained and lost.

The proofs also stop short of how far a channel moves in a frame, of which control calls what, and of all that's drawn or written. Those and the rest are **only tested:**

- The traffic keeps every marker moving, so that a census does finish. One test runs a whole census with a channel at its slowest, at 60 frames a second and in slow motion.
- A channel runs at the speed that's set, unless it's closing or there's a storm. A crossing takes its proper time, give or take 1% and a frame, at 10 to 240 frames a second, in slow motion or not. With fewer frames than that, the whole world slows down.
- A census stops no token: each goes where it would have gone without one, even while a closed channel stays for its marker. That goes for the traffic after a census is called off, too.
- The "Call it off" button shows just while a census is under way, and works by keyboard. In windows from 320 wide it covers nothing, and moves nothing as it comes and goes, even if the press ends a refusal. Gray markers are drawn gray and arrive on time, and the page is otherwise as the rules above say.
- The page starts with 100,000 tokens. They keep flowing in the channels that have a way back, and a channel with no way back does carry a trickle at first.
- A channel with no way back also dries up when it leads to an island that's only on the way to a corner. Such an island keeps whatever was already coming to it. There's no limit on a slow channel that has a way back, since its tokens return, and one can hold a third of them.
- A census can begin by way of a closing channel, a dry channel carries its marker, and a reload starts afresh.
- A refusal, or a reply that an island has recorded, shows for seven seconds by the viewer's clock, even in slow motion, at a low frame rate or across a spell in a hidden tab. An accepted touch or a dig ends it at once. Only a refusal rings the islands that are cut off.
- The timeline's times, rows, dots, arrows and bands, and that the page is the same whether it was opened early or late. The clerk's rows are compared with a model that follows the tokens, while channels are dug, closed and sped up.
- With the timeline open, the page never scrolls sideways from 320 wide, and nothing covers a name. At 1366×768 the whole sea and the whole diagram are in view.
- The naive count's misses and doubles, and all the figures and words on the page.
- In windows from 320 wide, the channel picker shows its whole text, the speed slider is at least 120 pixels long, and choosing a channel doesn't move the sea. Nothing covers or cuts off an island's name or count when the whole sea is shown.
- The key below the sea explains the naive count's colors just while that print is enlarged. Any touch puts an enlarged print away.
- The sea's rules. Pinches, presses, drags and digs are drawn at random, and the frame is measured through a count in windows from 320 wide. test/browser.py adds wide fingers, a scrollbar and wider type. No test scrolls the sea partly out of the window during a dig. All of that is in Chromium with an emulated touch screen, and the page hasn't been run on a real phone or with a screen reader.
- The controls, by pointer and by keyboard, and the pictures. Those tests read pixels from a software GPU, and the page hasn't been run on a real one.

These are **checked at run time,** and panic if they fail: an island or a channel that's named by its number exists, a dug channel joins two different islands, a census and its clerk only watch a network whose islands began with the numbers of tokens that they expect, and the clerk visits no island twice.

## The code

It's all in site/src. Begin with rules/network.stet.

- rules/ has the algorithm and the naive count, and knows nothing of time or the map.
- sea/ has the map, the traffic that drives the network, the ways that are open to it, and the survey that watches a census. world.stet joins them.
- picture/ draws. The tokens move on the CPU, in the proved network, and the GPU places each from its turn in a queue.
- timeline/ turns a survey into the diagram's shapes and the ledger's rows.
- page/ and app.stet have the words, the controls and the pointer, and draw the timeline in SVG.

Of Stet's own parts, it uses the look, icons, the dialog, extra/data_table for the ledger, extra/gestures, and extra/zoomable's rules and buttons. It leaves out the `Zoomable` view, since the canvas is drawn afresh at each zoom and a drag may mean something else. It leaves out extra/panes, since the timeline goes from beside the sea to below it in a small window, and has no divider to drag. It leaves out toasts, since a refusal belongs in the line that tells the story, and tooltips and shortcuts, since there are few controls and they're all in view. The channel picker is a plain select and not a combobox, since a channel is usually chosen on the map. The two that name a new channel's ends are plain too, since they have only twelve choices.
