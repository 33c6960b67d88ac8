# Reviews

## 2027-01-08, of 8a84b4a

One bug, in the layout. No count came out wrong.

### The bug

**With the timeline open in a tall, narrow window, the sea jumps as "Call it off" comes and goes.**

- Input: in a fresh window of 507×1366, such as one side of a tablet's split screen, open the timeline, touch Fulmar, and call it off a second later.
- Right answer: the sea keeps its place and size. The ticket says that the button's "coming and going doesn't move the sea", and README.md says that in windows from 320 wide it "moves nothing as it comes and goes".
- What it did: the sea was 726 pixels high before the touch, 426 while the button showed, and 726 after the press. Every island jumped 150 pixels up, and then back down.
- It's the same at 360×980 (332, 290, 332), 375×1024 (368, 304, 368), 500×1200, 640×1400 and 850×1600, and with a touch screen at 320×1024. The sea held still with the timeline closed, and with it open at 320×700, 390×844, 430×932, 768×1024 and 1366×768.

### For the owner to decide

- **Should a dig that's let go outside the sea be given up?** At 1366×768, zoom in once, drag from Fulmar off the sea's right edge, and let go over the naive count's print, at (1217, 669). That digs Fulmar → Lantern, though Lantern is out of view.
- **Should the page say when a closed channel has stranded many tokens?** README.md allows a corner to keep any number. Dig Lantern → Eider, set Eider → Kittiwake and the two channels between Kittiwake and Lantern to their slowest, wait five minutes, and close Lantern → Eider. Half the tokens (50,810) stay in that corner until another way back is dug.
- **Should calling off bring back the last finished print?** A stray touch on an island wipes it and its timeline, and "Call it off" leaves both empty, as the ticket asks.

### What was tried, and held

The page ran in Chromium, on a software GPU. How many tokens a slow channel or a corner holds was measured without the page.

- Six random sessions of touches, calling off and touching again at once, digs, closings, speeds and storms. Five ended in a finished census. Each had 100,000, every ledger row balanced, and the clerk's rows added up to its sum and its total.
- All 132 channels dug, which gave an exact census with 132 rows and arrows. All channels closed, which gave a refusal and no panic.
- A census from Lantern whose only way back was closed and had a gray marker in it. It was exact, and the channel then went.
- Each first channel at its slowest, and Iona → Dunlin. The fullest held 31,480 tokens.
- The islands' names in 13 small or short windows with a touch screen, with the timeline open and closed. None covered another name or island. At 900×520 the box of Bracken's name was over the sea's edge by under a pixel.
- A tap on a channel that wobbles by up to 8 pixels, the arrow keys in *Dig a channel* while zoomed in, and the keyboard's place after *Close it*.

## 2027-01-08, of 48102c0

A second look at the same code, mostly by touch. Three bugs, and no wrong count. The bug above is still open. Positions are in pixels from the window's top left corner.

### The bugs, worst first

**1. A pinch with one finger on an island's name doesn't zoom. It wipes the print, digs a channel or changes a speed.**

- Input: in a window of 390×844 with a touch screen, touch Fulmar and let the census finish. Put one finger on Juniper's name, at (71, 286), and another on the island of Fulmar, at (205, 281). Spread them to (30, 286) and (220, 281), and lift them.
- Right answer: the sea zooms, and nothing else changes. README.md says "Scroll or pinch to zoom", and that the print lasts until the next census. With the first finger 30 pixels higher, on the water, that's what happens.
- What it did: there was no zoom, and a new census began from Fulmar. The finished print and its timeline were lost.
- With one finger on Fulmar's name, at (235, 300), the other does different harm:
  - Spread to (285, 350), with the other going from the island of Juniper (106, 286) to (51, 210), it dug Juniper → Alder.
  - Spread to (265, 340), with the other going from (159, 239) to (129, 199), it set Fulmar → Bracken to 4.00×.
- With both fingers on names, the browser magnified the whole page, and the sea didn't zoom.

**2. On a phone, a fingertip on the middle of Bracken → Cairn begins a census from Bracken.**

- Input: at 390×844 with a touch screen, let a census finish. Tap (203, 176), which is on that channel's center line, halfway along, and 11 pixels clear of Bracken's name. The touch has to be as wide as a fingertip. This one was 24 pixels, sent by Chromium's `Input.dispatchTouchEvent` with `radiusX` and `radiusY` of 12.
- Right answer: the channel is chosen and the print stays, as happens with a touch that's 2 pixels wide. Neither an island nor its name was at the point that was tapped.
- What it did: the story line read "The wave from Bracken has reached 1 of 12 islands", and the finished print was lost.
- It also begins a census on a fresh page, at 390×844 and 320×700. It didn't at 412×915 or 820×1180.

**3. With *Follow one* on, calling off can move the sea, even with the timeline closed.**

- Input: at 360×980 with a touch screen, turn on *Follow one*, touch Fulmar, and wait nine seconds. Have a token that the clerk counted twice, with a line such as "Token 73,899 was counted 2 times: in Fulmar → Heron, on Heron." Switching *Follow one* off and on picks another, and *Slow motion* gives time for that. Call the census off.
- Right answer: the sea keeps its size, as in the first review's bug.
- What it did: the sea was 364 pixels high before the touch, 354 with that line, and 364 after the press. It also grew by 10 at 320×1024 and 375×1024. It held still at 390×844, 412×915, 507×1366 and 768×1024.

### For the owner to decide

- **Should a long drag inside an island count as a touch?** A test says that it does. But at 1366×768, three presses of *Zoom in* leave Fulmar under 89% of the sea, and its lagoon looks like water. "Drag the water to move" by 300 pixels there moved nothing, and began a new census over the finished print that was being studied.
- **Should a drag from an island's name dig?** A touch on Lantern's name is answered with "Drag from it to dig a channel", but a drag from that name to Eider does nothing.
- **Should Tab bring a name into view?** When zoomed in, it stops at names that are out of sight, so nothing shows where the focus is.

### What was tried, and held

The built page ran in Chromium on a software GPU, with an emulated touch screen and not a real phone. The first item was run without the page.

- A census after an hour's storm, one from all twelve islands at once, and one with every channel closed just after the touch. With Iona → Alder gone, only Alder could begin one. Each counted every token once, and the clerk's sum came to its total.
- A fingertip on each of the twelve islands, and on the middle of the other 20 channels, on a fresh page at 390×844 and 320×700.
- A census of 128 seconds, with three dug channels. Both of its ledgers were opened in 11 windows from 320 to 1920 wide, and the page never scrolled sideways. At 900 wide the ledger's own box does, by up to 18 pixels.
- The picker keeps its channel when one above it in the list is removed.
- The zoom's keys and buttons at both limits, where the focus stays put.
