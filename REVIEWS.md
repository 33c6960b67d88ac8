# Reviews

## 2027-01-08, of 8a84b4a

One bug, in the layout. No count came out wrong.

### The bug

**With the timeline open in a tall, narrow window, the sea jumps as "Call it off" comes and goes.**

- Input: in a fresh window of 507×1366, such as one side of a tablet's split screen, open the timeline, touch Fulmar, and call it off a second later.
- Right answer: the sea keeps its place and size. The ticket says that the button's "coming and going doesn't move the sea", and README.md says that in windows from 320 wide it "moves nothing as it comes and goes".
- What it did: the sea was 726 pixels high before the touch, 426 while the button showed, and 726 after the press. Every island jumped 150 pixels up, and then back down.
- It's the same at 360×980 (332, 290, 332), 375×1024 (368, 304, 368), 500×1200, 640×1400 and 850×1600, and with a touch screen at 320×1024. The sea held still with the timeline closed, and with it open at 320×700, 390×844, 430×932, 768×1024 and 1366×768.

### For the owner to decide

- **Should a dig that's let go outside the sea be given up?** At 1366×768, zoom in once, drag from Fulmar off the sea's right edge, and let go over the naive count's print, at (1217, 669). That digs Fulmar → Lantern, though Lantern is out of view.
- **Should the page say when a closed channel has stranded many tokens?** README.md allows a corner to keep any number. Dig Lantern → Eider, set Eider → Kittiwake and the two channels between Kittiwake and Lantern to their slowest, wait five minutes, and close Lantern → Eider. Half the tokens (50,810) stay in that corner until another way back is dug.
- **Should calling off bring back the last finished print?** A stray touch on an island wipes it and its timeline, and "Call it off" leaves both empty, as the ticket asks.

### What was tried, and held

The page ran in Chromium, on a software GPU. How many tokens a slow channel or a corner holds was measured without the page.

- Six random sessions of touches, calling off and touching again at once, digs, closings, speeds and storms. Five ended in a finished census. Each had 100,000, every ledger row balanced, and the clerk's rows added up to its sum and its total.
- All 132 channels dug, which gave an exact census with 132 rows and arrows. All channels closed, which gave a refusal and no panic.
- A census from Lantern whose only way back was closed and had a gray marker in it. It was exact, and the channel then went.
- Each first channel at its slowest, and Iona → Dunlin. The fullest held 31,480 tokens.
- The islands' names in 13 small or short windows with a touch screen, with the timeline open and closed. None covered another name or island. At 900×520 the box of Bracken's name was over the sea's edge by under a pixel.
- A tap on a channel that wobbles by up to 8 pixels, the arrow keys in *Dig a channel* while zoomed in, and the keyboard's place after *Close it*.
