@import "stet/look";

@palette { color: #62a4ff }

:root {
  /* src/picture/colors.stet has the same colors, for the pictures. */
  --water: #050b18;
  --uncounted: #ffa53c;
  --counted: #3fe6b4;
  --frost: #62a4ff;
  --missed: #ff5546;
  --doubled: #fff3c8;

  /* These are only on the page. */
  --cut: #dba8ff;
  --rule: #1a2c45;
  --panel: #0c1729;
  --panel-edge: #2b4466;
  --name-text: #c3d3e6;
  --soft-text: #b4c7de;
  --faint-text: #8fa5bf;

  --font-size: 14px;
  --font-heading: "Iowan Old Style", "Palatino Linotype", Palatino, Georgia, serif;
}

/* ## The page and its header

   These rules are for a large window. All that depends on the window's size is at the end. */

body, .world { background: var(--water); font-variant-numeric: tabular-nums; }

.world { display: grid; height: 100dvh; grid-template: auto minmax(0, 1fr) auto / minmax(0, 1fr) max(370px, 26vw); }

.world > header {
  display: grid;
  grid-template-columns: 1fr auto;
  align-items: center;
  padding: 10px 22px;
  border-bottom: 1px solid var(--rule);
}

h1 { margin: 0; font-size: 26px; font-weight: 400; letter-spacing: 0; }

/* "Call it off" has a cell that's kept while it's away, so that nothing moves as it comes and goes. */
.buttons { display: grid; grid-template-columns: 4.75rem auto auto; outline: none; }
.timeline-toggle { grid-column: -3; }
.timeline-toggle[aria-expanded=true] { background: #16304f; }
.call-off { padding-inline: 0; margin-right: 4px; white-space: nowrap; }

/* The story keeps room for the longest that it can be, so that the sea never jumps as it changes. */
.story { grid-column: 1 / -1; display: grid; margin: 2px 0 0; font-size: 15px; color: var(--soft-text); }
.story span, .story::after { grid-area: 1 / 1; }
.story::after { content: attr(data-longest); visibility: hidden; }
.story.refused { color: #ff8b80; }

/* ## The sea */

.stage { display: grid; grid-template: minmax(0, 1fr) auto / minmax(0, 1fr); user-select: none; }
.stage:focus-visible { position: relative; outline: none; }
.stage:focus-visible::after { content: ""; position: absolute; inset: 0; border: 2px solid var(--frost); pointer-events: none; }
.waters { position: relative; overflow: clip; touch-action: none; }
.waters.pointing { cursor: pointer; }

.sea { position: absolute; width: 100%; height: 100%; }

/* A browser gives a wide touch to the nearest thing that seems to respond. Without a rule for :active,
   the sea doesn't, and a touch at its edge goes to a button outside it. */
.sea:active { outline: none; }

.isle {
  position: absolute;
  display: grid;
  gap: 0;
  justify-items: center;
  translate: -50% -50%;
  font: italic 15px/1.1 var(--font-heading);
  white-space: nowrap;
  color: var(--name-text);
  text-shadow: 0 0 4px var(--water), 0 0 8px var(--water);
}

.isle:hover { color: white; }
.isle small { font: 11px/1.2 var(--font-sans); color: #8dbcff; }

/* The key and the buttons have a strip of their own, so that they never cover an island's count. */
.legend { display: flex; align-items: center; gap: 8px; padding: 4px 8px 4px 22px; }
.legend > div { position: static; }
.keys { flex: 1; display: grid; align-items: center; }
.legend .key { grid-area: 1 / 1; color: var(--soft-text); }
.key.unseen { visibility: hidden; }

/* ## The two prints, which are side by side unless they have a column to themselves */

.counts { grid-area: 1 / 2 / -1; display: grid; grid-template: minmax(0, 1fr) / minmax(0, 1fr); border-left: 1px solid var(--rule); }
.plates { display: grid; grid-template: auto / repeat(2, minmax(0, 1fr)); }

/* Each kind of window has its own grid for a plate's header, line of words, print and figures. */
.plate { display: grid; }
.plate + .plate { border-left: 1px solid var(--rule); }
.plate header { display: flex; justify-content: space-between; align-items: baseline; }
.plate h2 { margin: 0; font: 20px var(--font-heading); }
.plate strong { font-size: 26px; font-weight: 300; line-height: 1.2; }
.plate p { margin: 0; font-size: 12px; color: var(--faint-text); }
.plate .fate { color: white; }
.plate button { position: relative; width: 100%; opacity: 1; background: none; color: var(--faint-text); }
.plate button:is(:hover, [aria-pressed=true]) { color: white; }
.plate button svg { position: absolute; right: 0; bottom: 0; }
.plate button:disabled svg { display: none; }
.plate canvas { position: absolute; inset: 0; width: 100%; height: 100%; object-fit: contain; }
.plate .key { flex-flow: column; }

/* ## The keys to the colors */

.key { display: flex; flex-wrap: wrap; gap: 2px 12px; margin: 0; padding: 0; list-style: none; font-size: 12px; }
.key li { margin: 0; }
.key li::before { content: "●" / ""; margin-right: 4px; color: var(--swatch); }
.key .nil { color: var(--faint-text); }
.uncounted { --swatch: var(--uncounted); }
.counted { --swatch: var(--counted); }
.key .marker::before { content: "❯" / ""; color: white; }
.frozen { --swatch: var(--frost); }
.doubled { --swatch: var(--doubled); }
.missed { --swatch: var(--missed); }
.cutting { --swatch: var(--cut); }

/* ## The controls */

.controls {
  display: flex;
  flex-wrap: wrap;
  justify-content: space-between;
  gap: 8px 24px;
  padding: 10px 22px;
  border-top: 1px solid var(--rule);
}

.controls .row { --gap: 14px; }
.controls select { flex: none; width: auto; min-width: 12.5em; background-color: var(--panel); border-color: var(--panel-edge); }
.controls [type=range] { flex: 1; width: auto; min-width: 120px; }

/* This has one size whatever is in it, so that choosing a channel doesn't move the sea. */
.controls .channel { flex: 0 1 460px; flex-wrap: nowrap; gap: 8px; min-width: 0; }

.hint { line-height: 1.15; color: var(--faint-text); }

/* ## The timeline */

.timeline { display: grid; gap: 6px; padding: 10px 16px; border-top: 1px solid var(--rule); }
.timeline h2 { margin: 0; font: 20px var(--font-heading); }
.timeline header { display: flex; flex-wrap: wrap; justify-content: space-between; align-items: baseline; gap: 2px 16px; }
.timeline .key { color: var(--soft-text); }
.timeline .empty { padding-block: min(10vw, 28dvh); font: italic 18px var(--font-heading); color: var(--soft-text); }
.timeline .sum { min-height: 1lh; margin: 0; text-align: center; font-size: 16px; font-weight: 300; }

.diagram { display: grid; grid-template: clamp(204px, 38dvh, 460px) 1lh / auto minmax(0, 1fr); column-gap: 8px; color: var(--faint-text); }
.names { display: grid; grid-auto-rows: 1fr; margin: 0; padding: 0; list-style: none; font: italic 13px/1 var(--font-heading); color: var(--name-text); }
.names li { margin: 0; place-self: center end; }
.names .waiting { color: var(--faint-text); }
.unit { text-align: right; }
.axis { position: relative; }
.axis small { position: absolute; translate: -50%; }

.plot { width: 100%; height: 100%; border-radius: 6px; background: radial-gradient(farthest-corner, #0b2238, #07101f); stroke-linecap: round; }
.tick, .track { stroke: var(--rule); }
.before { stroke: var(--uncounted); stroke-width: 1.5; opacity: 0.85; }
.after { stroke: var(--counted); stroke-width: 1.5; opacity: 0.85; }
.band, .cut path { vector-effect: non-scaling-stroke; }
.recorded { fill: url(#wash); stroke: var(--frost); stroke-width: 0.6; opacity: calc(0.14 + 0.9 * var(--strength)); }
#wash stop { stop-color: #2f7dff; }
.gained { fill: var(--doubled); }
.lost { fill: var(--missed); }
.gained, .lost { opacity: calc(0.5 + 0.5 * var(--strength)); }
.arrow { stroke: white; opacity: 0.6; marker-end: url(#head); }
.arrow.bold { stroke-width: 2.25; opacity: 1; marker-end: url(#bold-head); }
.arrow.unfinished { stroke-dasharray: 3 4; opacity: 0.85; }
.has-choice :is(.band, .arrow):not(.chosen) { filter: opacity(0.45); }
.band.chosen { stroke: white; stroke-width: 1; opacity: 1; }
.arrow.chosen { opacity: 1; filter: drop-shadow(0 0 3px white); }
.arrow.chosen:not(.bold) { stroke-width: 1.5; }
.plot marker { fill: white; }
.cut { fill: none; stroke: var(--cut); stroke-width: 2; }
.cut .pending { stroke-width: 1; opacity: 0.35; }
.dot { fill: var(--water); stroke: var(--cut); stroke-width: 2; filter: drop-shadow(0 0 4px var(--cut)); }

.ledger { display: flex; flex-wrap: wrap; align-items: start; gap: 12px 16px; padding: 0 16px 10px; border-top: 1px solid var(--rule); }
.ledger > * { flex: 3 1 270px; overflow: visible; background: none; }
.ledger > :last-child { flex: 4 1 350px; }
.ledger table { font-size: 12px; background: none; }
.ledger :is(th, td) { height: auto; padding: 3px; font-size: inherit; line-height: 16px; text-align: right; border-color: var(--rule); }
.ledger th { padding-top: 8px; font-size: 11px; color: var(--faint-text); background: var(--water); }
.ledger tr { --row-background: var(--water); }
.ledger td { color: #dbe6f3; }
.ledger :is(th, td):first-child { text-align: left; }
.ledger .row-link { display: inline; min-height: 0; font: inherit; color: inherit; text-align: left; white-space: inherit; scroll-margin: 32px 0 6px; }
.ledger tr:has(.row-link):hover { --row-background: #0f1f38; }
.ledger tbody tr:has(.row-link[aria-current]) { --row-background: #1b4178; }
.ledger td:first-child { font: italic 13px/16px var(--font-heading); }

/* ## Dialogs */

dialog { background: var(--panel); border: 1px solid var(--panel-edge); }
.guide { width: min(40rem, 92vw); }
.guide p { color: inherit; }
.digging { width: min(20rem, 92vw); }
dialog h2 { font: 21px var(--font-heading); outline: none; }

/* ## Windows of each size

   A window is large if it's at least 900 by 520, and otherwise small. If you add a width here, add
   it to `widths` in src/page_tests/frame.tests too. */

@media (width < 1240px) {
  .story { min-height: 2lh; font-size: 14px; line-height: 1.3; }
}

@media (width >= 900px) and (height >= 520px) {
  /* Without the timeline, the prints have a column beside the sea, one above the other. */
  .world:not(.with-timeline) .plates { grid-template: repeat(2, minmax(0, 1fr)) / auto; }
  .world:not(.with-timeline) .plate { grid-template: auto auto minmax(0, 1fr) auto / minmax(0, 1fr); padding: 14px 16px; }
  .world:not(.with-timeline) .plate + .plate { border-left: 0; border-top: 1px solid var(--rule); }
  .world:not(.with-timeline) .plate .key { flex-flow: row wrap; }

  /* The timeline takes half of the window, and the prints shrink to a strip above it. */
  .with-timeline { grid-template-columns: minmax(520px, 1fr) minmax(0, 1fr); }
  .with-timeline .counts { grid-template-rows: auto auto minmax(110px, 1fr); overflow-y: auto; }
  .with-timeline .plate { grid-template: auto 54px auto / auto minmax(0, 1fr); column-gap: 12px; padding: 6px 16px; }
  .with-timeline .plate header { grid-area: 1 / 1; gap: 0 10px; }
  .with-timeline .plate :is(h2, strong) { font-size: 17px; line-height: 26px; }
  .with-timeline .plate .key { grid-area: 2 / 1; gap: 0; }
  .with-timeline .plate button { grid-area: 1 / 2 / 3; }
  .with-timeline .plate .fate { grid-area: 3 / 1 / auto / -1; }
  .with-timeline .plate p:not(.fate) { display: none; }
  .ledger { overflow-y: auto; overflow-anchor: none; scrollbar-width: thin; }
}

/* Half of a window that's only just large needs smaller type, and a plate's header above its print. */
@media (900px <= width < 1280px) and (height >= 520px) {
  .with-timeline h1 { font-size: 19px; }
}

@media (900px <= width < 1200px) and (height >= 520px) {
  .with-timeline .isle { font-size: 12px; }
  .with-timeline .plate { column-gap: 4px; }
  .with-timeline .plate header { grid-column: 1 / -1; }
  .with-timeline .plate button { grid-row: 2; }
}

/* A small window scrolls, with the diagram and the two prints below the sea, and the ledger last. */
@media (width < 900px) or (height < 520px) {
  /* A scrollbar that came and went would change the sea's width. */
  html { overflow-y: scroll; }

  /* The sea's height comes from the window alone, since all that's below it can grow. A tall window
     gives it what the rest of a fresh page leaves to spare, unless the timeline needs that. */
  .world {
    --print-height: 32vw;
    --words: calc(var(--header-height) + var(--plate-words-height) + var(--controls-height));
    --spare: calc(100dvh - var(--print-height) - var(--words));
    height: auto;
    min-height: 100dvh;
    grid-template: auto max(min(92vw, 88dvh), var(--spare)) 1fr / minmax(0, 1fr);
  }

  .world.with-timeline { --spare: 0px; }

  .counts { display: contents; }
  .plates { order: 1; border-top: 1px solid var(--rule); }
  .controls { order: 2; }
  .ledger { order: 3; padding-inline: 10px; }
  .plate { grid-template: auto minmax(2.3rem, auto) var(--print-height) 54px / minmax(0, 1fr); align-content: start; }

  .world > header, .controls, .plate, .timeline { padding: 10px 12px; }
  .legend { padding-left: 12px; }
  .controls .row { --gap: 9px; }

  h1 { font-size: 19px; }
  .plate h2, .plate strong, .timeline h2 { font-size: 16px; }
  .story { font-size: 13px; }
  .timeline .sum { font-size: 12px; }
  .isle, .plate p, .plate .key, .legend .key, .timeline .key { font-size: 11px; }
  .isle small { font-size: 9px; }
}

/* On a phone the picker has a line to itself. The next is as tall, whatever is in it. */
@media (width < 500px) {
  .controls .channel { flex-basis: 100%; display: grid; grid-template: 1fr 1fr / minmax(0, 1fr) auto auto; }
  .controls select { grid-column: 1 / -1; }
  .controls .hint { grid-column: span 2; }
  .buttons > button { padding-inline: 5px; }
  .ledger table { font-size: 11px; }
  .ledger td:first-child { font-size: 12px; white-space: normal; }
}

/* The title leaves no room for three buttons in a row, so "Call it off" goes above the others. */
@media (width < 400px) {
  .buttons { grid-template: 1fr 1fr / auto auto; }
  .buttons > .ghost { grid-row: 2; }
  .call-off { grid-column: 2; }
}

/* ## The room that a small window keeps for words

   These are about how tall the header, the controls, and a plate without its print are on a fresh
   page, as measured in Chromium with a touch screen. They set nothing's height but the sea's. Measure
   them again if one of those parts gains or loses a line, or its type or padding changes. If they're
   too low, a tall window scrolls, and if they're too high, there's a gap under the prints. */

.world { --header-height: 100px; --plate-words-height: 131px; --controls-height: 99px; }

/* The picker has a line to itself. */
@media (width < 500px) {
  .world { --controls-height: 149px; }
}

/* "Call it off" has a line to itself, and the story and the switches wrap. */
@media (width < 400px) {
  .world { --header-height: 146px; --controls-height: 180px; }
}

/* The buttons and fields are lower without a touch screen. */
@media (width < 400px) and (pointer: fine) {
  .world { --header-height: 109px; --controls-height: 150px; }
}
