@import "stet/look";
@palette { color: #e0b15c; gray: cool }

:root {
  color-scheme: dark;
  --font-heading: "Iowan Old Style", "Palatino Linotype", Palatino, Georgia, "DejaVu Serif", serif;
  --font-size: 14px;
  --spacing: 3.5px;
  --radius: 5px;
  --ink: #090e1c;
  --cream: #f2e6c9;
  --brass: #e0b15c;
  --faint: #aab2c8;
  --asleep: #9fd6b0;
  --woken: #ffb454;
  --stays-home: #ff8585;
  --scrim: #090e1cb0;
  --rule: #e0b15c38;
  --halo: 0 0 3px #050812, 0 0 6px #050812, 0 1px 2px #050812;
}

html, body { margin: 0; height: 100%; overflow: hidden; background: var(--ink); }
main { position: fixed; inset: 0; display: grid; color: var(--cream); background: var(--ink); }
.station-and-panel { display: contents; }
canvas { position: absolute; inset: 0; width: 100%; height: 100%; touch-action: none; }

/* The map */

.atlas { grid-area: atlas; position: relative; overflow: hidden; user-select: none; }
.city {
  position: absolute;
  translate: -50% -27px;
  font: 600 13px/1 var(--font-heading);
  letter-spacing: 0.04em;
  white-space: nowrap;
  text-shadow: var(--halo);
  pointer-events: none;
}
.tally { position: absolute; bottom: 115%; left: 50%; translate: -50%; display: flex; gap: 3px; }
.tally b {
  display: flex;
  align-items: center;
  gap: 2px;
  padding: 2px 5px;
  border-radius: 9px;
  font: 600 11px/1 var(--font-sans);
  background: #090e1cd8;
  animation: arrive 0.5s;
}
.tally svg { width: 11px; height: 11px; }
@keyframes arrive { from { scale: 2.2; opacity: 0; } }
.night { margin: 0; font: italic 13px/1.2 var(--font-heading); }
.masthead { position: absolute; top: 14px; left: 18px; text-shadow: var(--halo); pointer-events: none; }
.masthead > * { width: fit-content; }
.masthead h1 { margin: 0; font: italic 500 19px/1.2 var(--font-heading); color: var(--brass); }
.clock { margin: 0; font: 500 34px/1.1 var(--font-heading); font-variant-numeric: tabular-nums lining-nums; }
.hint { position: absolute; inset: auto 12px 6px; width: fit-content; margin: 0 auto; padding: 2px 12px; border-radius: 12px; font: italic 14px/1.25 var(--font-heading); text-align: center; background: var(--scrim); pointer-events: none; }
#map.over-city { cursor: grab; }
.no-gpu { position: absolute; pointer-events: none; top: 50%; left: 50%; translate: -50% -50%; }

/* The map's lettering steps down with the map, so that no two names touch. Its size follows the
   window's, less the panel beside it and the controls or the station below. Each limit is a little
   on the safe side, and windows.tests looks for overlaps around them. */

/* Medium: in a window up to 1150 wide, the full title and clock could reach Kerrow. */
@media (max-width: 1150px) {
  .masthead { top: 8px; left: 12px; }
  .masthead h1 { font-size: 16px; }
  .clock { font-size: 24px; }
}

/* Small: the cities' full names could run together, or into the clock. That's in a window up to 830
   wide or under 400 high, or up to 960 by 600, where the panel and the station both take room. */
@media (max-width: 830px), (max-height: 399px), (max-width: 960px) and (max-height: 600px) {
  .masthead { top: 6px; left: 10px; }
  .masthead h1 { font-size: 14px; }
  .clock { font-size: 22px; }
  .city { translate: -50% -17px; font-size: 9px; }
  .hint, .night { font-size: 11px; }
  .tally { scale: 0.75; transform-origin: bottom left; }

  /* Smallest: under 375 high as well, the masthead has to be one line to stay above Kerrow. The
     title is left to screen readers. */
  @media (max-width: 830px) and (max-height: 374px) {
    .masthead { display: flex; align-items: baseline; gap: 6px; }
    .masthead h1 { position: absolute; top: -10px; width: 1px; height: 1px; overflow: hidden; }
  }
}

/* The clock's controls. Each tick on the timeline is a move. */

.controls { grid-area: controls; display: flex; align-items: center; gap: 10px; padding: 2px 10px; border-block: 1px solid var(--rule); }
.timeline { position: relative; flex: 1; height: 26px; border-radius: 3px; }
.timeline::before {
  content: "";
  position: absolute;
  inset: 7px 0;
  border-radius: 3px;
  background: linear-gradient(90deg, #7a4560, #16224a 13%, #101a3a 72%, #85506a 87%, #d9b47a);
}
.timeline i { position: absolute; top: 9px; width: 1%; height: 8px; background: #ffcf7060; }
.timeline input { position: absolute; inset: 0; width: 100%; height: 100%; margin: 0; appearance: none; background: none; cursor: pointer; }
.timeline input::-webkit-slider-runnable-track { height: 26px; background: none; }
.timeline input::-webkit-slider-thumb { appearance: none; width: 5px; height: 22px; margin-top: 2px; border: 0; border-radius: 2px; background: white; box-shadow: 0 0 0 2px var(--ink); }
.timeline input::-moz-range-thumb { width: 5px; height: 22px; border: 0; border-radius: 2px; background: white; box-shadow: 0 0 0 2px var(--ink); }

/* The station */

.station { grid-area: station; position: relative; overflow: hidden; user-select: none; }
.station > header { position: absolute; top: 6px; left: 8px; max-width: max(42%, 220px); padding: 2px 10px 5px; border-radius: 5px; background: var(--scrim); }
.station h2 { margin: 0; font: 500 21px/1.2 var(--font-heading); color: var(--brass); }
.camera { position: absolute; top: 8px; right: 10px; display: flex; gap: 6px; }
.camera > * { width: auto; min-height: 26px; height: 26px; padding-block: 0; font-size: 12px; background-color: var(--scrim); }
.work { margin: 0; font-size: 13px; line-height: 1.25; }
.board { position: absolute; left: 18px; margin: 0; translate: 0 -115%; font-size: 12px; line-height: 1.2; text-shadow: var(--halo); }
.tag {
  position: absolute;
  translate: -50% -60%;
  padding: 1px 2px 0;
  border-radius: 2px;
  font: 700 8px/1 var(--font-sans);
  letter-spacing: 0.04em;
  color: #161208;
  background: var(--cream);
  pointer-events: none;
}
.curtain { position: absolute; inset: 0; background: var(--ink); opacity: 0; pointer-events: none; animation: lift 0.45s; }
.curtain.slow { animation-duration: 1.2s; }
@keyframes lift { from { opacity: 0.9; } }

/* The panel */

aside { grid-area: panel; display: flex; flex-direction: column; min-height: 0; border-left: 1px solid var(--rule); }
aside [role=tablist] { flex: none; display: flex; gap: 0; }
aside [role=tab] { flex: 1; justify-content: center; }
aside > footer { display: grid; gap: 4px; padding: 7px 14px; border-top: 1px solid var(--rule); font-size: 13px; }
.sheet { flex: 1; min-height: 0; margin: 0; padding: 6px 8px 12px; overflow: auto; }
.asleep { color: var(--asleep); }
.woken { color: var(--woken); }
.stays_home { color: var(--stays-home); }

.forecast { display: flex; justify-content: space-between; margin: 0; padding: 8px 16px; border-bottom: 1px solid var(--rule); }
.forecast div { display: flex; flex-direction: column-reverse; align-items: center; }
.forecast dd { margin: 0; font: 500 24px/1.1 var(--font-heading); font-variant-numeric: lining-nums; color: inherit; }
.forecast dt { font-size: 11.5px; font-weight: 400; color: var(--faint); }

.roster, .itinerary, .calls { margin: 0; padding: 0; list-style: none; }
.roster li { margin: 0; }
.roster button { display: flex; align-items: center; gap: 8px; width: 100%; padding: 3px 6px; border-radius: 4px; font-size: 13px; text-align: left; }
.roster button:hover { background: #ffffff12; }
.roster .name { flex: 1; }
.roster small { font-size: 11.5px; white-space: nowrap; }
.roster .name small { display: block; color: var(--faint); }
.swatch { flex: none; width: 15px; height: 7px; border-radius: 2px; }
.legend { margin: 6px 6px 0; font-size: 11.5px; font-style: italic; color: var(--faint); }
.by-name { display: grid; grid-template-columns: 1fr 1fr auto; gap: 6px; margin: 10px 6px 0; }
.afresh { display: flex; justify-content: center; margin: 8px 0 0; }
.stops { grid-column: 1 / -1; display: grid; grid-template-columns: 1fr 1fr; gap: 6px; }
.stops select { grid-column: 1 / -1; }
.by-name select { min-width: 0; }

.details { display: grid; gap: 7px; padding: 0 8px; font-size: 13px; }
.details nav { display: flex; justify-content: space-between; margin: 0 -8px; }
.details h2 { margin: 0; font: 500 19px/1.2 var(--font-heading); }
.details h3 { margin: 4px 0 0; font: 500 13px/1.2 var(--font-sans); }
.details p { margin: 0; }
.details .link { justify-self: start; }
.report { padding-top: 6px; }
.report .roster { margin: -4px -6px 0; }
.whereabouts { font-style: italic; }
.find-a-way { display: grid; gap: 6px; outline: none; }
.find-a-way > p:empty { margin-top: -6px; }
.offer { display: flex; align-items: center; gap: 8px; padding: 6px 8px; border: 1px solid var(--rule); border-radius: var(--radius); }
.offer:hover, .offer:focus-within { border-color: var(--cream); outline: none; }
.offer > div { flex: 1; display: grid; gap: 2px; }
.offer button { flex: none; }
.itinerary li { display: grid; margin: 0; padding: 2px 0 2px 10px; border-left: 3px solid; }
.itinerary .link { margin-left: 40px; }
.itinerary time { display: inline-block; width: 37px; color: var(--faint); }
.itinerary .change { padding-block: 6px; border-left: 3px dotted #566; color: var(--faint); font-size: 12px; }
.times { display: grid; grid-template-columns: 2fr 3fr; gap: 8px; }
.calls li { display: flex; align-items: center; gap: 6px; margin: 0; padding: 2px 0; border-top: 1px solid #ffffff10; }
.calls small { flex: 1; text-align: right; text-wrap: balance; }
.calls select { flex: none; width: auto; min-height: 26px; height: 26px; padding-block: 0; font-size: 12px; }
.consist { display: flex; align-items: center; gap: 4px; }
.consist ul { display: flex; flex: 1; gap: 2px; margin: 0; padding: 0; }
.consist li { position: relative; gap: 0; margin: 0; padding: 0; border: 0; background: none; }

/* Seven cars have to fit in a row, so each one's handle is laid invisibly over it. */
.consist li button { position: absolute; inset: 0; width: 100%; height: 100%; min-width: 0; min-height: 0; color: transparent; background: none; }
.car { display: block; padding: 4px 3px; border: 2px solid; border-radius: 5px 5px 2px 2px; font-size: 11px; font-weight: 700; }

/* This shows in the map's corner, so that morning moves and covers nothing in the panel. */
.to-report { position: absolute; grid-area: atlas; top: 8px; right: 10px; }

/* The full button could cover Tolmyr's name in a window under 500 high, or in the desktop layout up
   to 600 high, where the station takes its share. */
@media (max-height: 499px), (min-width: 761px) and (max-height: 600px) {
  .to-report { top: 2px; min-height: 24px; height: 24px; padding-block: 0; }
}

/* The three layouts. A window gets just one of them.

                  under 640 wide   640 to 760 wide   over 760 wide
     low          stacked          sideways          sideways
     not low      stacked          stacked           desktop

   A window is low if the desktop layout would leave a list less than 150 pixels. That's under 500
   high, or under 550 on a touch screen, whose controls are taller. A map and a panel fit side by
   side from 640 wide, but up to 760 they're only put so if the window is too low to stack them. */

/* Desktop: the panel is beside the map, the station is below both, and only a list scrolls. */
main {
  grid-template:
    "atlas panel" minmax(0, 1fr)
    "controls controls" auto
    "station station" clamp(150px, 31vh, 340px)
    / minmax(0, 1fr) 320px;
}

/* In the other two, the panel is below a narrow station, and they scroll together. */
@media (max-width: 760px), (max-height: 499px), (max-height: 549px) and (pointer: coarse) {
  aside { border-left: 0; border-top: 1px solid var(--rule); }
  .sheet { flex: none; }
  .work, .board { font-size: 11px; }
  .board span { display: none; }
  #station { touch-action: pan-y; }

  /* Sideways: the map and the clock stay in sight, and the rest scrolls beside them. */
  @media (min-width: 640px) and ((max-height: 499px) or ((max-height: 549px) and (pointer: coarse))) {
    main {
      --side: clamp(300px, 38vw, 400px);
      grid-template: "atlas side" minmax(0, 1fr) "controls side" auto / minmax(0, 1fr) var(--side);
    }
    .station-and-panel { grid-area: side; display: block; overflow: auto; border-left: 1px solid var(--rule); }
    .station { height: 170px; }
    .station > header { max-width: calc(100% - 115px); }
    .station:has(.camera button) > header { max-width: calc(100% - 160px); }
    .camera { flex-direction: column-reverse; align-items: end; }
    .toasts { --toasts-inset: auto auto 56px 8px; max-width: calc(100vw - var(--side) - 16px); }
    .toast { font-size: 13px; }
  }

  /* Stacked, which is all the rest: the whole page scrolls. The map takes every swipe, so it leaves
     90 pixels of the window to swipe on. */
  @media not ((min-width: 640px) and ((max-height: 499px) or ((max-height: 549px) and (pointer: coarse)))) {
    main {
      grid-template: "atlas" min(84vw, 100dvh - 90px) "controls" auto "station" 220px "panel" auto / minmax(0, 1fr);
      overflow: auto;
    }

    /* A small phone on its side has its clock at the bottom, so its notices go at the top. */
    @media (max-width: 639px) and (max-height: 499px) and (orientation: landscape) {
      .toasts { --toasts-inset: 8px 8px auto auto; }
    }
  }
}
